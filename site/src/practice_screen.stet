// How to play, and a pretend street where every switch is yours and evenings come at once. It's all
// in the page, and nothing is saved.
import icons { Icon }
import ../../share/dealing
import ../../share/lights { Look, Shape, Switches }
import ../../share/notebook { Notebook }
import ../../src/puzzles { Puzzle, ShownHouse }
import ./forecast { Verdict }
import ./layout { Porch }
import ./notebook_pages { NotebookPages }
import ./scene { LastLook }
import ./switchboard { Switchboard }

const shape = Shape { houses: 3, switches_each: 2 }
const names: List<Text> = ["The Frosts", "Holly Cottage", "The Mistletoes"]

view PracticeScreen() at "/practice" in Porch {
  var seed: u64 = 1

  <title>"How to play"</title>
  <header>
    <hgroup>
      <h1>"How to play"</h1>
      <p>
        "Learn on this pretend street, where every switch is yours and you needn't wait for dark."
      </p>
    </hgroup>
    <button on.click={@seed = Random.bytes(8).load_le64(0)}>
      <Icon name={icons.shuffle}/>"New tangle"
    </button>
  </header>
  <ol class="columns steps">
    <li>
      <strong>"Set the switches. "</strong>
      "Each secretly flips a few bulbs on other houses. Two flips of one bulb cancel out."
    </li>
    <li>
      <strong>"Take one look. "</strong>
      "Each evening shows what all the switches make together, above the target."
    </li>
    <li>
      <strong>"Read the notebook. "</strong>
      "It works out what the evenings prove. Changing one switch at a time is a good start."
    </li>
  </ol>
  <PracticeStreet seed={@seed} key={@seed}/>
}

view PracticeStreet(seed: u64) {
  var switches: Switches = 0
  var looks: List<Look> = []
  live tangle = dealing.from_seed(shape, seed)
  live notebook = Notebook(shape, @looks)
  live is_solved = @looks.last()?.lit == @tangle.target()
  live puzzle = Puzzle {
    number: 1,
    outcome: if @is_solved { :solved } else { :running },
    shape,
    houses: names.map(name => ShownHouse { name, is_ready: true }),
    my_house: none,
    target: @tangle.target(),
    switches: @switches,
    looks: @looks,
    dates: [],
    next_look_at: none,
    next_look_text: none,
    wiring: if @is_solved { @tangle.wiring } else { none },
  }

  fn look() {
    @looks.push(Look { switches: @switches, lit: lights.lit_by(@tangle.wiring, @switches) })
  }

  <div class="columns">
    <LastLook puzzle={@puzzle}/>
    if @is_solved {
      <div class="card stack ending solved" role="status">
        <h2>"You untangled it in {@looks.size.with_noun("evening", "evenings")}!"</h2>
        <p>"On a real street each household has its own switches, so it takes all of you."</p>
        <div><a class="button primary" href="/">"Play with your neighbors"</a></div>
      </div>
    } else {
      <div class="card stack">
        <Switchboard
          notebook={@notebook}
          target={@puzzle.target}
          switches={@switches}
          on.set={@switches = value}
        />
        <Verdict notebook={@notebook} on={@switches} target={@puzzle.target}/>
        <button class="primary" on.click={look()}>
          <Icon name={icons.sparkles}/>"Reveal evening {@looks.size + 1}"
        </button>
      </div>
    }
  </div>
  <NotebookPages puzzle={@puzzle}/>
}
