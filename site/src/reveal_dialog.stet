// The organizer's button for the evening's one look.
import calls
import icons { Icon }
import locale
import widgets/dialog
import ../../share/notebook { Notebook }
import ../../src/evenings { Setup }
import ../../src/puzzles { Puzzle }
import ./bulbs { SwitchChips }
import ./forecast { Verdict }

pub view RevealButton(street_id: Text, puzzle: Puzzle) {
  var is_open = false

  <button class="primary" on.click={@is_open = true}>
    <Icon name={icons.sparkles}/>
    "Reveal tonight's lights"
  </button>
  if @is_open {
    <RevealDialog street_id={street_id} puzzle={puzzle} on.close={@is_open = false}/>
  }
}

view RevealDialog(street_id: Text, puzzle: Puzzle, on.close) {
  live evening = puzzle.looks.size + 1
  live decision = calls.deciding_on(Setup {
    puzzle: puzzle.number,
    evening: @evening,
    switches: puzzle.switches,
    fixed: puzzle.fixed,
  })

  live waiting = puzzle.houses
    .filter(house => not house.is_ready and not house.is_sitting_out)
    .map(house => copy house.name)

  <dialog.Dialog aria-label="Reveal tonight's lights" on.close={on.close()}>
    <form
      on.submit={
        await Server.evenings.reveal_tonight(street_id, @decision.seen)
        await on.close()
      }
    >
      <hgroup>
        <h2>"Reveal evening {@evening}?"</h2>
        <p>"It's the street's only look this evening."</p>
      </hgroup>
      <SwitchChips shape={puzzle.shape} on={puzzle.switches}/>
      <Verdict
        notebook={Notebook(puzzle.shape, puzzle.looks)}
        on={puzzle.switches}
        target={puzzle.target}
      />
      if not @waiting.is_empty() {
        <p class="alert warning">"Not ready yet: {locale.list(@waiting)}."</p>
      }
      <footer>
        <button type="button" on.click={on.close()}>"Not yet"</button>
        <button class="primary">"Light it up"</button>
      </footer>
    </form>
  </dialog.Dialog>
}
