// A scratch pad for the whole street's switches. Nothing here moves a real one.
import json { Json }
import router
import storage
import ../../share/lights { Switches }
import ../../share/notebook { Notebook }
import ../../src/fence { MessageText, Plan }
import ../../src/puzzles { Puzzle }
import ./bulbs { Strip }
import ./forecast { Verdict }
import ./layout { Field, Shell }
import ./scene { Scene }
import ./switchboard { Switchboard }
import ./words

view PlannerScreen(id: Text) at "/streets/{id}/planner" in Shell {
  live latest = await Server.puzzles.latest(id)

  <title>"Planner"</title>
  <hgroup>
    <h1>"The planner"</h1>
    <p>
      "Try anyone's switches on paper, and see what the notebook expects. No real switch moves."
    </p>
  </hgroup>
  if @latest is some(puzzle) and puzzle.outcome is :running {
    <Planner street_id={id} puzzle={puzzle} key={puzzle.number}/>
  } else {
    <p class="empty">"There's nothing to plan until a new puzzle has been dealt."</p>
  }
}

// What someone has set on paper. It lasts as long as their tab, until the next look or deal.
data Sketch { puzzle: Int, evening: Int, switches: Switches }
Sketch is Json

view Planner(street_id: Text, puzzle: Puzzle) {
  var sketched: Switches = puzzle.switches

  // A household may have sat out since this was sketched.
  live draft = lights.with_fixed(@sketched, puzzle.fixed, puzzle.switches)
  live evening = puzzle.looks.size + 1
  live kept = storage.slot<Sketch?>("sketch {street_id}", none, area: :session)
  live notebook = Notebook(puzzle.shape, puzzle.looks)
  live finding = @notebook.finding(@draft)

  task start_evening {
    restart on @evening

    @sketched = match @kept.value {
      some(sketch) if sketch.puzzle == puzzle.number and sketch.evening == @evening =>
        sketch.switches
      else => puzzle.switches
    }
  }

  fn set_draft(switches: Switches) {
    @sketched = switches
    @kept.set(Sketch { puzzle: puzzle.number, evening: @evening, switches })
  }

  fn propose(text: MessageText) {
    plan = Plan { puzzle: puzzle.number, evening: @evening, switches: @draft }
    await Server.fence.propose(street_id, plan, text)
    router.push("/streets/{street_id}")
  }

  <Scene
    names={words.house_names(puzzle)}
    lit={@finding.lit}
    label="Forecast"
    target={puzzle.target}
    known={@finding.known}
    my_house={puzzle.my_house}
  >
    <h2>"The notebook's forecast"</h2>
    <p>"A question mark means that past evenings don't say"</p>
  </Scene>
  <div class="card stack planner">
    <Switchboard
      notebook={@notebook}
      target={puzzle.target}
      switches={@draft}
      fixed={puzzle.fixed}
      on.set={set_draft(value)}
    />
    <div class="outlook">
      <Strip shape={puzzle.shape} lit={@finding.lit} known={@finding.known} label="Forecast"/>
      <Verdict notebook={@notebook} on={@draft} target={puzzle.target}/>
    </div>
  </div>
  <form class="card row inline-form" on.submit={await propose(form)}>
    <Field
      label="Like it? Tell the street why"
      name="text"
      placeholder="If only B1 changes, we'll learn what it does"
      required
      autocomplete="off"
    />
    <button class="primary">"Propose for evening {@evening}"</button>
  </form>
}
