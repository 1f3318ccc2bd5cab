// The organizer's button for dealing a puzzle.
import calls
import icons { Icon }
import widgets/dialog
import ../../share/lights { HandSize }
import ../../src/households { Household }
import ../../src/puzzles

pub view DealButton(street_id: Text, households: List<Household>) {
  var is_open = false

  <button class="primary" disabled={households.size < 2} on.click={@is_open = true}>
    <Icon name={icons.shuffle}/>
    "Deal a puzzle"
  </button>
  if @is_open {
    <DealDialog street_id={street_id} households={households} on.close={@is_open = false}/>
  }
}

view DealDialog(street_id: Text, households: List<Household>, on.close) {
  var switches_each: HandSize = 2
  live decision = calls.deciding_on(households.map(household => copy household.id))
  live total = households.size * @switches_each

  <dialog.Dialog aria-label="Deal a puzzle" on.close={on.close()}>
    <form
      on.submit={
        await Server.puzzles.deal(street_id, @decision.seen, @switches_each)
        await on.close()
      }
    >
      <hgroup>
        <h2>"Deal to {households.size.with_noun("household", "households")}"</h2>
        <p>"Anyone who moves in later waits for the next puzzle."</p>
      </hgroup>
      <div class="segmented" role="group" aria-label="Switches for each household">
        for count in 2..=lights.max_switches_each {
          <button
            type="button"
            aria-pressed={@switches_each == count}
            on.click={@switches_each = count}
          >
            "{count} switches each"
          </button>
        }
      </div>
      <p role="status">
        "That's {@total} switches. A careful street will need at most {@total + 1} evenings."
      </p>
      <footer>
        <button type="button" on.click={on.close()}>"Cancel"</button>
        <button class="primary">"Deal"</button>
      </footer>
    </form>
  </dialog.Dialog>
}
