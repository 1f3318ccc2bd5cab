// Knocking for someone who may have stopped playing, and carrying on without them.
import widgets/dialog
import widgets/menus
import ../../src/knocks { OpenKnock, RollCall }
import ../../src/streets { Street }
import ./sit_out_button { SitOutButton }

pub view KnockNotices(street: Street, roll: RollCall) {
  fn take_over() {
    detail = "You'll deal and reveal from now on, and the street gets a new link."
    if await dialog.confirm("Become the organizer?", detail: detail, accept: "Yes, take over") {
      await Server.streets.take_over(street.id)
    }
  }

  if roll.organizer_knock is some(knock) {
    <KnockNotice
      street_id={street.id}
      name="{street.organizer}, the organizer"
      knock={knock}
      is_mine={street.is_organizer}
    />
  }
  if roll.is_organizer_missing {
    <div class="alert warning notice missing" role="status">
      <p>
        "The organizer, {street.organizer}, is missing. Anyone who lives here can take the job."
      </p>
      if not street.is_organizer {
        <button class="small" on.click={await take_over()}>"Take over"</button>
      }
    </div>
  }
  for door in roll.doors {
    if door.is_locked_out {
      <p class="alert warning locked-out" role="status">
        "{door.name} can't set its switches, because nobody there can sign in. They stay as they are until an admin enables an account there."
      </p>
    }
    if door.knock is some(knock) {
      <KnockNotice street_id={street.id} name={door.name} knock={knock} is_mine={door.is_mine}/>
    }
    if door.is_missing {
      <div class="alert warning notice missing" role="status">
        if roll.can_spare_one {
          <p>"A household is missing: {door.name}."</p>
          <SitOutButton
            class="small"
            aria-label="Sit {door.name} out"
            street_id={street.id}
            puzzle_number={roll.puzzle_number}
            house={door.house}
            name={door.name}
          >
            "Sit it out"
          </SitOutButton>
        } else {
          <p>
            "A household is missing: {door.name}. You can wait for it, or give the puzzle up on "
            <a href="/streets/{street.id}/neighbors">"Neighbors"</a>
            "."
          </p>
        }
      </div>
    }
  }
}

view KnockNotice(street_id: Text, name: Text, knock: OpenKnock, is_mine: Bool) {
  <div class="alert notice knock" class.primary={is_mine} role="status">
    <p>
      "There's a knock for {name}. Its 48 hours {if knock.has_run_out { "ended" } else { "end" }} on {knock.runs_out}."
    </p>
    if is_mine {
      <button class="small" on.click={await Server.knocks.still_here(street_id)}>
        "Still here"
      </button>
    }
  </div>
}

pub view KnockCard(street: Street, roll: RollCall) {
  live doors = roll.doors.filter(door => door.may_knock)

  if not street.is_organizer and roll.organizer_knock is none {
    <div class="card stack knocking">
      <hgroup>
        <h2>"Has the organizer gone quiet?"</h2>
        <p>
          "A knock mails {street.organizer}. If there's no answer in 48 hours, anyone who lives here can take the job."
        </p>
      </hgroup>
      <div class="row">
        <button class="small" on.click={await Server.knocks.knock_for_organizer(street.id)}>
          "Knock for the organizer"
        </button>
      </div>
    </div>
  } else if not @doors.is_empty() {
    <div class="card stack knocking">
      <hgroup>
        <h2>"Has a household gone quiet?"</h2>
        <p>
          if roll.can_spare_one {
            "A knock mails everyone there. If there's no answer in 48 hours, you can sit it out of this puzzle."
          } else {
            "A knock mails everyone there, and gives them 48 hours to answer."
          }
        </p>
      </hgroup>
      <div class="row">
        <menus.Menu class="small">
          view label() { "Knock for a household" }
          for door in @doors {
            <menus.MenuItem
              on.click={
                await Server.knocks.knock_for_household(street.id, roll.puzzle_number, door.house)
              }
            >
              "Knock for {door.name}"
            </menus.MenuItem>
          }
        </menus.Menu>
      </div>
    </div>
  }
}
