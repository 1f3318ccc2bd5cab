// Knocking for someone who may have stopped playing, and carrying on without them.
import widgets/dialog
import widgets/menus
import ../../src/knocks { Door, OpenKnock, RollCall }
import ../../src/streets { Street }
import ./sit_out_button { SitOutButton }

// The organizer has at most one notice, and so does each household.
pub view KnockNotices(street: Street, roll: RollCall) {
  if roll.is_organizer_missing or roll.organizer_knock is not none {
    <OrganizerNotice street={street} roll={roll}/>
  }
  for door in roll.doors if door.is_locked_out or door.knock is not none {
    <HouseholdNotice street_id={street.id} roll={roll} door={door}/>
  }
}

view OrganizerNotice(street: Street, roll: RollCall) {
  live may_answer = street.is_organizer and roll.organizer_knock is not none

  fn take_over() {
    detail = "You'll deal and reveal from now on, and the street gets a new link."
    if await dialog.confirm("Become the organizer?", detail: detail, accept: "Yes, take over") {
      await Server.streets.take_over(street.id)
    }
  }

  <Notice is_warning={roll.is_organizer_missing} may_answer={@may_answer}>
    <p>
      if roll.is_organizer_missing {
        <span class="missing">
          "The organizer, {street.organizer}, is missing. Anyone who lives here can take the job."
        </span>
        " "
      }
      if roll.organizer_knock is some(knock) {
        <KnockWords name="{street.organizer}, the organizer" knock={knock}/>
      }
    </p>
    if @may_answer { <StillHereButton street_id={street.id}/> }
    if roll.is_organizer_missing and not street.is_organizer {
      <button class="small" on.click={await take_over()}>"Take over"</button>
    }
  </Notice>
}

view HouseholdNotice(street_id: Text, roll: RollCall, door: Door) {
  live may_answer = door.is_mine and door.knock is not none

  <Notice is_warning={door.is_missing or door.is_locked_out} may_answer={@may_answer}>
    <p>
      if door.is_missing {
        <span class="missing">"A household is missing: {door.name}."</span> " "
      }
      if door.is_locked_out {
        <span class="locked-out">
          "{door.name} can't set its switches, because nobody there can sign in. They stay as they are until an admin enables an account there."
        </span>
        " "
      }
      if door.knock is some(knock) { <KnockWords name={door.name} knock={knock}/> " " }
      if door.is_missing and not roll.can_spare_one {
        "You can wait for it, or "
        <a href="/streets/{street_id}/neighbors">"give the puzzle up on Neighbors"</a>
        "."
      }
    </p>
    if @may_answer { <StillHereButton street_id={street_id}/> }
    if door.is_missing and roll.can_spare_one {
      <SitOutButton
        class="small"
        aria-label="Sit {door.name} out"
        street_id={street_id}
        puzzle_number={roll.puzzle_number}
        house={door.house}
        name={door.name}
      >
        "Sit it out"
      </SitOutButton>
    }
  </Notice>
}

view Notice(is_warning: Bool, may_answer: Bool, children: view()) {
  <div
    class="alert notice"
    class.primary={may_answer}
    class.warning={is_warning and not may_answer}
    role="status"
  >
    children()
  </div>
}

view KnockWords(name: Text, knock: OpenKnock) {
  <span class="knock">
    "There's a knock for {name}. Its 48 hours {if knock.has_run_out { "ended" } else { "end" }} on {knock.runs_out}."
  </span>
}

view StillHereButton(street_id: Text) {
  <button class="small" on.click={await Server.knocks.still_here(street_id)}>"Still here"</button>
}

pub view KnockCard(street: Street, roll: RollCall) {
  live doors = roll.doors.filter(door => door.may_knock)

  if not street.is_organizer and roll.organizer_knock is none {
    <div class="card stack knocking">
      <hgroup>
        <h2>"Has the organizer gone quiet?"</h2>
        <p>
          "A knock mails {street.organizer}. If there's no answer in 48 hours, anyone who lives here can take the job."
        </p>
      </hgroup>
      <div class="row">
        <button class="small" on.click={await Server.knocks.knock_for_organizer(street.id)}>
          "Knock for the organizer"
        </button>
      </div>
    </div>
  } else if not @doors.is_empty() {
    <div class="card stack knocking">
      <hgroup>
        <h2>"Has a household gone quiet?"</h2>
        <p>
          if roll.can_spare_one {
            "A knock mails everyone there. If there's no answer in 48 hours, you can sit it out of this puzzle."
          } else {
            "A knock mails everyone there, and gives them 48 hours to answer."
          }
        </p>
      </hgroup>
      <div class="row">
        <menus.Menu class="small">
          view label() { "Knock for a household" }
          for door in @doors {
            <menus.MenuItem
              on.click={
                await Server.knocks.knock_for_household(street.id, roll.puzzle_number, door.house)
              }
            >
              "Knock for {door.name}"
            </menus.MenuItem>
          }
        </menus.Menu>
      </div>
    </div>
  }
}
