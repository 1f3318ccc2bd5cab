// The cards for running one's own household, and for running the street.
import editing { Draft }
import router
import widgets/dialog
import widgets/toasts
import ../../src/households { Household }
import ../../src/puzzles
import ../../src/streets { Street }
import ./invitations { InvitationLink, StreetLink }
import ./layout { Field }

pub view HouseholdSettings(street: Street, household: Household, code: Text) {
  var draft = Draft.of(household.name)

  fn move_out() {
    detail = if household.people.size == 1 {
      "You're the last one there, so the household goes too."
    } else {
      "You'd need a new link to come back."
    }

    if not await dialog.confirm(
      "Move out of {household.name}?",
      detail: detail,
      accept: "Yes, move out",
      is_destructive: true,
    ) {
      return
    }

    await Server.households.move_out(street.id)
    if not street.is_organizer { router.push("/") }
  }

  <div class="card stack">
    <h2>"Your household"</h2>
    <form
      class="row inline-form"
      edits={edit @draft}
      key={household.id}
      on.submit={await Server.households.rename(street.id, form)}
    >
      <Field label="Household name" value={edit @draft} required/>
      <button aria-label="Rename the household">"Rename"</button>
    </form>
    <InvitationLink
      label="Link for housemates"
      hint="Whoever uses it can set your switches, so keep it in the family."
      code={code}
    />
    <div class="row">
      <button
        class="small"
        on.click={
          await Server.households.replace_link(street.id)
          toasts.show(replaced, kind: :success)
        }
      >
        "Replace the household's link"
      </button>
      <button class="small ghost danger end" on.click={await move_out()}>"Move out"</button>
    </div>
  </div>
}

pub view OrganizerSettings(street: Street, code: Text, running_puzzle: Int?) {
  var draft = Draft.of(street.name)

  fn give_up(number: Int) {
    detail = "Everyone will see the wiring, so there's no going back."
    if await dialog.confirm(
      "Give up puzzle {number}?",
      detail: detail,
      accept: "Yes, give up",
      is_destructive: true,
    ) {
      await Server.puzzles.give_up(street.id, number)
    }
  }

  fn delete() {
    detail = "Its households, puzzles and notebooks go too, for everyone. That can't be undone."
    if not await dialog.confirm(
      "Delete {street.name}?",
      detail: detail,
      accept: "Yes, delete it",
      is_destructive: true,
    ) {
      return
    }

    await Server.streets.delete(street.id)
    router.push("/")
  }

  <div class="card stack">
    <h2>"Organizer's corner"</h2>
    <form
      class="row inline-form"
      edits={edit @draft}
      key={street.id}
      on.submit={await Server.streets.rename(street.id, form)}
    >
      <Field label="Street name" value={edit @draft} required/>
      <button aria-label="Rename the street">"Rename"</button>
    </form>
    <ZoneForm street={street}/>
    <StreetLink code={code}/>
    <div class="row">
      <button
        class="small"
        on.click={
          await Server.streets.replace_link(street.id)
          toasts.show(replaced, kind: :success)
        }
      >
        "Replace the street's link"
      </button>
      if running_puzzle is some(number) {
        <button class="small" on.click={await give_up(number)}>"Give up this puzzle"</button>
      }
      <button class="small ghost danger end" on.click={await delete()}>"Delete the street"</button>
    </div>
  </div>
}

view ZoneForm(street: Street) {
  var draft = Draft.of(street.zone)

  <form
    class="row inline-form"
    edits={edit @draft}
    key={street.id}
    on.submit={await Server.streets.change_zone(street.id, form)}
  >
    <Field label="Time zone" value={edit @draft} required/>
    <button aria-label="Change the time zone">"Change"</button>
    <small class="muted">
      "Evenings end at 4 a.m. there. A change after a look can delay the next."
    </small>
  </form>
}

const replaced = "There's a new link, and the old one no longer works."
