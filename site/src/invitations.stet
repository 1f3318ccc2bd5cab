// Handing out an invitation's link, and moving in by one. Several screens do each.
import browser
import icons { Icon }
import widgets/toasts
import ../../src/households
import ./layout { Field }

// An invitation, to copy and send to someone.
pub view InvitationLink(label: Str, hint: Str, code: Str) {
  var origin = ""
  live link = "{@origin}/join/{code}"

  // The server draws this view too, and has no window to ask.
  task find_origin { @origin = window.origin }

  <div class="row invitation-link">
    <label>{label} <input value={@link} readonly data-never-store=""/></label>
    <button
      aria-label="Copy {label}"
      on.click={
        if await Clipboard.write(@link) {
          toasts.show("The link is copied.", kind: :success)
        } else {
          toasts.show(
            "This browser wouldn't copy it. Select the link and copy it yourself.",
            kind: :warning,
          )
        }
      }
    >
      <Icon name={icons.copy_icon}/>
      "Copy"
    </button>
    <small class="muted">{hint}</small>
  </div>
}

pub view StreetLink(code: Text) {
  <InvitationLink
    label="Link for new households"
    hint="Send it to one person in each house. They can invite the rest."
    code={code}
  />
}

// `on.done` gets the street's id.
pub view MoveInForm(code: Text, on.done: Text) {
  <form
    on.submit={
      street_id = await Server.households.move_in(code, form)
      await on.done(street_id)
    }
  >
    <Field
      label="Household name"
      name="name"
      placeholder="The Okafors, or No. 12"
      required
      autocomplete="off"
    />
    <button class="primary">"Move in"</button>
  </form>
}

// For an organizer who has no household.
pub view OwnHouseOffer(code: Text) {
  <div class="card stack">
    <hgroup>
      <h2>"Play along"</h2>
      <p>"The wiring is a secret from you too, so you can have a house like anyone else."</p>
    </hgroup>
    <MoveInForm code={code}/>
  </div>
}
