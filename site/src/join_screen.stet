// Where an invitation's link leads.
import router
import ../../src/households
import ./layout { Field, Shell }

view JoinScreen(code: Text) at "/join/{code}" in Shell {
  live invitation = await Server.households.invitation(code)

  <title>"Join {@invitation.street}"</title>
  <div class="card stack invitation">
    <hgroup>
      <h1>"Welcome to {@invitation.street}"</h1>
      <p>"{@invitation.organizer} is organizing a puzzle of tangled holiday lights."</p>
    </hgroup>
    if @invitation.my_street_id is some(street_id) {
      <p>"You already live here."</p>
      <a class="button primary" href="/streets/{street_id}">"Go to the street"</a>
    } else if @invitation.household is some(household) {
      <p>"You're invited to join " <strong>{household}</strong> ", and share its switches."</p>
      <button
        class="primary"
        on.click={
          street_id = await Server.households.join(code)
          router.replace("/streets/{street_id}")
        }
      >
        "Join the household"
      </button>
    } else {
      <MoveInForm code={code} on.done={router.replace("/streets/{value}")}/>
      <p class="muted">
        "If someone you live with has already moved in, ask them for your household's own link."
      </p>
    }
  </div>
}

// `on.done` gets the street's id.
view MoveInForm(code: Text, on.done: Text) {
  <form
    on.submit={
      street_id = await Server.households.move_in(code, form)
      await on.done(street_id)
    }
  >
    <Field
      label="Household name"
      name="name"
      placeholder="The Okafors, or No. 12"
      required
      autocomplete="off"
    />
    <button class="primary">"Move in"</button>
  </form>
}

// For an organizer who has no household.
pub view OwnHouseOffer(code: Text) {
  <div class="card stack">
    <hgroup>
      <h2>"Play along"</h2>
      <p>"The wiring is a secret from you too, so you can have a house like anyone else."</p>
    </hgroup>
    <MoveInForm code={code}/>
  </div>
}
