// Where an invitation's link leads.
import router
import ../../src/households
import ./invitations { MoveInForm }
import ./layout { Shell }

view JoinScreen(code: Text) at "/join/{code}" in Shell {
  live invitation = await Server.households.invitation(code)

  <title>"Join {@invitation.street}"</title>
  <div class="card stack invitation">
    <hgroup>
      <h1>"Welcome to {@invitation.street}"</h1>
      <p>"{@invitation.organizer} is organizing a puzzle of tangled holiday lights."</p>
    </hgroup>
    if @invitation.my_street_id is some(street_id) {
      <p>"You already live here."</p>
      <a class="button primary" href="/streets/{street_id}">"Go to the street"</a>
    } else if @invitation.household is some(household) {
      <p>"You're invited to join " <strong>{household}</strong> ", and share its switches."</p>
      <button
        class="primary"
        on.click={
          street_id = await Server.households.join(code)
          router.replace("/streets/{street_id}")
        }
      >
        "Join the household"
      </button>
    } else {
      <MoveInForm code={code} on.done={router.replace("/streets/{value}")}/>
      <p class="muted">
        "If someone you live with has already moved in, ask them for your household's own link."
      </p>
    }
  </div>
}
