// What a visitor sees in place of any screen that needs an account.
import router
import ./scene { Scene }
import ./sign_in { SignInForm }

pub view Welcome() {
  <div class="columns top welcome">
    <div class="stack pitch">
      <h1>"The street's tangled lights"</h1>
      <p>
        "Your switches flip the bulbs on your neighbors' houses, and nobody knows which. The street gets one look each evening. Can you light the pattern together?"
      </p>
      <Scene names={["", "", ""]} lit={0b10111_11101_01011} label="Lights"/>
      <p><a href="/practice">"Try it now on a practice street"</a></p>
    </div>
    <div class="stack">
      if router.segments() is ["join", ..] {
        <p class="alert primary">
          "You've been invited to a street. Sign in or create an account to see it."
        </p>
      }
      <SignInForm/>
    </div>
  </div>
}
