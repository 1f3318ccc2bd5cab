// What the screens share.
import avatar { Avatar }
import icons { Icon }
import router
import widgets/dialog
import widgets/toasts
import ../../src/account
import ./sign_in { SignInAgain }

// Goes around every screen.
pub view Layout(children: view()) {
  <title>"Tangled Lights"</title>
  if Server.session_ended { <SignInAgain/> }

  // An invisible screen keeps its typing and its scroll position.
  <div class.signed-out={Server.session_ended}>children()</div>
  <dialog.ConfirmDialog/>
  <toasts.ToastList/>

  // The last title wins, and the screen's may be private.
  if Server.session_ended { <title>"Sign in again"</title> }
}

// Goes around the screens that need an account.
pub view Shell(children: view()) in Layout {
  live name = await Server.account.my_name()

  // Shows what the neighbors do as they do it.
  task live { await Server.follow_changes() }

  <Frame>
    view bar() {
      if router.segments() is ["streets", id, ..] { <StreetNav id={id}/> }
      <div class="row end">
        <a href="/practice" class="button ghost small wide-only">"How to play"</a>
        <a href="/account" class="row" aria-label="Your account">
          <Avatar name={@name}/>
          <span class="wide-only">{@name}</span>
        </a>
        <button class="ghost small" on.click={Server.sign_out("/")}>"Sign out"</button>
      </div>
    }
    children()
  </Frame>
}

// Goes around the screens that a visitor may see too.
pub view Porch(children: view()) in Layout {
  <Frame>children()</Frame>
}

pub view Frame(bar: view(), children: view()) {
  <div class="shell">
    <header>
      <a class="brand" href="/"><Icon name={icons.lightbulb}/>"Tangled Lights"</a>
      bar()
    </header>
    <main class="flow">children()</main>
  </div>
}

view StreetNav(id: Text) {
  live section = router.segments().get(2) else ""

  <nav aria-label="Street">
    <a href="/streets/{id}" aria-current={if @section == "" { "page" }}>
      <Icon name={icons.moon_star}/>"Tonight"
    </a>
    <a href="/streets/{id}/notebook" aria-current={if @section == "notebook" { "page" }}>
      <Icon name={icons.notebook_pen}/>"Notebook"
    </a>
    <a href="/streets/{id}/planner" aria-current={if @section == "planner" { "page" }}>
      <Icon name={icons.pencil_ruler}/>"Planner"
    </a>
    <a href="/streets/{id}/neighbors" aria-current={if @section == "neighbors" { "page" }}>
      <Icon name={icons.users}/>"Neighbors"
    </a>
  </nav>
}

// An input and its label. If what's typed is refused, Stet puts the reason after the label, inside
// the div.
pub view Field(label: Str, hint: Str = "", ...input) {
  <div class="field">
    <label>{label} <input .../></label>
    if not hint.is_empty() { <small class="muted">{hint}</small> }
  </div>
}
