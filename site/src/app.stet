// The page. Each screen is a view with an address, in one of the files that's imported here.
import calls { CallError }
import site
import ./layout { Frame, Porch }
import ./account_screen
import ./home_screen
import ./join_screen
import ./neighbors_screen
import ./notebook_screens
import ./people_screen
import ./planner_screen
import ./practice_screen
import ./reset_screens
import ./tonight_screen
import ./welcome { Welcome }

// The page's settings, which an ordinary app leaves as they are.
const config = site.Config {}

// This takes a screen's place if there's no such address, or if a query that the screen awaits is
// refused.
view ErrorPage(error: CallError) at else in Porch {
  // If a session has just ended, the layout is already offering a sign-in.
  if error.kind is :signed_out and not Server.session_ended {
    // It's the Shell that refuses a visitor, so its frame has gone too.
    <Frame><Welcome/></Frame>
  } else {
    <div class="empty">
      <h1>{error.message}</h1>
      <a class="button" href="/">"Go to your streets"</a>
    </div>
  }
}
