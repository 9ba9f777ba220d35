// The page. Each screen is a view with an address. To add one, write it in a file of its own and
// import that file here.
import calls { CallError }
import router
import site
import ../../src/account
import ./layout { Doorway, Layout, Shell }
import ./account_screen
import ./approvals_screen
import ./expected_screen
import ./itineraries_screen
import ./itinerary_screen
import ./people_screen
import ./planner_screens
import ./reset_screens
import ./route_editor
import ./route_screen
import ./sign_in { SignInForm }

// The page's settings, which an ordinary app leaves as they are.
const config = site.Config {}

view Home() at "/" in Shell {
  live is_manager = await Server.account.is_manager()

  task go_on {
    router.replace(if @is_manager { "/expected" } else { "/itineraries" })
  }
}

// This takes a screen's place if there's no such address, or if a query that the screen awaits is
// refused.
view ErrorPage(error: CallError) at else in Layout {
  // If a session has just ended, the layout is already offering a sign-in.
  if error.kind is :signed_out and not Server.session_ended {
    <Doorway><SignInForm/></Doorway>
  } else {
    <Doorway>
      <h1>{error.message}</h1>
      <a href="/">"Go to the start"</a>
    </Doorway>
  }
}
