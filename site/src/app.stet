// The page. Each screen is a view with an address, in one of the files that's imported here.
import calls { CallError }
import site
import ./account_screen
import ./crosswalk_screen
import ./field_screen
import ./history_screen
import ./import_screen
import ./layout { Entrance, Shell }
import ./list_screen
import ./map_screen
import ./new_fields_screen
import ./old_fields_screen
import ./overview_screen
import ./people_screen
import ./reset_screens
import ./review_screen
import ./sign_in { SignInForm }

const config = site.Config {}

// This takes a screen's place if there's no such address, or if a query that the screen awaits is
// refused. For a visitor, Shell's own query is refused too, so Shell isn't drawn.
view ErrorPage(error: CallError) at else in Shell {
  // If a session has just ended, the layout is already offering a sign-in.
  if error.kind is :signed_out and not Server.session_ended {
    <Entrance>
      <SignInForm/>
      <p class="muted sign-in">"To get an account, ask an admin for an invitation."</p>
    </Entrance>
  } else {
    <h1>{error.message}</h1>
    <p><a href="/">"Go to the overview"</a></p>
  }
}
