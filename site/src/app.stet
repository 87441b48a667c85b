// The page. Each screen is a view with an address. To add one, write it in a file of its own and
// import that file here.
import calls { CallError }
import site
import widgets/toasts
import ./layout { Shell }
import ./account_screen
import ./building_screen
import ./buildings_screen
import ./gaps_screen
import ./limits_screen
import ./my_reports_screen
import ./passage_screen
import ./people_screen
import ./reset_screens
import ./settling_screen
import ./sign_in { SignInForm }

// Such a toast would stay beside the next save's.
claim never uses toasts.show

const config = site.Config {}

// This takes a screen's place if there's no such address, or if a query that the screen awaits is
// refused.
view ErrorPage(error: CallError) at else in Shell {
  // If a session has just ended, the layout is already offering a sign-in.
  if error.kind is :signed_out and not Server.session_ended {
    <SignInForm/>
  } else {
    <h1>{error.message}</h1>
    <a href="/">"See all buildings"</a>
  }
}
