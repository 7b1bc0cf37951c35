// The page. Each screen is a view with an address. To add one, write it in a file of its own and
// import that file here.
import calls { CallError }
import site
import widgets/dialog
import ../../src/reports
import ./layout { Heading, Layout }
import ./account_screen
import ./following_screen
import ./history_screens
import ./home_screen
import ./manage_screens
import ./people_screen
import ./report_screens
import ./reset_screens
import ./sign_in { SignInForm }
import ./store_screen
import ./suggestion_views

// A deletion can't be undone, so a stray key press mustn't be enough.
claim before Server.reports.delete(_) { dialog.confirm returned true }

// The page's settings are Stet's defaults.
const config = site.Config {}

// This takes a screen's place if there's no such address, or if a query that the screen awaits is
// refused.
view ErrorPage(error: CallError) at else in Layout {
  // If a session has just ended, the layout is already offering a sign-in.
  if error.kind is :signed_out and not Server.session_ended {
    <SignInForm/>
  } else {
    <Heading text={error.message}/>
    <a href="/">"Go to the stores"</a>
  }
}
