// The page. Each screen is a view with an address. To add one, write it in a file of its own and
// import that file here.
import calls { CallError }
import site
import ./layout { Layout }
import ./account_screen
import ./attempt_screens
import ./class_screen
import ./designer_screens
import ./gallery_screen
import ./guide_screen
import ./pattern_screen
import ./people_screen
import ./reset_screens
import ./sign_out
import ./welcome { Welcome }

// Any other way to sign out would leave an instructor's unsaved patterns on the device.
claim never uses Server.sign_out except [sign_out.erase_and_leave]

// The page's settings, which an ordinary app leaves as they are.
const config = site.Config {}

// This takes a screen's place if there's no such address, or if a query that the screen awaits is
// refused.
view ErrorPage(error: CallError) at else in Layout {
  // If a session has just ended, the layout is already offering a sign-in.
  if error.kind is :signed_out and not Server.session_ended {
    <Welcome/>
  } else {
    <div class="stack refusal">
      <h1>{error.message}</h1>
      <a href="/">"Go to the patterns"</a>
    </div>
  }
}
