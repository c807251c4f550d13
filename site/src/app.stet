// The page. Each screen is a view with an address. To add one, write it in a file of its own and
// import that file here.
import calls { CallError }
import site
import widgets/dialog
import ./account_screen
import ./area_screen
import ./areas_screen
import ./cleaning_screen
import ./dialogs/shells
import ./evidence_screen
import ./layout { Entrance, Layout }
import ./methods_screen
import ./patch_screen
import ./people_screen
import ./queue_screen
import ./reset_screens
import ./sign_in { SignInForm }
import ./treatments_screen

// A screen can start over or lose a row whenever it catches up, so it never holds a dialog. Only
// the outermost layout does, which lasts as long as the page. A question from `dialog.confirm`
// would go with the screen that asked it.
claim never uses dialog.Dialog except [Layout]
claim never uses dialog.confirm

// Each dialog has room for "Take it off now".
claim never uses dialog.Dialog except [shells.Modal]

// The page's settings, which an ordinary app leaves as they are.
const config = site.Config {}

// This takes a screen's place if there's no such address, or if a query that the screen awaits is
// refused. It's drawn in that screen's layouts, so it has to bring the entrance itself.
view ErrorPage(error: CallError) at else in Layout {
  // If a session has just ended, the layout is already offering a sign-in.
  if error.kind is :signed_out and not Server.session_ended {
    <Entrance><SignInForm/></Entrance>
  } else {
    <div class="empty">
      <h1>{error.message}</h1>
      <a href="/">"Go to the painted areas"</a>
    </div>
  }
}
