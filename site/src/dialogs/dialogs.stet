// Which dialog is open. A screen asks for one here, and the outermost layout draws it, with
// open_dialog.stet. This imports no dialog, so any view can import it without a cycle.
//
// After Back, a screen starts over as soon as it catches up, and any colleague's change can take
// away a button or a row. A dialog that was drawn there would go too, with all that was typed.
import calls { Seen }
import router
import ../../../src/areas { NamedArea }
import ../../../src/cleanings { ShownCleaning }
import ../../../src/corrections { Figure }
import ../../../src/methods { NamedMethod }
import ../../../src/patches { ShownPatch }
import ../../../src/records { Name }
import ../../../src/reports { ShownReport }
import ../../../src/treatments { Treatment }

// Each has what its screen showed when it was opened. One that follows later changes calls the same
// query as its screen, whose result it then shares, even with no connection.
pub type Wanted =
  | new_area(painting: Name?)
  | edit_area(NamedArea)
  | remove_area(Seen<NamedArea>)
  | new_method
  | edit_method(NamedMethod)
  | remove_method(Seen<NamedMethod>)
  | new_patch(area_id: Text)
  | strike_out(ShownPatch)
  | photographs(ShownPatch, first_id: Text)
  | report_patch(ShownPatch)
  | report_cleaning(ShownCleaning, minutes: Int)
  | withdraw(ShownReport)
  | revoke(Treatment)
  | start(Treatment)
  | finish(ShownCleaning)
  | correct(ShownCleaning, latest: Figure)
  | invite

// The number keeps a slow save from closing a dialog that has been opened since. The addresses are
// those of the screen that was showing, and of any that a slow link was about to bring.
pub data Request { number: Int, addresses: List<Text>, wanted: Wanted }

var opened_so_far = 0
pub var current: Request? = none

pub live is_open = @current is not none

pub fn open(wanted: Wanted) {
  @opened_so_far += 1
  @current = Request { number: @opened_so_far, addresses: [router.shown_url(), router.url], wanted }
}

pub fn close(number: Int) {
  if @current?.number == number { @current = none }
}
