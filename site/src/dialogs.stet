// The dialog that's open. A screen asks for one, and the outermost layout draws it.
//
// After Back, a screen starts over as soon as it catches up, and any colleague's change can take
// away a button or a row. A dialog that was drawn there would go too, with all that was typed.
import calls { Seen }
import router
import ../../src/areas { NamedArea }
import ../../src/cleanings { ShownCleaning }
import ../../src/corrections { Figure }
import ../../src/methods { NamedMethod }
import ../../src/patches { ShownPatch }
import ../../src/records { Name }
import ../../src/reports { ShownReport }
import ../../src/treatments { Treatment }
import ./area_forms { EditAreaDialog, NewAreaDialog, RemoveAreaDialog }
import ./correction_views { CorrectDialog }
import ./finish_form { FinishDialog }
import ./method_forms { EditMethodDialog, NewMethodDialog, RemoveMethodDialog }
import ./patch_form { NewPatchDialog, StrikeOutDialog }
import ./people_screen { InviteDialog }
import ./photo_views { Viewer }
import ./report_views { CleaningReportDialog, PatchReportDialog, WithdrawDialog }
import ./start_form { StartDialog }
import ./treatment_views { RevokeDialog }

// Each has what its screen showed when it was opened. One that follows later changes calls the same
// query as its screen, whose result it then shares, even with no connection.
pub type Wanted =
  | new_area(painting: Name?)
  | edit_area(NamedArea)
  | remove_area(Seen<NamedArea>)
  | new_method
  | edit_method(NamedMethod)
  | remove_method(Seen<NamedMethod>)
  | new_patch(area_id: Text)
  | strike_out(ShownPatch)
  | photographs(ShownPatch, first_id: Text)
  | report_patch(ShownPatch)
  | report_cleaning(ShownCleaning, minutes: Int)
  | withdraw(ShownReport)
  | revoke(Treatment)
  | start(Treatment)
  | finish(ShownCleaning)
  | correct(ShownCleaning, latest: Figure)
  | invite

// The number keeps a slow save from closing a dialog that has been opened since. The addresses are
// those of the screen that was showing, and of any that a slow link was about to bring.
data Opening { number: Int, addresses: List<Text>, wanted: Wanted }

var opened_so_far = 0
var current: Opening? = none

pub live is_open = @current is not none

pub fn open(wanted: Wanted) {
  @opened_so_far += 1
  @current = Opening { number: @opened_so_far, addresses: [router.shown_url(), router.url], wanted }
}

pub view OpenDialog() {
  live is_left = @current is some(it) and not it.addresses.has(router.shown_url())

  task forget {
    run while @is_left

    @current = none
  }

  // Stet keeps what was typed if the dialog goes with its screen, and not if the task closes it.
  if not @is_left and @current is some(it) {
    <WantedDialog
      key={it.number}
      wanted={it.wanted}
      on.close={if @current?.number == it.number { @current = none }}
    />
  }
}

view WantedDialog(wanted: Wanted, on.close) {
  match wanted {
    :new_area(painting) => <NewAreaDialog painting={painting} on.close={on.close()}/>
    :edit_area(area) => <EditAreaDialog opened={area} on.close={on.close()}/>
    :remove_area(seen) => <RemoveAreaDialog seen={seen} on.close={on.close()}/>
    :new_method => <NewMethodDialog on.close={on.close()}/>
    :edit_method(method) => <EditMethodDialog opened={method} on.close={on.close()}/>
    :remove_method(seen) => <RemoveMethodDialog seen={seen} on.close={on.close()}/>
    :new_patch(area_id) => <NewPatchDialog area_id={area_id} on.close={on.close()}/>
    :strike_out(patch) => <StrikeOutDialog patch={patch} on.close={on.close()}/>
    :photographs(patch, id) => <Viewer patch={patch} first_id={id} on.close={on.close()}/>
    :report_patch(patch) => <PatchReportDialog patch={patch} on.close={on.close()}/>
    :report_cleaning(cleaning, minutes) => <CleaningReportDialog
      cleaning={cleaning}
      opened_with={minutes}
      on.close={on.close()}
    />
    :withdraw(report) => <WithdrawDialog report={report} on.close={on.close()}/>
    :revoke(treatment) => <RevokeDialog treatment={treatment} on.close={on.close()}/>
    :start(treatment) => <StartDialog
      key={treatment.number}
      opened={treatment}
      on.close={on.close()}
    />
    :finish(cleaning) => <FinishDialog
      key={cleaning.number}
      cleaning={cleaning}
      on.close={on.close()}
    />
    :correct(cleaning, latest) => <CorrectDialog
      key={cleaning.number}
      cleaning={cleaning}
      latest={latest}
      on.close={on.close()}
    />
    :invite => <InviteDialog on.close={on.close()}/>
  }
}
