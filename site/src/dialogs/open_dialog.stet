// Draws the dialog that's open, until it's closed or its screen is left.
import router
import ./area_dialogs { EditAreaDialog, NewAreaDialog, RemoveAreaDialog }
import ./cleaning_dialogs { CorrectDialog, FinishDialog, StartDialog }
import ./dialogs { Wanted }
import ./method_dialogs { EditMethodDialog, NewMethodDialog, RemoveMethodDialog }
import ./patch_dialogs { NewPatchDialog, StrikeOutDialog }
import ./people_dialogs { InviteDialog }
import ./photo_dialogs { Viewer }
import ./report_dialogs { CleaningReportDialog, PatchReportDialog, WithdrawDialog }
import ./treatment_dialogs { RevokeDialog }

pub view OpenDialog() {
  live is_left = dialogs.current is some(it) and not it.addresses.has(router.shown_url())

  task forget {
    run while @is_left

    if dialogs.current is some(it) { dialogs.close(it.number) }
  }

  // Stet keeps what was typed if the dialog goes with its screen, and not if the task closes it.
  if not @is_left and dialogs.current is some(it) {
    <WantedDialog key={it.number} wanted={it.wanted} on.close={dialogs.close(it.number)}/>
  }
}

view WantedDialog(wanted: Wanted, on.close) {
  match wanted {
    :new_area(painting) => <NewAreaDialog painting={painting} on.close={on.close()}/>
    :edit_area(area) => <EditAreaDialog opened={area} on.close={on.close()}/>
    :remove_area(seen) => <RemoveAreaDialog seen={seen} on.close={on.close()}/>
    :new_method => <NewMethodDialog on.close={on.close()}/>
    :edit_method(method) => <EditMethodDialog opened={method} on.close={on.close()}/>
    :remove_method(seen) => <RemoveMethodDialog seen={seen} on.close={on.close()}/>
    :new_patch(area_id) => <NewPatchDialog area_id={area_id} on.close={on.close()}/>
    :strike_out(patch) => <StrikeOutDialog patch={patch} on.close={on.close()}/>
    :photographs(patch, id) => <Viewer patch={patch} first_id={id} on.close={on.close()}/>
    :report_patch(patch) => <PatchReportDialog patch={patch} on.close={on.close()}/>
    :report_cleaning(cleaning, minutes) => <CleaningReportDialog
      cleaning={cleaning}
      opened_with={minutes}
      on.close={on.close()}
    />
    :withdraw(report) => <WithdrawDialog report={report} on.close={on.close()}/>
    :revoke(treatment) => <RevokeDialog treatment={treatment} on.close={on.close()}/>
    :invite => <InviteDialog on.close={on.close()}/>

    // Each of these three starts a var from its record, so the compiler asks for a key. It can't
    // see that the key on `WantedDialog` already starts them afresh.
    :start(treatment) => <StartDialog
      key={treatment.number}
      opened={treatment}
      on.close={on.close()}
    />
    :finish(cleaning) => <FinishDialog
      key={cleaning.number}
      cleaning={cleaning}
      on.close={on.close()}
    />
    :correct(cleaning, latest) => <CorrectDialog
      key={cleaning.number}
      cleaning={cleaning}
      latest={latest}
      on.close={on.close()}
    />
  }
}
