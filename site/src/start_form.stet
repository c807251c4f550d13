// The dialog in which someone starts a cleaning.
import calls
import widgets/toasts
import ../../src/cleanings
import ../../src/records { Name }
import ../../src/treatments { Treatment }
import ./dialogs/shells { FormButtons, FormDialog }
import ./field { Field }
import ./treatment_views { TreatmentCard, status_of }

pub view StartDialog(opened: Treatment, on.close) {
  live in_area = Server.treatments.in_area(opened.area_id)
  live kept = calls.keep_previous(@in_area)
  live signed = @kept.value else [opened]

  // This one is shown and sent, so a newer one only takes its place when the starter asks.
  var sign_off = opened.number

  fn start(shown: Treatment, place: Name) {
    number = await Server.cleanings.start(shown.area_id, shown.number, place)
    toasts.show("Cleaning {number} has started.", kind: :success)
    await on.close()
  }

  shown = @signed.first_where(it => it.number == @sign_off) else return

  <FormDialog heading="Start a cleaning" on.close={on.close()}>
    // allow(unchecked-edit): It only adds a cleaning, and its field starts empty.
    <form on.submit={await start(shown, form)}>
      <TreatmentCard treatment={shown} may_revoke={false}/>
      if @signed.first() is some(latest) and latest.number != @sign_off {
        <div class="alert warning news" role="alert">
          <p>"Another treatment has been signed off since you opened this."</p>
          <button type="button" on.click={@sign_off = latest.number}>
            "Show the new treatment"
          </button>
        </div>
      }
      <Field label="Place" name="place" placeholder="Such as Left hem" required autocomplete="off"/>
      <FormButtons
        label="Start now"
        is_disabled={status_of(shown) is :unconfirmed}
        on.cancel={on.close()}
      />
    </form>
  </FormDialog>
}
