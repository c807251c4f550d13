// The dialog in which someone finishes a cleaning.
import widgets/toasts
import ../../src/cleanings { ShownCleaning }
import ./clocks
import ./dialogs/shells { FormButtons, FormDialog }
import ./field { Field }

pub view FinishDialog(cleaning: ShownCleaning, on.close) {
  // Some time has passed, whatever a clock says, and 0 would mean that it was never applied.
  var offered = max((clocks.read_server_clock() - cleaning.started_at).ms().ceil_div(60_000), 1)

  <FormDialog heading="Finish cleaning {cleaning.number}: {cleaning.place}" on.close={on.close()}>
    // allow(unchecked-edit): It replaces nothing, since a cleaning is only finished once.
    <form
      on.submit={
        await Server.cleanings.finish(cleaning.area_id, cleaning.number, form)
        toasts.show("Cleaning {cleaning.number} is finished.", kind: :success)
        await on.close()
      }
    >
      <p>
        "{cleaning.method} was signed off for {cleaning.signed_minutes} min. Give the time that it really stayed on, or 0 if it was started by mistake. You can correct this later, on the cleaning's screen."
      </p>
      <Field
        label="Minutes it stayed on"
        name="minutes"
        inputmode="numeric"
        value={@offered}
        required
        autocomplete="off"
      />
      <FormButtons label="Save cleaning" on.cancel={on.close()}/>
    </form>
  </FormDialog>
}
