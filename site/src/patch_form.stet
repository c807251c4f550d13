// The dialog in which a restorer records a patch.
import locale
import widgets/toasts
import ../../share/italy
import ../../src/methods { ListedMethod }
import ../../src/patches
import ../../src/trials { Trial }
import ./layout { Field, FormButtons, FormDialog }

pub view NewPatchDialog(area_id: Text, choices: List<ListedMethod>, begun: List<Trial>, on.close) {
  var today = locale.local_date(Clock.now(), italy.time_zone)
  var chosen = ""
  live limit = begun.first_where(trial => trial.method_id == @chosen)?.ruled_out_from

  <FormDialog heading="Record a patch" on.close={on.close()}>
    // allow(unchecked-edit): It only adds a patch, and suggests today's date.
    <form
      on.submit={
        number = await Server.patches.record(area_id, form)
        toasts.show("Recorded as patch {number}. Label it so on the wall.", kind: :success)
        await on.close()
      }
    >
      <label>
        "Method"
        <select name="method_id" required on.input={@chosen = value}>
          <option value="">"Choose one"</option>
          for choice in choices key choice.method.id {
            <option value={choice.method.id}>{choice.method.details.name}</option>
          }
        </select>
      </label>
      if choices.is_empty() {
        <p class="alert">
          <span>"The lab has no methods yet. " <a href="/methods">"Add one first."</a></span>
        </p>
      }
      // A patch that has been made is still recorded, since it's evidence either way.
      if @limit is some(limit) {
        <p class="alert danger">"Harm rules out this method here for {limit} min or longer."</p>
      }
      <div class="pair">
        <Field label="Minutes" name="minutes" inputmode="numeric" required autocomplete="off"/>
        <Field label="Applied on" name="applied_on" type="date" value={@today} required/>
      </div>
      <label>
        "Where it is, and anything unusual"
        <textarea name="note" placeholder="Optional"></textarea>
      </label>
      <FormButtons label="Save patch" on.cancel={on.close()}/>
    </form>
  </FormDialog>
}
