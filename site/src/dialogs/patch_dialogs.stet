// The dialogs in which a patch is recorded, and struck out.
import calls { Seen }
import locale
import widgets/toasts
import ../../../share/italy
import ../../../src/methods { ListedMethod, NamedMethod }
import ../../../src/patches { NewPatch, ShownPatch }
import ../../../src/trials
import ../field { Field }
import ./shells { FormButtons, FormDialog, ReasonDialog }

pub view NewPatchDialog(area_id: Text, on.close) {
  live all_methods = Server.methods.list()
  live kept_methods = calls.keep_previous(@all_methods)
  live choices = @kept_methods.value else []
  live begun = Server.trials.in_area(area_id)
  var today = locale.local_date(Clock.now(), italy.time_zone)

  // This is what's shown and what's sent, so it doesn't follow other people's changes.
  var chosen: NamedMethod? = none
  live limit = @begun?.first_where(trial => trial.method_id == @chosen?.id)?.ruled_out_from

  fn choose(listed: [ListedMethod], id: Str) {
    @chosen = listed.first_where(it => it.method.id == id)?.method
  }

  fn save(patch: NewPatch) {
    method = @chosen else fail calls.invalid("Choose a method.", field: "method_id")

    // allow(unchecked-edit): No refresh changes `chosen`.
    number = await Server.patches.record(area_id, Seen.of(method.details), patch) catch e {
      if e.code == "changed_elsewhere" { choose(await Server.methods.list(), method.id) }
      fail e
    }

    toasts.show("Recorded as patch {number}. Label it so on the wall.", kind: :success)
    await on.close()
  }

  <FormDialog heading="Record a patch" on.close={on.close()}>
    // allow(unchecked-edit): It only adds a patch, and suggests today's date.
    <form on.submit={await save(form)}>
      <label>
        "Method"
        <select name="method_id" required on.input={choose(@choices, value)}>
          <option value="">"Choose one"</option>
          for choice in @choices key choice.method.id {
            <option value={choice.method.id}>{choice.method.details.name}</option>
          }
        </select>
      </label>
      if @chosen is some(method) {
        <div class="recipe" role="status">
          <strong>{method.details.name}</strong>
          if method.details.recipe.is_blank() {
            <p class="muted">"No recipe has been written down."</p>
          } else {
            <p class="typed">{method.details.recipe}</p>
          }
        </div>
      }
      if @choices.is_empty() {
        <p class="alert">
          <span>"The lab has no methods yet. " <a href="/methods">"Add one first."</a></span>
        </p>
      }
      // A patch that has been made is still recorded, since it's evidence either way.
      if @limit is some(limit) {
        <p class="alert danger">"Harm rules out this method here for {limit} min or longer."</p>
      }
      <div class="pair">
        <Field label="Minutes" name="minutes" inputmode="numeric" required autocomplete="off"/>
        <Field label="Applied on" name="applied_on" type="date" value={@today} required/>
      </div>
      <label>
        "Where it is, and anything unusual"
        <textarea name="note" placeholder="Optional"></textarea>
      </label>
      <FormButtons label="Save patch" on.cancel={on.close()}/>
    </form>
  </FormDialog>
}

pub view StrikeOutDialog(patch: ShownPatch, on.close) {
  <ReasonDialog
    heading="Strike out patch {patch.number}?"
    verb="Strike out patch"
    on.confirm={await Server.patches.strike_out(patch.area_id, patch.number, value)}
    on.close={on.close()}
  >
    "Do this if it was recorded wrongly, or spoiled. Its ratings will stop counting for good, but any report of harm will stand."
  </ReasonDialog>
}
