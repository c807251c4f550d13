// The dialogs in which a cleaning is started and finished, and its minutes are corrected.
import calls { Seen }
import widgets/toasts
import ../../../src/cleanings { ShownCleaning }
import ../../../src/corrections { Figure }
import ../../../src/inspections
import ../../../src/records { Name, RealMinutes, Reason }
import ../../../src/treatments { Treatment }
import ../clocks
import ../correction_views { FigureList }
import ../field { Field }
import ../treatment_views { TreatmentCard, status_of }
import ./shells { FormButtons, FormDialog }

pub view StartDialog(opened: Treatment, on.close) {
  live in_area = Server.treatments.in_area(opened.area_id)
  live kept = calls.keep_previous(@in_area)
  live signed = @kept.value else [opened]

  // This one is shown and sent, so a newer one only takes its place when the starter asks.
  var sign_off = opened.number

  fn start(shown: Treatment, place: Name) {
    number = await Server.cleanings.start(shown.area_id, shown.number, place)
    toasts.show("Cleaning {number} has started.", kind: :success)
    await on.close()
  }

  shown = @signed.first_where(it => it.number == @sign_off) else return

  <FormDialog heading="Start a cleaning" on.close={on.close()}>
    // allow(unchecked-edit): It only adds a cleaning, and its field starts empty.
    <form on.submit={await start(shown, form)}>
      <TreatmentCard treatment={shown} may_revoke={false}/>
      if @signed.first() is some(latest) and latest.number != @sign_off {
        <div class="alert warning news" role="alert">
          <p>"Another treatment has been signed off since you opened this."</p>
          <button type="button" on.click={@sign_off = latest.number}>
            "Show the new treatment"
          </button>
        </div>
      }
      <Field label="Place" name="place" placeholder="Such as Left hem" required autocomplete="off"/>
      <FormButtons
        label="Start now"
        is_disabled={status_of(shown) is :unconfirmed}
        on.cancel={on.close()}
      />
    </form>
  </FormDialog>
}

pub view FinishDialog(cleaning: ShownCleaning, on.close) {
  // Some time has passed, whatever a clock says, and 0 would mean that it was never applied.
  var offered = max((clocks.read_server_clock() - cleaning.started_at).ms().ceil_div(60_000), 1)

  <FormDialog heading="Finish cleaning {cleaning.number}: {cleaning.place}" on.close={on.close()}>
    // allow(unchecked-edit): It replaces nothing, since a cleaning is only finished once.
    <form
      on.submit={
        await Server.cleanings.finish(cleaning.area_id, cleaning.number, form)
        toasts.show("Cleaning {cleaning.number} is finished.", kind: :success)
        await on.close()
      }
    >
      <p>
        "{cleaning.method} was signed off for {cleaning.signed_minutes} min. Give the time that it really stayed on, or 0 if it was started by mistake. You can correct this later, on the cleaning's screen."
      </p>
      <Field
        label="Minutes it stayed on"
        name="minutes"
        inputmode="numeric"
        value={@offered}
        required
        autocomplete="off"
      />
      <FormButtons label="Save cleaning" on.cancel={on.close()}/>
    </form>
  </FormDialog>
}

pub view CorrectDialog(cleaning: ShownCleaning, latest: Figure, on.close) {
  // This is what's shown and what's sent, so it doesn't follow other people's changes.
  var shown = latest

  fn save(minutes: RealMinutes, reason: Reason) {
    (area_id, number) = (cleaning.area_id, cleaning.number)

    // allow(unchecked-edit): No refresh changes `shown`.
    await Server.corrections.add(area_id, number, Seen.of(@shown.number), minutes, reason) catch e {
      if e.code == "changed_elsewhere" {
        fresh = await Server.inspections.of_cleaning(area_id, number)
        @shown = fresh.figures.last() else panic("a finished cleaning has a first figure")
      }

      fail e
    }

    toasts.show("Cleaning {number} is corrected to {minutes} min.", kind: :success)
    await on.close()
  }

  <FormDialog heading="Correct cleaning {cleaning.number}: {cleaning.place}" on.close={on.close()}>
    <form on.submit={await save(form)}>
      <p>"Your figure will take the place of this one, which stays on record."</p>
      <div role="status"><FigureList figures={[@shown]}/></div>
      <Field
        label="Minutes it stayed on"
        name="minutes"
        inputmode="numeric"
        required
        autocomplete="off"
      />
      <label>"Your reason" <textarea name="reason" required></textarea></label>
      <FormButtons label="Save correction" on.cancel={on.close()}/>
    </form>
  </FormDialog>
}
