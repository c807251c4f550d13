// Correcting a cleaning's minutes, and the figures that they have had.
import calls { Seen }
import icons { Icon }
import widgets/toasts
import ../../src/cleanings { ShownCleaning }
import ../../src/corrections { Figure }
import ../../src/inspections { Inspection }
import ../../src/records { RealMinutes, Reason }
import ./dialogs
import ./dialogs/shells { FormButtons, FormDialog }
import ./field { Field }
import ./times

pub view CorrectButton(inspection: Inspection) {
  latest = inspection.figures.last() else return

  if inspection.may_correct {
    if inspection.cleaning.doubt == :harm_reported {
      <p class="alert">
        "The minutes can't be corrected while a report of harm stands on this cleaning. If they're wrong, ask its author to withdraw it, and to report again once they're right."
      </p>
    } else {
      <button on.click={dialogs.open(:correct(inspection.cleaning, latest))}>
        <Icon name={icons.pencil}/>"Correct the minutes"
      </button>
    }
  }
}

pub view CorrectDialog(cleaning: ShownCleaning, latest: Figure, on.close) {
  // This is what's shown and what's sent, so it doesn't follow other people's changes.
  var shown = latest

  fn save(minutes: RealMinutes, reason: Reason) {
    (area_id, number) = (cleaning.area_id, cleaning.number)

    // allow(unchecked-edit): No refresh changes `shown`.
    await Server.corrections.add(area_id, number, Seen.of(@shown.number), minutes, reason) catch e {
      if e.code == "changed_elsewhere" {
        fresh = await Server.inspections.of_cleaning(area_id, number)
        @shown = fresh.figures.last() else panic("a finished cleaning has a first figure")
      }

      fail e
    }

    toasts.show("Cleaning {number} is corrected to {minutes} min.", kind: :success)
    await on.close()
  }

  <FormDialog heading="Correct cleaning {cleaning.number}: {cleaning.place}" on.close={on.close()}>
    <form on.submit={await save(form)}>
      <p>"Your figure will take the place of this one, which stays on record."</p>
      <div role="status"><FigureList figures={[@shown]}/></div>
      <Field
        label="Minutes it stayed on"
        name="minutes"
        inputmode="numeric"
        required
        autocomplete="off"
      />
      <label>"Your reason" <textarea name="reason" required></textarea></label>
      <FormButtons label="Save correction" on.cancel={on.close()}/>
    </form>
  </FormDialog>
}

pub view FigureList(figures: List<Figure>) {
  <ol class="figures">
    for figure in figures {
      <li>
        <strong>"{figure.minutes} min"</strong>
        <small class="muted">
          "{if figure.number == 0 { "First saved" } else { "Corrected" }} by {figure.by} · {times.dated(figure.at)}"
        </small>
        if figure.reason is some(reason) { <p class="typed">{reason}</p> }
      </li>
    }
  </ol>
}
