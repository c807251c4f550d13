// The figures that a cleaning's minutes have had, and the offer to correct them.
import icons { Icon }
import ../../src/corrections { Figure }
import ../../src/inspections { Inspection }
import ./dialogs/dialogs
import ./times

pub view CorrectButton(inspection: Inspection) {
  latest = inspection.figures.last() else return

  if inspection.may_correct {
    if inspection.cleaning.doubt == :harm_reported {
      <p class="alert">
        "The minutes can't be corrected while a report of harm stands on this cleaning. If they're wrong, ask its author to withdraw it, and to report again once they're right."
      </p>
    } else {
      <button on.click={dialogs.open(:correct(inspection.cleaning, latest))}>
        <Icon name={icons.pencil}/>"Correct the minutes"
      </button>
    }
  }
}

pub view FigureList(figures: List<Figure>) {
  <ol class="figures">
    for figure in figures {
      <li>
        <strong>"{figure.minutes} min"</strong>
        <small class="muted">
          "{if figure.number == 0 { "First saved" } else { "Corrected" }} by {figure.by} · {times.dated(figure.at)}"
        </small>
        if figure.reason is some(reason) { <p class="typed">{reason}</p> }
      </li>
    }
  </ol>
}
