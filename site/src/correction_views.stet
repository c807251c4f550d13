// The figures that a cleaning's minutes have had.
import ../../src/corrections { Figure }
import ./times

pub view FigureList(figures: List<Figure>) {
  <ol class="figures">
    for figure in figures {
      <li>
        <strong>"{figure.minutes} min"</strong>
        <small class="muted">
          "{if figure.number == 0 { "First saved" } else { "Corrected" }} by {figure.by} · {times.dated(figure.at)}"
        </small>
        if figure.reason is some(reason) { <p class="typed">{reason}</p> }
      </li>
    }
  </ol>
}
