// The reports of harm, as the screens list them.
import icons { Icon }
import ../../src/reports { ShownReport, ShownSubject }
import ./dialogs/dialogs
import ./retraction_views { RetractionNote }
import ./times

pub fn name_of(subject: ShownSubject) -> Text {
  match subject {
    :patch(number) => "patch {number}"
    :cleaning(number, place) => "cleaning {number}, {place}"
  }
}

pub view ReportButton(on.click) {
  <button class="end" on.click={on.click()}>
    <Icon name={icons.triangle_alert} class="danger"/>
    "Report harm"
  </button>
}

// `new` has the numbers of those to mark.
pub view ReportList(filed: List<ShownReport>, new: List<Int> = []) {
  if filed.is_empty() {
    <p class="muted">"No harm has been reported."</p>
  } else {
    <ul class="reports">
      for report in filed {
        <ReportItem report={report} is_new={new.has(report.number)}/>
      }
    </ul>
  }
}

pub fn summary(report: ShownReport) -> Text {
  seen = "{report.harm.label} at {report.minutes} min"
  if report.subject is :patch(_) { seen } else { "{seen} on {name_of(report.subject)}" }
}

view ReportItem(report: ShownReport, is_new: Bool) {
  <li class.withdrawn={report.withdrawal is not none} tabindex="-1">
    <div class="row">
      <h3>"{report.harm.label} at {report.minutes} min"</h3>
      if is_new { <span class="badge primary">"New"</span> }
      if report.may_withdraw {
        <button
          class="small end"
          aria-label="Withdraw {summary(report)}"
          on.click={dialogs.open(:withdraw(report))}
        >
          "Withdraw"
        </button>
      }
    </div>
    if not report.description.is_blank() { <p class="typed">{report.description}</p> }
    <small class="muted">
      "{report.author} · {times.dated(report.at)} · "
      match report.subject {
        :patch(number) => <a href="/areas/{report.area_id}/patches/{number}">
          {name_of(report.subject)}
        </a>
        :cleaning(number, _) => <a href="/areas/{report.area_id}/cleanings/{number}">
          {name_of(report.subject)}
        </a>
      }
    </small>
    if report.withdrawal is some(withdrawal) {
      <RetractionNote done="Withdrawn" retraction={withdrawal}/>
    }
  </li>
}
