// Reporting harm, reading the reports, and withdrawing one's own.
import icons { Icon }
import ../../share/harms { Harm }
import ../../src/cleanings { ShownCleaning }
import ../../src/inspections
import ../../src/patches { ShownPatch }
import ../../src/records { Note }
import ../../src/reports { ShownReport, ShownSubject }
import ./dialogs
import ./dialogs/shells { FormButtons, FormDialog, ReasonDialog }
import ./retraction_views { RetractionNote }
import ./times

// What the form for a report asks.
data Sighting { harm: Harm, description: Note }

fn name_of(subject: ShownSubject) -> Text {
  match subject {
    :patch(number) => "patch {number}"
    :cleaning(number, place) => "cleaning {number}, {place}"
  }
}

pub view ReportButton(on.click) {
  <button class="end" on.click={on.click()}>
    <Icon name={icons.triangle_alert} class="danger"/>
    "Report harm"
  </button>
}

pub view PatchReportDialog(patch: ShownPatch, on.close) {
  <ReportDialog
    subject={:patch(patch.number)}
    on.send={await Server.reports.add(patch.area_id, patch.number, value.harm, value.description)}
    on.close={on.close()}
  >
    {consequence(patch.method, patch.minutes)}
  </ReportDialog>
}

pub view CleaningReportDialog(cleaning: ShownCleaning, opened_with: Int, on.close) {
  live inspection = Server.inspections.of_cleaning(cleaning.area_id, cleaning.number)

  // This is what's shown and what's sent, so it only follows a correction by way of a refusal.
  var minutes = opened_with

  fn send(sighting: Sighting) {
    (area_id, number) = (cleaning.area_id, cleaning.number)
    Sighting { harm, description } = sighting
    await Server.reports.add_on_cleaning(area_id, number, @minutes, harm, description) catch e {
      if e.code?.strip_prefix("corrected_to_")?.to_int() is some(real) { @minutes = real }
      fail e
    }
  }

  <ReportDialog
    subject={:cleaning(cleaning.number, cleaning.place)}
    on.send={await send(value)}
    on.close={on.close()}
  >
    if @inspection?.cleaning.finish?.minutes == 0 {
      "This cleaning is now on record as not applied. If it was applied, have its minutes corrected, and then send this."
    } else {
      {consequence(cleaning.method, @minutes)}
    }
  </ReportDialog>
}

fn consequence(method: Str, minutes: Int) -> Text {
  "This rules out {method} on this area for {minutes} min or longer. Only you will be able to withdraw it."
}

view ReportDialog(subject: ShownSubject, children: view(), on.send: Sighting, on.close) {
  fn send(sighting: Sighting) {
    await on.send(sighting)
    await on.close()
  }

  <FormDialog heading="Report harm on {name_of(subject)}" on.close={on.close()}>
    <form on.submit={await send(form)}>
      <p>children()</p>
      <label>
        "What do you see?"
        <select name="harm" required>
          <option value="">"Choose one"</option>
          for harm in Harm.all {
            <option value={harm}>{harm.label}</option>
          }
        </select>
      </label>
      <label>
        "Details"
        <textarea name="description" placeholder="Where, how much, and in what light"></textarea>
      </label>
      <FormButtons label="Send report" is_destructive={true} on.cancel={on.close()}/>
    </form>
  </FormDialog>
}

// `new` has the numbers of those to mark.
pub view ReportList(filed: List<ShownReport>, new: List<Int> = []) {
  if filed.is_empty() {
    <p class="muted">"No harm has been reported."</p>
  } else {
    <ul class="reports">
      for report in filed {
        <ReportItem report={report} is_new={new.has(report.number)}/>
      }
    </ul>
  }
}

pub fn summary(report: ShownReport) -> Text {
  seen = "{report.harm.label} at {report.minutes} min"
  if report.subject is :patch(_) { seen } else { "{seen} on {name_of(report.subject)}" }
}

view ReportItem(report: ShownReport, is_new: Bool) {
  <li class.withdrawn={report.withdrawal is not none} tabindex="-1">
    <div class="row">
      <h3>"{report.harm.label} at {report.minutes} min"</h3>
      if is_new { <span class="badge primary">"New"</span> }
      if report.may_withdraw {
        <button
          class="small end"
          aria-label="Withdraw {summary(report)}"
          on.click={dialogs.open(:withdraw(report))}
        >
          "Withdraw"
        </button>
      }
    </div>
    if not report.description.is_blank() { <p class="typed">{report.description}</p> }
    <small class="muted">
      "{report.author} · {times.dated(report.at)} · "
      match report.subject {
        :patch(number) => <a href="/areas/{report.area_id}/patches/{number}">
          {name_of(report.subject)}
        </a>
        :cleaning(number, _) => <a href="/areas/{report.area_id}/cleanings/{number}">
          {name_of(report.subject)}
        </a>
      }
    </small>
    if report.withdrawal is some(withdrawal) {
      <RetractionNote done="Withdrawn" retraction={withdrawal}/>
    }
  </li>
}

pub view WithdrawDialog(report: ShownReport, on.close) {
  <ReasonDialog
    heading="Withdraw your report?"
    verb="Withdraw report"
    on.confirm={
      await Server.reports.withdraw(report.area_id, report.method_id, report.number, value)
    }
    on.close={on.close()}
  >
    "It will stay on record, but will no longer rule out {report.minutes} min or longer."
  </ReasonDialog>
}
