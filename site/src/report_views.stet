// Reporting harm, reading the reports, and withdrawing one's own.
import icons { Icon }
import ../../share/harms { Harm }
import ../../src/records { Note }
import ../../src/reports { ShownReport, ShownSubject }
import ./layout { FormButtons, FormDialog }
import ./retraction_views { ReasonDialog, RetractionNote }
import ./times

fn name_of(subject: ShownSubject) -> Text {
  match subject {
    :patch(number) => "patch {number}"
    :cleaning(number, place) => "cleaning {number}, {place}"
  }
}

// The dialog outlasts the button, so a correction to 0 minutes doesn't take away what was typed.
pub view ReportButton(area_id: Text, subject: ShownSubject, method: Text, minutes: Int) {
  var is_open = false

  if minutes > 0 {
    <button class="end" on.click={@is_open = true}>
      <Icon name={icons.triangle_alert} class="danger"/>
      "Report harm"
    </button>
  }
  if @is_open {
    <ReportDialog area_id={area_id} subject={subject} on.close={@is_open = false}>
      if minutes > 0 {
        "This rules out {method} on this area for {minutes} min or longer. Only you will be able to withdraw it."
      } else {
        "This cleaning is now on record as not applied. If it was applied, have its minutes corrected, and then send this."
      }
    </ReportDialog>
  }
}

view ReportDialog(area_id: Text, subject: ShownSubject, children: view(), on.close) {
  fn send(harm: Harm, description: Note) {
    match subject {
      :patch(number) => await Server.reports.add(area_id, number, harm, description)
      :cleaning(number, _) =>
        await Server.reports.add_on_cleaning(area_id, number, harm, description)
    }

    await on.close()
  }

  <FormDialog heading="Report harm on {name_of(subject)}" on.close={on.close()}>
    <form on.submit={await send(form)}>
      <p>children()</p>
      <label>
        "What do you see?"
        <select name="harm" required>
          <option value="">"Choose one"</option>
          for harm in Harm.all {
            <option value={harm}>{harm.label}</option>
          }
        </select>
      </label>
      <label>
        "Details"
        <textarea name="description" placeholder="Where, how much, and in what light"></textarea>
      </label>
      <FormButtons label="Send report" is_destructive={true} on.cancel={on.close()}/>
    </form>
  </FormDialog>
}

// The reports whose numbers are above `new_after` are marked as new.
pub view ReportList(filed: List<ShownReport>, new_after: Int? = none) {
  if filed.is_empty() {
    <p class="muted">"No harm has been reported."</p>
  } else {
    <ul class="reports">
      for report in filed {
        <ReportItem report={report} is_new={new_after is some(seen) and report.number > seen}/>
      }
    </ul>
  }
}

pub fn summary(report: ShownReport) -> Text {
  seen = "{report.harm.label} at {report.minutes} min"
  if report.subject is :patch(_) { seen } else { "{seen} on {name_of(report.subject)}" }
}

view ReportItem(report: ShownReport, is_new: Bool) {
  var is_withdrawing = false

  <li class.withdrawn={report.withdrawal is not none} tabindex="-1">
    <div class="row">
      <h3>"{report.harm.label} at {report.minutes} min"</h3>
      if is_new { <span class="badge primary">"New"</span> }
      if report.may_withdraw {
        <button
          class="small end"
          aria-label="Withdraw {summary(report)}"
          on.click={@is_withdrawing = true}
        >
          "Withdraw"
        </button>
      }
    </div>
    if not report.description.is_blank() { <p class="typed">{report.description}</p> }
    <small class="muted">
      "{report.author} · {times.dated(report.at)} · "
      match report.subject {
        :patch(number) => <a href="/areas/{report.area_id}/patches/{number}">
          {name_of(report.subject)}
        </a>
        :cleaning(number, _) => <a href="/areas/{report.area_id}/cleanings/{number}">
          {name_of(report.subject)}
        </a>
      }
    </small>
    if report.withdrawal is some(withdrawal) {
      <RetractionNote done="Withdrawn" retraction={withdrawal}/>
    }
    if @is_withdrawing {
      <ReasonDialog
        heading="Withdraw your report?"
        verb="Withdraw report"
        on.confirm={
          await Server.reports.withdraw(report.area_id, report.method_id, report.number, value)
        }
        on.close={@is_withdrawing = false}
      >
        "It will stay on record, but will no longer rule out {report.minutes} min or longer."
      </ReasonDialog>
    }
  </li>
}
