// The dialogs in which harm is reported, and a report is withdrawn.
import ../../../share/harms { Harm }
import ../../../src/cleanings { ShownCleaning }
import ../../../src/inspections
import ../../../src/patches { ShownPatch }
import ../../../src/records { Note }
import ../../../src/reports { ShownReport, ShownSubject }
import ../report_views { name_of }
import ./shells { FormButtons, FormDialog, ReasonDialog }

// What the form for a report asks.
data Sighting { harm: Harm, description: Note }

pub view PatchReportDialog(patch: ShownPatch, on.close) {
  <ReportDialog
    subject={:patch(patch.number)}
    on.send={await Server.reports.add(patch.area_id, patch.number, value.harm, value.description)}
    on.close={on.close()}
  >
    {consequence(patch.method, patch.minutes)}
  </ReportDialog>
}

pub view CleaningReportDialog(cleaning: ShownCleaning, opened_with: Int, on.close) {
  live inspection = Server.inspections.of_cleaning(cleaning.area_id, cleaning.number)

  // This is what's shown and what's sent, so it only follows a correction by way of a refusal.
  var minutes = opened_with

  fn send(sighting: Sighting) {
    (area_id, number) = (cleaning.area_id, cleaning.number)
    Sighting { harm, description } = sighting
    await Server.reports.add_on_cleaning(area_id, number, @minutes, harm, description) catch e {
      if e.code?.strip_prefix("corrected_to_")?.to_int() is some(real) { @minutes = real }
      fail e
    }
  }

  <ReportDialog
    subject={:cleaning(cleaning.number, cleaning.place)}
    on.send={await send(value)}
    on.close={on.close()}
  >
    if @inspection?.cleaning.finish?.minutes == 0 {
      "This cleaning is now on record as not applied. If it was applied, have its minutes corrected, and then send this."
    } else {
      {consequence(cleaning.method, @minutes)}
    }
  </ReportDialog>
}

fn consequence(method: Str, minutes: Int) -> Text {
  "This rules out {method} on this area for {minutes} min or longer. Only you will be able to withdraw it."
}

view ReportDialog(subject: ShownSubject, children: view(), on.send: Sighting, on.close) {
  fn send(sighting: Sighting) {
    await on.send(sighting)
    await on.close()
  }

  <FormDialog heading="Report harm on {name_of(subject)}" on.close={on.close()}>
    <form on.submit={await send(form)}>
      <p>children()</p>
      <label>
        "What do you see?"
        <select name="harm" required>
          <option value="">"Choose one"</option>
          for harm in Harm.all {
            <option value={harm}>{harm.label}</option>
          }
        </select>
      </label>
      <label>
        "Details"
        <textarea name="description" placeholder="Where, how much, and in what light"></textarea>
      </label>
      <FormButtons label="Send report" is_destructive={true} on.cancel={on.close()}/>
    </form>
  </FormDialog>
}

pub view WithdrawDialog(report: ShownReport, on.close) {
  <ReasonDialog
    heading="Withdraw your report?"
    verb="Withdraw report"
    on.confirm={
      await Server.reports.withdraw(report.area_id, report.method_id, report.number, value)
    }
    on.close={on.close()}
  >
    "It will stay on record, but will no longer rule out {report.minutes} min or longer."
  </ReasonDialog>
}
