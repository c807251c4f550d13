// Where the head conservator signs off a treatment.
import icons { Icon }
import widgets/toasts
import ../../src/records { Note }
import ../../src/reports { ShownReport }
import ../../src/review { Dossier }
import ../../src/sign_offs { Basis }
import ../../src/treatments { Treatment }
import ../../src/trials { Step }
import ./openings { opening }
import ./report_views

// `opened.seen` is the evidence as it was when the screen was opened, and is what the server is
// sent. The screen follows other people's changes, but a report that has appeared hasn't always
// been read, so that only moves on when the head says that they've looked.
pub view SignOffPanel(dossier: Dossier, opened: opening<Basis>, late: List<ShownReport>) {
  live is_signed = dossier.treatment is some(latest)
    and latest.standing is :approved
    and latest.method_id == dossier.trial.method_id
    and latest.minutes == dossier.basis.finding

  if not @is_signed {
    <section class="card stack sign-off">
      <h2>"Sign off"</h2>
      if opened.seen != dossier.basis {
        <News late={late} on.review={opened.mark_seen(dossier.basis)}/>
      }
      if opened.seen.finding is some(minutes) {
        <SignOffForm dossier={dossier} minutes={minutes} opened={opened}/>
      } else if opened.seen == dossier.basis {
        <p class="muted">"There's nothing to sign until a safe duration is found clean enough."</p>
      }
    </section>
  }
}

view News(late: List<ShownReport>, on.review) {
  <div class="alert news {if late.is_empty() { "warning" } else { "danger" }}" role="alert">
    if late.is_empty() {
      <p>"The finding or the area's treatment has changed since you opened this screen."</p>
    } else {
      <strong>
        "{late.size.with_noun("report", "reports")} of harm arrived after you opened this screen."
      </strong>
    }
    for report in late {
      <p class="typed">
        "{report.author}: {report_views.summary(report)}"
        if report.withdrawal is not none { " (since withdrawn)" }
        if not report.description.is_blank() { ". {report.description}" }
      </p>
    }
    <button on.click={on.review()}>"I've read what's new"</button>
  </div>
}

view SignOffForm(dossier: Dossier, minutes: Int, opened: opening<Basis>) {
  live trial = dossier.trial
  live tally = @trial.steps.first_where(step => step.minutes == minutes)?.tally
  live is_stale = opened.seen != dossier.basis

  fn sign(instructions: Note) {
    await Server.sign_offs.sign(dossier.area.id, @trial.method_id, opened.seen, instructions)
    opened.mark_seen(Basis { ..opened.seen, sign_offs: opened.seen.sign_offs + 1 })
    toasts.show("The treatment is signed off.", kind: :success)
  }

  <form on.submit={await sign(form)}>
    if not @is_stale {
      <p class="proposal">"{@trial.method}, for {minutes} min"</p>
      if @tally is some(tally) {
        <p>
          "{tally.clean_enough} of {tally.inspectors.with_noun("inspector", "inspectors")} called it clean enough."
        </p>
        if tally.inspectors == 1 {
          <p class="alert warning">"This rests on a single opinion."</p>
        }
      }
      <ShorterUnrated steps={@trial.steps.filter(step => step.minutes < minutes)}/>
      if dossier.treatment is some(latest) { <Replaces latest={latest}/> }
    }
    <label>
      "Instructions for the restorers"
      <textarea name="instructions" placeholder="Optional"></textarea>
    </label>
    <button class="primary" disabled={@is_stale}>
      <Icon name={icons.signature}/>
      "Sign off {minutes} min"
    </button>
  </form>
}

// Something gentler may yet turn out to work.
view ShorterUnrated(steps: List<Step>) {
  if steps.first_where(step => step.verdict is :unrated) is some(step) {
    <p class="alert warning">"A shorter application, of {step.minutes} min, awaits inspection."</p>
  }
}

view Replaces(latest: Treatment) {
  if latest.standing is :approved {
    <p class="alert">"This will replace {latest.method}, for {latest.minutes} min."</p>
  }
}
