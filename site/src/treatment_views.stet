// A treatment that was signed off, and whether it may still be used.
import icons { Icon }
import locale
import ../../src/treatments { Standing, Treatment }

pub table standing_label(standing: Standing) -> Str {
  :approved => "Approved"
  :halted   => "Halted: do not use"
  :lapsed   => "Needs signing again"
  :replaced => "Replaced"
}

pub view TreatmentCard(treatment: Treatment) {
  live is_approved = treatment.standing is :approved

  <article class="card treatment {treatment.standing.name}">
    <p class="standing">
      <Icon name={if @is_approved { icons.badge_check } else { icons.octagon_x }}/>
      {standing_label(treatment.standing)}
    </p>
    <h2>"{treatment.method}, for {treatment.minutes} min"</h2>
    <Caution treatment={treatment}/>
    if @is_approved and not treatment.instructions.is_blank() {
      <p class="typed">{treatment.instructions}</p>
    }
    <small class="muted">{signature(treatment)}</small>
  </article>
}

view Caution(treatment: Treatment) {
  match treatment.standing {
    :halted => <p class="caution">"Harm has been reported at this duration or a shorter one."</p>
    :lapsed => <p class="caution">
      "A report of harm halted this, and has been withdrawn. Don't use it until it's signed again."
    </p>
    :approved if treatment.finding != treatment.minutes => <p class="caution">
      if treatment.finding is some(minutes) {
        "The ratings have changed, and now point to {minutes} min."
      } else {
        "The ratings have changed, and no longer support this."
      }
    </p>
    else => {}
  }
}

fn signature(treatment: Treatment) -> Text {
  (day, tally) = (locale.moment_date(treatment.at), treatment.tally)
  "Signed by {treatment.signed_by} on {day}, when {tally.clean_enough} of {tally.inspectors} called it clean enough."
}

pub view EarlierTreatments(earlier: List<Treatment>) {
  <section>
    <h2>"Earlier sign-offs"</h2>
    <ul class="list earlier">
      for treatment in earlier {
        <li>
          <div>
            <span>"{treatment.method}, for {treatment.minutes} min"</span>
            <small>{signature(treatment)}</small>
          </div>
          <span class="badge">{standing_label(treatment.standing)}</span>
        </li>
      }
    </ul>
  </section>
}
