// A treatment that was signed off, and whether it may still be used.
import icons { Icon }
import locale
import ../../src/sign_offs
import ../../src/treatments { Standing, Treatment }
import ./retraction_views { ReasonDialog, RetractionNote }

pub table standing_label(standing: Standing) -> Str {
  :approved => "Approved"
  :halted   => "Halted: do not use"
  :lapsed   => "Needs signing again"
  :revoked  => "Revoked"
  :replaced => "Replaced"
}

pub view TreatmentCard(treatment: Treatment, may_revoke: Bool) {
  live is_approved = treatment.standing is :approved

  <article class="card treatment {treatment.standing.name}">
    <p class="standing">
      <Icon name={if @is_approved { icons.badge_check } else { icons.octagon_x }}/>
      {standing_label(treatment.standing)}
    </p>
    <h2>"{treatment.method}, for {treatment.minutes} min"</h2>
    <Caution treatment={treatment}/>
    if @is_approved and not treatment.instructions.is_blank() {
      <p class="typed">{treatment.instructions}</p>
    }
    <footer class="row">
      <small class="muted">{signature(treatment)}</small>
      if may_revoke and treatment.revocation is none {
        <RevokeButton key={treatment.number} treatment={treatment}/>
      }
    </footer>
  </article>
}

view RevokeButton(treatment: Treatment) {
  var is_asking = false

  <button class="ghost small end" on.click={@is_asking = true}>"Revoke"</button>
  if @is_asking {
    <ReasonDialog
      heading="Revoke this sign-off?"
      verb="Revoke sign-off"
      on.confirm={await Server.sign_offs.revoke(treatment.area_id, treatment.number, value)}
      on.close={@is_asking = false}
    >
      "{treatment.method}, for {treatment.minutes} min, will be withdrawn from use, and this area will have no treatment."
    </ReasonDialog>
  }
}

pub view Caution(treatment: Treatment) {
  if treatment.revocation is some(revocation) {
    <RetractionNote done="Revoked" retraction={revocation}/>
  }
  match treatment.standing {
    :halted => <p class="caution">"Harm has been reported at this duration or a shorter one."</p>
    :lapsed => <p class="caution">
      "A report of harm halted this, and has been withdrawn. Don't use it until it's signed again."
    </p>
    :approved if treatment.finding != treatment.minutes => <p class="caution">
      if treatment.finding is some(minutes) {
        "The ratings have changed, and now point to {minutes} min."
      } else {
        "The ratings have changed, and no longer support this."
      }
    </p>
    else => {}
  }
}

fn signature(treatment: Treatment) -> Text {
  (day, tally) = (locale.moment_date(treatment.at), treatment.tally)
  "Signed by {treatment.signed_by} on {day}, when {tally.clean_enough} of {tally.inspectors} called it clean enough."
}

pub view EarlierTreatments(earlier: List<Treatment>) {
  <section>
    <h2>"Earlier sign-offs"</h2>
    <ul class="list earlier">
      for treatment in earlier {
        <li>
          <div>
            <span>"{treatment.method}, for {treatment.minutes} min"</span>
            <small>{signature(treatment)}</small>
            <Caution treatment={treatment}/>
          </div>
          <span class="badge">{standing_label(treatment.standing)}</span>
        </li>
      }
    </ul>
  </section>
}
