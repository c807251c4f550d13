// A treatment that was signed off, and whether it may still be used.
import icons { Icon }
import locale
import ../../src/treatments { Treatment }
import ./confirmations
import ./dialogs/dialogs
import ./retraction_views { RetractionNote }
import ./times

// What a screen says of a treatment. Show this, and never its `standing`, which may be out of date.
// Unless it's readable, its method and minutes are crossed out, and its recipe and instructions
// are hidden.
pub table Status | label: Str            | is_readable: Bool {
  approved       | "Approved"            | true
  unconfirmed    | "Not confirmed"       | true
  halted         | "Halted: do not use"  | false
  lapsed         | "Needs signing again" | false
  revoked        | "Revoked"             | false
  replaced       | "Replaced"            | false
}

pub fn status_of(treatment: Treatment) -> Status {
  match treatment.standing {
    :approved => if confirmations.is_confirmed(treatment) { :approved } else { :unconfirmed }
    :halted => :halted
    :lapsed => :lapsed
    :revoked => :revoked
    :replaced => :replaced
  }
}

table icon_for(status: Status) -> icons.Drawing {
  :approved    => icons.badge_check
  :unconfirmed => icons.cloud_off
  else         => icons.octagon_x
}

pub view TreatmentCard(treatment: Treatment, may_revoke: Bool, shows_recipe: Bool = true) {
  live status = status_of(treatment)

  <article class="card treatment {@status.name}">
    <p class="standing">
      <Icon name={icon_for(@status)}/>
      {@status.label}
    </p>
    <h2 class.crossed-out={not @status.is_readable}>
      "{treatment.method}, for {treatment.minutes} min"
    </h2>
    <Caution treatment={treatment}/>
    if shows_recipe and @status.is_readable and not treatment.recipe.is_blank() {
      <p class="typed muted">{treatment.recipe}</p>
    }
    if @status.is_readable and not treatment.instructions.is_blank() {
      <p class="typed">{treatment.instructions}</p>
    }
    <footer class="row">
      <small class="muted">{signature(treatment)}</small>
      if may_revoke and treatment.revocation is none {
        <button class="ghost small end" on.click={dialogs.open(:revoke(treatment))}>
          "Revoke"
        </button>
      }
    </footer>
  </article>
}

pub view Caution(treatment: Treatment) {
  if treatment.revocation is some(revocation) {
    <RetractionNote done="Revoked" retraction={revocation}/>
  }
  if status_of(treatment) is :unconfirmed { <LastConfirmed treatment={treatment}/> }
  match treatment.standing {
    :halted => <p class="caution">"Harm has been reported at this duration or a shorter one."</p>
    :lapsed => <p class="caution">
      "A report of harm halted this, and has been withdrawn. Don't use it until it's signed again."
    </p>
    :approved if treatment.finding != treatment.minutes => <p class="caution">
      if treatment.finding is some(minutes) {
        "The ratings have changed, and now point to {minutes} min."
      } else {
        "The ratings have changed, and no longer support this."
      }
    </p>
    else => {}
  }
}

view LastConfirmed(treatment: Treatment) {
  live at = confirmations.last_confirmed(treatment)

  <p class="caution">
    "This was approved at "
    <time>{times.brief(@at, confirmations.today)}</time>
    ". Harm may have been reported since."
  </p>
}

fn signature(treatment: Treatment) -> Text {
  (day, tally) = (locale.moment_date(treatment.at), treatment.tally)
  "Signed by {treatment.signed_by} on {day}, when {tally.clean_enough} of {tally.inspectors} called it clean enough."
}

pub view EarlierTreatments(earlier: List<Treatment>) {
  <section>
    <h2>"Earlier sign-offs"</h2>
    <ul class="list earlier">
      for treatment in earlier {
        <li>
          <div>
            <span>"{treatment.method}, for {treatment.minutes} min"</span>
            <small>{signature(treatment)}</small>
            <Caution treatment={treatment}/>
          </div>
          <span class="badge">{status_of(treatment).label}</span>
        </li>
      }
    </ul>
  </section>
}
