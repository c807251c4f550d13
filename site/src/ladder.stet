// A trial, drawn as its durations from the shortest to the longest.
import icons { Icon }
import ../../share/pigments { Pigment }
import ../../src/assessment { Tally }
import ../../src/trials { Step, Trial, Verdict }
import ./swatch { Swatch }

pub table verdict_label(verdict: Verdict) -> Str {
  :harmed             => "Harm reported"
  :ruled_out          => "Ruled out"
  :finding            => "Gentlest that works"
  :longer_than_needed => "Longer than needed"
  :not_clean          => "Not clean enough"
  :unrated            => "Awaits inspection"
}

pub view Ladder(area_id: Text, trial: Trial, pigment: Pigment) {
  <ol class="ladder" aria-label="Durations of {trial.method}">
    for step in trial.steps {
      <Rung area_id={area_id} step={step} pigment={pigment}/>
    }
  </ol>
}

view Rung(area_id: Text, step: Step, pigment: Pigment) {
  <li class="rung {step.verdict.name}">
    <div class="sample {step.verdict.name}">
      <Swatch pigment={pigment} dirt_left={step.dirt_left}/>
      if step.verdict is :finding { <Icon name={icons.check}/> }
      if step.verdict is :harmed { <Icon name={icons.triangle_alert}/> }
    </div>
    <strong>"{step.minutes} min"</strong>
    <span class="verdict">{verdict_label(step.verdict)}</span>
    <Votes tally={step.tally}/>
    <small class="patch-links">
      for number in step.patches {
        <a href="/areas/{area_id}/patches/{number}">"patch {number}"</a>
      }
    </small>
  </li>
}

// A dot for each inspector, which is filled if they call it clean enough.
view Votes(tally: Tally) {
  <small class="votes">
    <span class="dots" aria-hidden="true">
      for seat in 0..tally.inspectors { <i class.yes={seat < tally.clean_enough}></i> }
    </span>
    if tally.inspectors == 0 { "No ratings" } else { "{tally.clean_enough} of {tally.inspectors}" }
  </small>
}

// What a trial has shown so far.
pub fn summary(trial: Trial) -> Text {
  limit: Text = if trial.ruled_out_from is some(minutes) {
    " Harm rules out {minutes} min or longer."
  } else {
    ""
  }

  if trial.finding is some(minutes) {
    "{minutes} min is the shortest that most inspectors call clean enough.{limit}"
  } else if trial.ruled_out_from is not none {
    "No safe duration has been found clean enough.{limit}"
  } else {
    "No duration has been found clean enough yet."
  }
}
