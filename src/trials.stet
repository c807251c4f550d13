// A trial is all that has been tried with one method on one area, as a ladder of durations.
import server/backend { User }
import ./assessment { Evidence, Tally }
import ./evidence
import ./methods
import ./records { Patch }
import ./state { State }

pub type Verdict = harmed | ruled_out | finding | longer_than_needed | not_clean | unrated

// One duration. `patches` has their numbers, and `dirt_left` is their ratings' mean, for drawing.
pub data Step {
  key minutes: Int,
  patches: List<Int>,
  tally: Tally,
  verdict: Verdict,
  dirt_left: Int?,
}

pub data Trial {
  key method_id: Text,
  method: Text,
  steps: List<Step>,
  finding: Int?,
  ruled_out_from: Int?,
}

// Whether a trial shows the finding, and marks the durations, as this evidence has them.
spec fn agrees_with(trial: Trial, gathered: Evidence) -> Bool {
  trial.finding == gathered.finding()
    and trial.ruled_out_from == gathered.harmful.min()
    and (if trial.finding is some(found) {
      any step in trial.steps { step.minutes == found }
    })
    and every step in trial.steps { is_marked_right(step, gathered) }
}

spec fn is_marked_right(step: Step, gathered: Evidence) -> Bool {
  (step.verdict is :finding) == (gathered.finding() == step.minutes)
    and (step.verdict is :harmed | :ruled_out) == gathered.is_ruled_out(step.minutes)
    and step.tally == gathered.tally(step.minutes)
}

pub spec fn is_true_to(db: State, area_id: Str, trial: Trial) -> Bool {
  agrees_with(trial, evidence.gather(db, area_id, trial.method_id))
}

export query in_area(_user: User, db: State, area_id: Text) -> List<Trial> {
  claim succeeds and every trial in result { is_true_to(db, area_id, trial) }

  all_in(db, area_id)
}

// Gives them in the order in which they were begun.
pub fn all_in(db: State, area_id: Str) -> List<Trial> {
  claim every trial in result { is_true_to(db, area_id, trial) }

  var trials = List<Trial>()
  for method_id in Set.of(db.patches.all().under(area_id).map(row => row.value().method_id)) {
    trials.push(assess(db, area_id, method_id))
  }

  trials
}

pub fn assess(db: State, area_id: Str, method_id: Str) -> Trial {
  claim result.method_id == method_id and is_true_to(db, area_id, result)

  gathered = evidence.gather(db, area_id, method_id)
  finding = gathered.finding()
  harmed_patches = minutes_of_harmed_patches(db, area_id, method_id)
  numbers_by_minutes = durations(evidence.patches(db, area_id, method_id), harmed_patches)
  prove every vote in gathered.votes { numbers_by_minutes.has(vote.minutes) }
  steps = numbers_by_minutes.map((minutes, numbers) => Step {
    minutes,
    patches: numbers,
    tally: gathered.tally(minutes),
    verdict: verdict(gathered, finding, minutes),
    dirt_left: mean_dirt_left(db, area_id, numbers),
  })

  prove every step in steps { is_marked_right(step, gathered) }
  prove if finding is some(found) {
    any step in steps { step.minutes == found }
  }

  Trial {
    method_id,
    method: methods.tried(db, method_id).name,
    steps: steps.sorted_by(step => step.minutes),
    finding,
    ruled_out_from: gathered.ruled_out_from(),
  }
}

fn minutes_of_harmed_patches(db: State, area_id: Str, method_id: Str) -> List<Int> {
  evidence.standing_reports(db, area_id, method_id)
    .filter(report => report.subject is :patch(_))
    .map(report => Int(report.minutes))
}

// Gives each duration that has a step, with the numbers of its patches. A cleaning adds none, so
// `harmful` only has the minutes of patches.
fn durations(patches: [(Int, Patch)], harmful: [Int]) -> Map<Int, List<Int>> {
  claim every (_, patch) in patches { patch.struck_out is not none or result.has(patch.minutes) }
  claim every minutes in harmful { result.has(minutes) }

  var numbers_by_minutes = Map<Int, List<Int>>()
  for (number, patch) in patches {
    if patch.struck_out is none {
      numbers_by_minutes.get_or_insert(patch.minutes, []).push(number)
    }
  }

  // Harm keeps its step, even if its patch was struck out.
  for minutes in harmful { _ = numbers_by_minutes.get_or_insert(minutes, []) }
  numbers_by_minutes
}

fn verdict(gathered: Evidence, finding: Int?, minutes: Int) -> Verdict {
  // A duration is marked as unsafe exactly when harm was reported at it or at a shorter one.
  claim (result is :harmed | :ruled_out) == any harmed in gathered.harmful { harmed <= minutes }
  claim (result is :harmed | :ruled_out) == gathered.is_ruled_out(minutes)
  claim if finding == gathered.finding() { (result is :finding) == (finding == minutes) }

  if gathered.harmful.has(minutes) { return :harmed }
  if gathered.is_ruled_out(minutes) { return :ruled_out }
  if finding == minutes { return :finding }
  tally = gathered.tally(minutes)
  if tally.inspectors == 0 { return :unrated }
  if tally.is_majority() { :longer_than_needed } else { :not_clean }
}

fn mean_dirt_left(db: State, area_id: Str, numbers: [Int]) -> Int? {
  given = numbers.flat_map(number => db.ratings.all().under((area_id, number)).values())
  if given.is_empty() {
    none
  } else {
    given.sum(rating => rating.cleanliness.dirt_left) / given.size
  }
}
