// A trial is all that has been tried with one method on one area, as a ladder of durations.
import server/backend { User }
import ./assessment { Evidence, Tally }
import ./evidence
import ./methods
import ./state { State }

pub type Verdict = harmed | ruled_out | finding | longer_than_needed | not_clean | unrated

// One duration. `patches` has their numbers, and `dirt_left` is their ratings' mean, for drawing.
pub data Step {
  key minutes: Int,
  patches: List<Int>,
  tally: Tally,
  verdict: Verdict,
  dirt_left: Int?,
}

pub data Trial {
  key method_id: Text,
  method: Text,
  steps: List<Step>,
  finding: Int?,
  ruled_out_from: Int?,
}

export query in_area(_user: User, db: State, area_id: Text) -> List<Trial> { all_in(db, area_id) }

// Gives them in the order in which they were begun.
pub fn all_in(db: State, area_id: Str) -> List<Trial> {
  var trials = List<Trial>()
  for method_id in Set.of(db.patches.all().under(area_id).map(row => row.value().method_id)) {
    trials.push(assess(db, area_id, method_id))
  }

  trials
}

pub fn assess(db: State, area_id: Str, method_id: Str) -> Trial {
  gathered = evidence.gather(db, area_id, method_id)
  finding = gathered.finding()
  var numbers_by_minutes = Map<Int, List<Int>>()
  for (number, patch) in evidence.patches(db, area_id, method_id) {
    if patch.struck_out is none {
      numbers_by_minutes.get_or_insert(patch.minutes, []).push(number)
    }
  }

  // Harm keeps its step, even if its patch was struck out.
  for minutes in gathered.harmful { _ = numbers_by_minutes.get_or_insert(minutes, []) }

  steps = numbers_by_minutes.map((minutes, numbers) => Step {
    minutes,
    patches: numbers,
    tally: gathered.tally(minutes),
    verdict: verdict(gathered, finding, minutes),
    dirt_left: mean_dirt_left(db, area_id, numbers),
  })

  Trial {
    method_id,
    method: methods.tried(db, method_id).name,
    steps: steps.sorted_by(step => step.minutes),
    finding,
    ruled_out_from: gathered.ruled_out_from(),
  }
}

fn verdict(gathered: Evidence, finding: Int?, minutes: Int) -> Verdict {
  // A duration is marked as unsafe exactly when harm was reported at it or at a shorter one.
  claim (result is :harmed | :ruled_out) == any harmed in gathered.harmful { harmed <= minutes }

  if gathered.harmful.has(minutes) { return :harmed }
  if gathered.is_ruled_out(minutes) { return :ruled_out }
  if finding == minutes { return :finding }
  tally = gathered.tally(minutes)
  if tally.inspectors == 0 { return :unrated }
  if tally.is_majority() { :longer_than_needed } else { :not_clean }
}

fn mean_dirt_left(db: State, area_id: Str, numbers: [Int]) -> Int? {
  given = numbers.flat_map(number => db.ratings.all().under((area_id, number)).values())
  if given.is_empty() {
    none
  } else {
    given.sum(rating => rating.cleanliness.dirt_left) / given.size
  }
}
