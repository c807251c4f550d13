// How far each area has come, for the first screen.
import server/backend { User }
import ./areas { NamedArea }
import ./recalls
import ./state { State }
import ./treatments { Treatment }
import ./trials { Trial }

pub type Stage = untested | testing | ready | approved | halted

// `to_check` has the numbers of the cleanings that need checking.
pub data Progress {
  area: NamedArea,
  stage: Stage,
  tried: List<Trial>,
  treatment: Treatment?,
  to_check: List<Int>,
}

pub data Painting { key name: Text, areas: List<Progress> }

// An area is "Approved" or "Halted" exactly when the saved rows say that its treatment is. Its
// ladders and its cleanings to check are right too.
spec fn is_true_to(db: State, it: Progress) -> Bool {
  opaque  // The loop in `paintings` only passes this on, so its proof needn't look inside.

  (it.stage is :approved) == treatments.is_approved(db, it.area.id)
    and (it.stage is :halted) == treatments.is_halted(db, it.area.id)
    and treatments.is_latest_of(db, it.area.id, it.treatment)
    and every trial in it.tried { trials.is_true_to(db, it.area.id, trial) }
    and every number: Int {
      it.to_check.has(number) == recalls.needs_checking(db, (it.area.id, number))
    }
}

export query paintings(_user: User, db: State) -> List<Painting> {
  claim succeeds and every painting in result {
    every it in painting.areas { is_true_to(db, it) }
  }

  // A painting's name may have been typed in several ways, and the first is the one that's shown.
  var by_name = Map<Text, Painting>()
  for area in areas.in_order(db) {
    invariant every _, painting in by_name {
      every it in painting.areas { is_true_to(db, it) }
    }

    first_seen = Painting { name: area.details.painting, areas: [] }
    by_name.get_or_insert(area.details.name_key().0, first_seen).areas.push(progress(db, area))
  }

  by_name.values()
}

fn progress(db: State, area: NamedArea) -> Progress {
  claim is_true_to(db, result)

  (tried, treatment) = (trials.all_in(db, area.id), treatments.latest(db, area.id))
  to_check = recalls.in_area(db, area.id).map(((number, _)) => number)
  Progress { area, stage: stage(tried, treatment), tried, treatment, to_check }
}

fn stage(tried: [Trial], treatment: Treatment?) -> Stage {
  match treatment?.standing {
    some(:approved) => :approved
    some(:halted) => :halted
    _ if tried.any(trial => trial.finding is not none) => :ready
    _ if tried.is_empty() => :untested
    else => :testing
  }
}
