// A conservator's round: the cleanings that need checking, and the patches that they haven't rated.
import server/backend { User }
import ./access
import ./areas { NamedArea }
import ./cleanings { ShownCleaning }
import ./patches { ShownPatch }
import ./recalls
import ./records { Cleaning, Patch, PatchKey }
import ./state { State }

pub data Stop { area: NamedArea, patches: List<ShownPatch> }
pub data Recall { area: NamedArea, cleanings: List<ShownCleaning> }

// These are the same for every conservator.
export query recalled(user: User, db: State) -> List<Recall> {
  found = areas.in_order(db).map(area => Recall {
    area,
    cleanings: recalled_in(db, user, area.id).map(it => cleanings.shown(db, (area.id, it.0), it.1)),
  })

  found.filter(recall => not recall.cleanings.is_empty())
}

// They're grouped by area, since an inspector does one part of the wall at a time.
export query mine(user: User, db: State) -> List<Stop> {
  stops = areas.in_order(db).map(area => Stop {
    area,
    patches: waiting_in(db, user, area.id).map(it => patches.shown(db, it.0, it.1)),
  })

  stops.filter(stop => not stop.patches.is_empty())
}

export query count(user: User, db: State) -> Int {
  db.areas.all()
    .keys()
    .sum(area_id => recalled_in(db, user, area_id).size + waiting_in(db, user, area_id).size)
}

// The number of a patch to go on to, in the same area.
export query next(user: User, db: State, area_id: Text, after: Int) -> Int? {
  numbers = waiting_in(db, user, area_id).map(it => it.0.1).filter(number => number != after)
  numbers.min_by(number => (number < after, number))
}

fn waiting_in(db: State, user: User, area_id: Str) -> List<(PatchKey, Patch)> {
  if not access.reader(user).may_inspect() { return [] }
  db.patches.all().under(area_id).to_list().filter(((key, patch)) => {
    patch.struck_out is none and not db.ratings.has((key.0, key.1, user.id))
  })
}

fn recalled_in(db: State, user: User, area_id: Str) -> List<(Int, Cleaning)> {
  if access.reader(user).may_inspect() { recalls.in_area(db, area_id) } else { [] }
}
