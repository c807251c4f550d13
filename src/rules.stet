// The tests behind `State.rules`. Each says whether one change, from `before` to `after`, keeps a
// rule. They look at the rows themselves, and share no code with the mutations that they check.
import ./roles { Role }
import ./state { State }

// ## The record

pub fn patches_are_own(before: State, after: State, user_id: Str) -> Bool {
  after.patches.all_new_values(before.patches, patch => patch.recorded_by, id => id == user_id)
}

pub fn patches_are_kept(before: State, after: State) -> Bool {
  after.patches.all_old_rows(before.patches, _ => false)
}

pub fn patches_have_an_area_and_a_method(before: State, after: State) -> Bool {
  after.patches.all_changes(before.patches, (key, old_patch, new_patch) => {
    old_patch is not none
      or (new_patch is some(patch)
        and after.areas.has(key.0)
        and after.methods.has(patch.method_id))
  })
}

pub fn tried_methods_are_kept(before: State, after: State) -> Bool {
  after.methods.all_changes(before.methods, (id, old_method, _) => {
    old_method is none or after.patches.count_by(it => it.method, id) == 0
  })
}

pub fn tested_areas_keep_their_names(before: State, after: State) -> Bool {
  after.areas.all_changes(before.areas, (id, old_area, new_area) => {
    was = old_area else return true
    after.patches.count_under(id) == 0
      or (new_area is some(area)
        and area.details.painting == was.details.painting
        and area.details.name == was.details.name)
  })
}

// ## Ratings

pub fn ratings_are_own(before: State, after: State, user_id: Str, rank: Int) -> Bool {
  after.ratings.all_changes(before.ratings, (key, _, _) => {
    key.2 == user_id and rank >= Role.conservator.rank()
  })
}
