// What's true of all the saved rows, however they came to be there.
import ./records { PatchKey, ReportKey, SignOffKey }
import ./state { State }

// A group's rows have different numbers, so if each is from 1 to the group's count, they're
// 1, 2, 3 with no gap.
pub spec fn is_numbered(db: State) -> Bool {
  every key: PatchKey {
    if db.patches.row(key) is not none { 1 <= key.1 <= db.patches.count_in(:under(key.0)) }
  } and every key: ReportKey {
    if db.reports.row(key) is not none { 1 <= key.2 <= db.reports.count_in(:under((key.0, key.1))) }
  } and every key: SignOffKey {
    if db.sign_offs.row(key) is not none { 1 <= key.1 <= db.sign_offs.count_in(:under(key.0)) }
  }
}

pub proof fn a_new_lab_is_numbered() { claim is_numbered(State {}) }

// This reads every row, so it's for a start.
pub fn all_are_numbered(db: State) -> Bool {
  claim if result { is_numbered(db) }

  db.patches.keys_in(:all).all(key => 1 <= key.1 <= db.patches.count_under(key.0))
    and db.reports.keys_in(:all).all(key => 1 <= key.2 <= db.reports.count_under((key.0, key.1)))
    and db.sign_offs.keys_in(:all).all(key => 1 <= key.1 <= db.sign_offs.count_under(key.0))
}
