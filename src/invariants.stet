// What's true of all the saved rows, however they came to be there. Each has a spec function
// for the proofs, and a test that reads every row, for a start.
import ./corrections
import ./records { CleaningKey, CorrectionKey, PatchKey, RatingKey, Report, ReportKey, SignOffKey }
import ./state { State }

// ## Numbers

// A group's rows have different numbers, so if each is from 1 to the group's count, they're
// 1, 2, 3 with no gap.
pub spec fn is_numbered(db: State) -> Bool {
  every key: PatchKey {
    if db.patches.row(key) is not none { 1 <= key.1 <= db.patches.count_in(:under(key.0)) }
  }
    and every key: ReportKey {
      if db.reports.row(key) is not none {
        1 <= key.2 <= db.reports.count_in(:under((key.0, key.1)))
      }
    }
    and every key: SignOffKey {
      if db.sign_offs.row(key) is not none { 1 <= key.1 <= db.sign_offs.count_in(:under(key.0)) }
    }
    and every key: CleaningKey {
      if db.cleanings.row(key) is not none { 1 <= key.1 <= db.cleanings.count_in(:under(key.0)) }
    }
    and every key: CorrectionKey {
      if db.corrections.row(key) is not none {
        1 <= key.2 <= db.corrections.count_in(:under((key.0, key.1)))
      }
    }
}

pub fn all_are_numbered(db: State) -> Bool {
  claim if result { is_numbered(db) }

  db.patches.keys_in(:all).all(key => 1 <= key.1 <= db.patches.count_under(key.0))
    and db.reports.keys_in(:all).all(key => 1 <= key.2 <= db.reports.count_under((key.0, key.1)))
    and db.sign_offs.keys_in(:all).all(key => 1 <= key.1 <= db.sign_offs.count_under(key.0))
    and db.cleanings.keys_in(:all).all(key => 1 <= key.1 <= db.cleanings.count_under(key.0))
    and db.corrections.keys_in(:all)
      .all(key => 1 <= key.2 <= db.corrections.count_under((key.0, key.1)))
}

// ## Links

// A report has its own copy of its subject's method and minutes, which is what rules a duration
// out. Those are never 0, so a cleaning that matches was applied. Once a report is withdrawn, its
// cleaning may be corrected, and the report keeps the figure that the cleaning had then.
spec fn is_true_to_its_subject(db: State, key: ReportKey, report: Report) -> Bool {
  match report.subject {
    :patch(number) => db.patches.row((key.0, number)) is some(patch)
      and patch.method_id == key.1
      and patch.minutes == report.minutes
    :cleaning(number) => db.cleanings.row((key.0, number)) is some(cleaning)
      and cleaning.method_id == key.1
      and cleaning.finish is some(finish)
      and corrections.is_a_figure(db, (key.0, number), finish, report.minutes)
      and (report.withdrawal is not none
        or corrections.latest_figure(db, (key.0, number), finish) == report.minutes)
  }
}

pub fn matches_its_subject(db: State, key: ReportKey, report: Report) -> Bool {
  claim result == is_true_to_its_subject(db, key, report)

  match report.subject {
    :patch(number) => db.patches.get((key.0, number)) is some(patch)
      and patch.method_id == key.1
      and patch.minutes == report.minutes
    :cleaning(number) => db.cleanings.get((key.0, number)) is some(cleaning)
      and cleaning.method_id == key.1
      and cleaning.finish is some(finish)
      and if report.stands() {
        corrections.real_minutes(db, (key.0, number), finish) == report.minutes
      } else {
        corrections.has_had(db, (key.0, number), finish, report.minutes)
      }
  }
}

pub spec fn is_linked(db: State) -> Bool {
  every key: RatingKey {
    if db.ratings.row(key) is not none { db.patches.row((key.0, key.1)) is not none }
  }
    and every key: ReportKey {
      if db.reports.row(key) is some(report) { is_true_to_its_subject(db, key, report) }
    }
}

pub fn all_are_linked(db: State) -> Bool {
  claim if result { is_linked(db) }

  db.ratings.keys_in(:all).all(key => db.patches.has((key.0, key.1)))
    and db.reports.all().to_list().all(((key, report)) => matches_its_subject(db, key, report))
}

pub proof fn a_new_lab_keeps_them() { claim is_numbered(State {}) and is_linked(State {}) }

// So the sign-off that `treatments.latest` looks up, by the area's count, is there and is the last.
pub proof fn the_count_is_the_last_sign_off(db: State, area_id: Text, number: Int) {
  require is_numbered(db) and db.sign_offs.row((area_id, number)) is not none

  require db.sign_offs.keys_in(:under(area_id)) returns _  // It panics on too many to list.

  spec count = db.sign_offs.count_in(:under(area_id))
  claim number <= count and db.sign_offs.row((area_id, count)) is not none

  keys = db.sign_offs.keys_in(:under(area_id))
  prove every i in 0..keys.size { keys[i].0 == area_id and keys[i].1 > i }
  prove keys[keys.size - 1].1 == count
}

// The same goes for the correction that `corrections.real_minutes` looks up.
pub proof fn the_count_is_the_last_correction(
  db: State,
  area_id: Text,
  cleaning: Int,
  number: Int,
) {
  require is_numbered(db) and db.corrections.row((area_id, cleaning, number)) is not none

  require db.corrections.keys_in(:under((area_id, cleaning))) returns _

  spec count = db.corrections.count_in(:under((area_id, cleaning)))
  claim number <= count and db.corrections.row((area_id, cleaning, count)) is not none

  keys = db.corrections.keys_in(:under((area_id, cleaning)))
  prove every i in 0..keys.size {
    keys[i].0 == area_id and keys[i].1 == cleaning and keys[i].2 > i
  }

  prove keys[keys.size - 1].2 == count
}
