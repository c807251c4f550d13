// Which finished cleanings the reports of harm put in doubt, and the checks that answer them. A
// doubt is worked out whenever it's asked for, so there's no saved one to fall behind.
import calls { Seen }
import server/backend { Tx }
import ./access
import ./cleanings
import ./corrections
import ./evidence
import ./records { Check, Cleaning, CleaningKey }
import ./reports
import ./roles { Role }
import ./state { State }

pub type Doubt = harm_reported | needs_checking

pub spec fn has_harm_reported(db: State, key: CleaningKey) -> Bool {
  db.cleanings.row(key) is some(cleaning) and any number: Int {
    db.reports.row((key.0, cleaning.method_id, number)) is some(report)
      and report.withdrawal is none
      and report.subject == :cleaning(key.1)
  }
}

spec fn is_covered(db: State, key: CleaningKey, report: Int) -> Bool {
  any id: Text {
    db.checks.row((key.0, key.1, id)) is some(made) and made.covers.has(report)
  }
}

pub spec fn is_recalled_by(db: State, key: CleaningKey, number: Int) -> Bool {
  db.cleanings.row(key) is some(cleaning)
    and cleaning.finish is some(finish)
    and db.reports.row((key.0, cleaning.method_id, number)) is some(report)
    and report.withdrawal is none
    and report.minutes <= corrections.latest_figure(db, key, finish)
    and not is_covered(db, key, number)
}

pub spec fn needs_checking(db: State, key: CleaningKey) -> Bool {
  not has_harm_reported(db, key) and any number: Int { is_recalled_by(db, key, number) }
}

pub fn doubt(db: State, key: CleaningKey, cleaning: Cleaning) -> Doubt? {
  claim if db.cleanings.row(key) == cleaning {
    (result == :harm_reported) == has_harm_reported(db, key)
      and (result == :needs_checking) == needs_checking(db, key)
  }

  if reports.any_stands_on_cleaning(db, key, cleaning) { return :harm_reported }
  if recalled_by(db, key, cleaning).is_empty() { none } else { :needs_checking }
}

// Gives the numbers of the standing reports that rule a cleaning out, and that no check covers.
pub fn recalled_by(db: State, key: CleaningKey, cleaning: Cleaning) -> List<Int> {
  claim if db.cleanings.row(key) == cleaning {
    every number: Int { result.has(number) == is_recalled_by(db, key, number) }
  }

  finish = cleaning.finish else return []
  minutes = corrections.real_minutes(db, key, finish)
  evidence.reports(db, key.0, cleaning.method_id)
    .filter(
      ((number, report)) => report.stands()
        and report.minutes <= minutes
        and not was_checked_for(db, key, number)
    )
    .map(((number, _)) => number)
}

fn was_checked_for(db: State, key: CleaningKey, report: Int) -> Bool {
  claim result == is_covered(db, key, report)

  checks = db.checks.all().under(key).to_list()
  prove every (at, made) in checks { db.checks.row((key.0, key.1, at.2)) == made }
  checks.any(((_, made)) => made.covers.has(report))
}

// Gives each of an area's cleanings that needs checking, with its number.
pub fn in_area(db: State, area_id: Str) -> List<(Int, Cleaning)> {
  claim every (number, cleaning) in result {
    db.cleanings.row((area_id, number)) == cleaning and needs_checking(db, (area_id, number))
  }

  claim every number: Int {
    if db.cleanings.row((area_id, number)) is some(cleaning)
        and needs_checking(db, (area_id, number)) {
      result.has((number, cleaning))
    }
  }

  cleanings.all_in(db, area_id)
    .filter(((number, cleaning)) => doubt(db, (area_id, number), cleaning) == :needs_checking)
}

// `seen` has the numbers of the reports that the conservator was shown. If others have come since,
// the check is still kept, and they go on recalling the cleaning.
export mutation check(
  edit db: State,
  edit tx: Tx,
  area_id: Text,
  number: Int,
  seen: Seen<List<Int>>,
) {
  claim succeeds
    == (old tx.role >= Role.conservator.rank()
      and old db.cleanings.row((area_id, number)) is some(checked)
      and checked.finish is some(finish)
      and corrections.latest_figure(old db, (area_id, number), finish) > 0
      and every report in seen.value {
        old db.reports.row((area_id, checked.method_id, report)) is not none
      })

  // It covers just those reports, for just this cleaning.
  claim if succeeds {
    every key: CleaningKey {
      every report: Int {
        is_covered(db, key, report)
          == (is_covered(old db, key, report)
            or (key == (area_id, number) and seen.value.has(report)))
      }
    }
  }

  // It never weakens a report or lifts a halt.
  claim identical(db.reports, old db.reports) and identical(db.sign_offs, old db.sign_offs)

  access.writer(tx).check_may_inspect("a cleaning")
  cleaning = cleanings.find_applied(db, (area_id, number))
  if not seen.value.all(report => db.reports.has((area_id, cleaning.method_id, report))) {
    fail calls.not_found("There's no such report.")
  }

  db.checks.insert((area_id, number, tx.new_id()), Check {
    covers: seen.value,
    by: tx.user_id,
    at: tx.now,
  })
}
