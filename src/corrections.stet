// Corrections to a finished cleaning's minutes. Each is a row of its own, so no figure is ever
// written over, and the latest is the cleaning's real minutes.
import calls { Seen }
import server/backend { Tx }
import ./access
import ./account
import ./cleanings
import ./invariants
import ./recalls
import ./records { CleaningKey, Correction, Finish, RealMinutes, Reason }
import ./reports
import ./roles { Role }
import ./state { State }

pub fn count(db: State, key: CleaningKey) -> Int { db.corrections.count_under(key) }

// invariants.stet proves that the count is the latest correction's number.
pub spec fn latest_figure(db: State, key: CleaningKey, finish: Finish) -> Int {
  last = db.corrections.count_in(:under(key))
  if last <= Int.max_value() and db.corrections.row((key.0, key.1, last)) is some(made) {
    made.minutes
  } else {
    finish.minutes
  }
}

pub fn real_minutes(db: State, key: CleaningKey, finish: Finish) -> RealMinutes {
  claim result == latest_figure(db, key, finish)

  db.corrections.get((key.0, key.1, count(db, key)))?.minutes else finish.minutes
}

pub spec fn is_a_figure(db: State, key: CleaningKey, finish: Finish, minutes: Int) -> Bool {
  finish.minutes == minutes or any number: Int {
    db.corrections.row((key.0, key.1, number)) is some(made) and made.minutes == minutes
  }
}

pub fn has_had(db: State, key: CleaningKey, finish: Finish, minutes: Int) -> Bool {
  claim result == is_a_figure(db, key, finish, minutes)

  given = db.corrections.all().under(key).to_list()
  prove every (at, made) in given { db.corrections.row((key.0, key.1, at.2)) == made }
  finish.minutes == minutes or given.any(((_, made)) => made.minutes == minutes)
}

// The first figure, which a cleaning was finished with, has the number 0 and no reason.
pub data Figure { key number: Int, minutes: Int, reason: Text?, by: Text, at: Moment }

// Whether these are the first figure and then every correction, in order and as they were given.
pub spec fn are_on_record(db: State, key: CleaningKey, finish: Finish, listed: [Figure]) -> Bool {
  listed.size == db.corrections.count_in(:under(key)) + 1
    and listed[0].number == 0
    and listed[0].minutes == finish.minutes
    and every number in 1..listed.size {
      db.corrections.row((key.0, key.1, number)) is some(made)
        and listed[number].number == number
        and listed[number].minutes == made.minutes
        and listed[number].reason == some(Text(made.reason))
        and listed[number].at == made.at
    }
}

pub fn figures(db: State, key: CleaningKey, finish: Finish) -> List<Figure> {
  claim are_on_record(db, key, finish, result)

  List.filled_by(count(db, key) + 1, number => {
    if number == 0 {
      by = account.name_of(db, finish.by)
      return Figure { number, minutes: finish.minutes, reason: none, by, at: finish.at }
    }

    made = db.corrections.get((key.0, key.1, number)) else panic("corrections are numbered 1, 2, 3")
    by = account.name_of(db, made.by)
    Figure { number, minutes: made.minutes, reason: made.reason, by, at: made.at }
  })
}

// `seen` is how many corrections its author was shown. The figure wouldn't do, since it may have
// been changed and changed back.
export mutation add(
  edit db: State,
  edit tx: Tx,
  area_id: Text,
  number: Int,
  seen: Seen<Int>,
  minutes: RealMinutes,
  reason: Reason,
) {
  spec named = (area_id, number)
  spec finished = old db.cleanings.row(named)?.finish
  claim succeeds
    == (finished is some(done)
      and (done.by == old tx.user_id or old tx.role >= Role.head.rank())
      and not recalls.has_harm_reported(old db, named)
      and seen.value == old db.corrections.count_in(:under(named))
      and minutes != latest_figure(old db, named, done))

  claim if succeeds and finished is some(done) {
    latest_figure(db, named, done) == minutes
      and db.corrections.row((area_id, number, seen.value + 1))?.reason == reason
      and db.corrections.differs_only_at(old db.corrections, (area_id, number, seen.value + 1))
  }

  // It replaces none that came after the last that its author was shown.
  claim if succeeds and invariants.is_numbered(old db) {
    every later: Int {
      if later > seen.value { old db.corrections.row((area_id, number, later)) is none }
    }
  }

  // It never rewrites a cleaning, undoes a check, weakens a report or lifts a halt.
  claim identical(db.cleanings, old db.cleanings) and identical(db.checks, old db.checks)
  claim identical(db.reports, old db.reports) and identical(db.sign_offs, old db.sign_offs)

  key: CleaningKey = (area_id, number)
  cleaning = cleanings.find(db, key)
  finish = cleanings.finish_of(cleaning)
  if not access.writer(tx).may_correct(finish) {
    fail calls.forbidden("Only whoever finished a cleaning, or a head conservator, can correct it.")
  }

  // The report would have to be reworded, or else be left at minutes that the cleaning never had.
  if reports.any_stands_on_cleaning(db, key, cleaning) {
    fail calls.invalid(
      "Not saved: a report of harm stands on this cleaning. Its author has to withdraw it first."
    )
  }

  earlier = count(db, key)
  seen.check_unchanged(
    earlier,
    message: "Not saved: the minutes have been corrected since you opened this. Read the new figure, and save again if it's still wrong.",
  )
  if minutes == real_minutes(db, key, finish) {
    fail calls.invalid("It's already on record as {minutes} min.", field: "minutes")
  }

  db.corrections.insert((area_id, number, earlier + 1), Correction {
    minutes,
    reason,
    by: tx.user_id,
    at: tx.now,
  })
}
