// Corrections to a finished cleaning's minutes. Each is a row of its own, so no figure is ever
// written over, and the latest is the cleaning's real minutes.
import calls { Seen }
import server/backend { Tx }
import ./access
import ./account
import ./cleanings
import ./recalls
import ./records { CleaningKey, Correction, Finish, RealMinutes, Reason }
import ./state { State }

pub fn count(db: State, key: CleaningKey) -> Int { db.corrections.count_under(key) }

pub fn real_minutes(db: State, key: CleaningKey, finish: Finish) -> RealMinutes {
  db.corrections.get((key.0, key.1, count(db, key)))?.minutes else finish.minutes
}

pub fn any_gave(db: State, key: CleaningKey, minutes: Int) -> Bool {
  db.corrections.all().under(key).to_list().any(((_, made)) => made.minutes == minutes)
}

// The first figure, which a cleaning was finished with, has the number 0 and no reason.
pub data Figure { key number: Int, minutes: Int, reason: Text?, by: Text, at: Moment }

// Gives the first figure and then each correction, in order.
pub fn figures(db: State, key: CleaningKey, finish: Finish) -> List<Figure> {
  List.filled_by(count(db, key) + 1, number => {
    if number == 0 {
      by = account.name_of(db, finish.by)
      return Figure { number, minutes: finish.minutes, reason: none, by, at: finish.at }
    }

    made = db.corrections.get((key.0, key.1, number)) else panic("corrections are numbered 1, 2, 3")
    by = account.name_of(db, made.by)
    Figure { number, minutes: made.minutes, reason: made.reason, by, at: made.at }
  })
}

// `seen` is how many corrections its author was shown. The figure wouldn't do, since it may have
// been changed and changed back.
export mutation add(
  edit db: State,
  edit tx: Tx,
  area_id: Text,
  number: Int,
  seen: Seen<Int>,
  minutes: RealMinutes,
  reason: Reason,
) {
  key: CleaningKey = (area_id, number)
  cleaning = cleanings.find(db, key)
  finish = cleanings.finish_of(cleaning)
  if not access.writer(tx).may_correct(finish) {
    fail calls.forbidden("Only whoever finished a cleaning, or a head conservator, can correct it.")
  }

  // The report would have to be reworded, or else be left at minutes that the cleaning never had.
  if recalls.doubt(db, key, cleaning) == :harm_reported {
    fail calls.invalid(
      "Not saved: a report of harm stands on this cleaning. Its author has to withdraw it first."
    )
  }

  earlier = count(db, key)
  seen.check_unchanged(
    earlier,
    message: "Not saved: the minutes have been corrected since you opened this. Read the new figure, and save again if it's still wrong.",
  )
  if minutes == real_minutes(db, key, finish) {
    fail calls.invalid("It's already on record as {minutes} min.", field: "minutes")
  }

  db.corrections.insert((area_id, number, earlier + 1), Correction {
    minutes,
    reason,
    by: tx.user_id,
    at: tx.now,
  })
}
