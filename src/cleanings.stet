// Cleanings, each of which is an area's treatment put on at one place, and later taken off.
import calls
import server/backend { Tx, User }
import ./account
import ./corrections
import ./methods
import ./recalls { Doubt }
import ./records { Cleaning, CleaningKey, Finish, Minutes, Name, RealMinutes }
import ./state { State }
import ./treatments

// `minutes` are the real ones, after any corrections.
pub data ShownFinish { minutes: Int, is_corrected: Bool, by: Text, at: Moment }

pub data ShownCleaning {
  area_id: Text,
  key number: Int,
  place: Text,
  method_id: Text,
  method: Text,
  signed_minutes: Int,
  started_by: Text,
  started_at: Moment,
  finish: ShownFinish?,
  doubt: Doubt?,
}

// Whether this has a saved cleaning's place, method and minutes, and any doubt that it's in.
pub spec fn is_true_to(db: State, key: CleaningKey, it: ShownCleaning) -> Bool {
  db.cleanings.row(key) is some(saved)
    and it.area_id == key.0
    and it.number == key.1
    and it.place == saved.place
    and it.method_id == saved.method_id
    and it.signed_minutes == saved.signed_minutes
    and it.finish?.minutes == saved.finish.map(finish => corrections.latest_figure(db, key, finish))
    and it.finish?.is_corrected == saved.finish.map(_ => db.corrections.count_in(:under(key)) > 0)
    and (it.doubt == :harm_reported) == recalls.has_harm_reported(db, key)
    and (it.doubt == :needs_checking) == recalls.needs_checking(db, key)
}

pub fn shown(db: State, key: CleaningKey, cleaning: Cleaning) -> ShownCleaning {
  claim if db.cleanings.row(key) == cleaning { is_true_to(db, key, result) }

  ShownCleaning {
    area_id: key.0,
    number: key.1,
    place: cleaning.place,
    method_id: cleaning.method_id,
    method: methods.tried(db, cleaning.method_id).name,
    signed_minutes: cleaning.signed_minutes,
    started_by: account.name_of(db, cleaning.started_by),
    started_at: cleaning.started_at,
    finish: cleaning.finish.map(it => ShownFinish {
      minutes: corrections.real_minutes(db, key, it),
      is_corrected: corrections.count(db, key) > 0,
      by: account.name_of(db, it.by),
      at: it.at,
    }),
    doubt: recalls.doubt(db, key, cleaning),
  }
}

pub fn find(db: State, key: CleaningKey) -> Cleaning {
  db.cleanings.get(key) else fail calls.not_found("There's no such cleaning.")
}

pub fn finish_of(cleaning: Cleaning) -> Finish {
  cleaning.finish else fail calls.invalid("That cleaning is still running. Finish it first.")
}

// A cleaning that has left something to inspect. `minutes` are its real ones.
pub data Applied { method_id: Text, minutes: Minutes }

// Refuses one that's still running, or was never applied.
pub fn find_applied(db: State, key: CleaningKey) -> Applied {
  cleaning = find(db, key)
  real = corrections.real_minutes(db, key, finish_of(cleaning))
  minutes = Minutes.of(real) else fail calls.invalid("That cleaning wasn't applied.")
  Applied { method_id: cleaning.method_id, minutes }
}

// Gives each of an area's cleanings with its number, in the order in which they were started.
pub fn all_in(db: State, area_id: Str) -> List<(Int, Cleaning)> {
  claim every (number, cleaning) in result { db.cleanings.row((area_id, number)) == cleaning }
  claim every number: Int {
    if db.cleanings.row((area_id, number)) is some(cleaning) { result.has((number, cleaning)) }
  }

  db.cleanings.all().under(area_id).to_list().map(((key, cleaning)) => (key.1, cleaning))
}

export query in_area(_user: User, db: State, area_id: Text) -> List<ShownCleaning> {
  claim succeeds and every it in result { is_true_to(db, (area_id, it.number), it) }
  claim succeeds and every number: Int {
    if db.cleanings.row((area_id, number)) is not none {
      any it in result { it.number == number }
    }
  }

  // No paint that has had as long as was seen to do harm passes for sound, unless someone has
  // looked at it with that report in mind.
  claim succeeds and every it in result {
    every number: Int {
      if it.doubt is none
          and it.finish is some(done)
          and db.reports.row((area_id, it.method_id, number)) is some(report)
          and report.withdrawal is none
          and done.minutes >= report.minutes {
        any id: Text {
          db.checks.row((area_id, it.number, id)) is some(made) and made.covers.has(number)
        }
      }
    }
  }

  all_in(db, area_id).map(((number, cleaning)) => shown(db, (area_id, number), cleaning))
}

// Whether no cleaning but this one is running at a place in its area.
pub fn is_place_free(db: State, key: CleaningKey, place: Str) -> Bool {
  // A rule and the mutation that it judges both go by this.
  claim result == every number: Int {
    if number != key.1
        and db.cleanings.row((key.0, number)) is some(other)
        and other.finish is none {
      records.key_of(other.place) != records.key_of(place)
    }
  }

  all_in(db, key.0).all(((number, other)) => {
    number == key.1
      or other.finish is not none
      or records.key_of(other.place) != records.key_of(place)
  })
}

// `sign_off` is the number of the one that the starter was shown. That settles all that they read,
// since neither a sign-off nor its method is ever reworded. Returns the cleaning's number.
export mutation start(
  edit db: State,
  edit tx: Tx,
  area_id: Text,
  sign_off: Int,
  place: Name,
) -> Int {
  spec is_treatment = treatments.is_approved_sign_off(old db, (area_id, sign_off))
  spec is_free = every number: Int {
    if old db.cleanings.row((area_id, number)) is some(other) and other.finish is none {
      records.key_of(other.place) != records.key_of(place)
    }
  }

  claim succeeds == (is_treatment and is_free)
  claim if succeeds {
    db.cleanings.differs_only_at(old db.cleanings, (area_id, result))
      and db.cleanings.row((area_id, result)) is some(saved)
      and saved.sign_off == sign_off
      and saved.place == place
  }

  signed =
    db.sign_offs.get((area_id, sign_off)) else fail calls.not_found("There's no such sign-off.")
  if treatments.has_ended(db, (area_id, sign_off)) {
    fail calls.invalid(
      "Not started: the sign-off that you were shown is no longer this area's approved treatment."
    )
  }

  key: CleaningKey = (area_id, db.cleanings.count_under(area_id) + 1)
  if not is_place_free(db, key, place) {
    fail calls.invalid("A cleaning is already running at this place.", field: "place")
  }

  db.cleanings.insert(key, Cleaning {
    sign_off,
    method_id: signed.method_id,
    signed_minutes: signed.minutes,
    place,
    started_by: tx.user_id,
    started_at: tx.now,
  })

  key.1
}

// Nothing that has become of its treatment ever stops a cleaning from being finished.
export mutation finish(
  edit db: State,
  edit tx: Tx,
  area_id: Text,
  number: Int,
  minutes: RealMinutes,
) {
  spec named = (area_id, number)
  claim succeeds == (old db.cleanings.row(named) is some(was) and was.finish is none)
  claim if succeeds { db.cleanings.row(named)?.finish?.minutes == minutes }
  claim db.cleanings.differs_only_at(old db.cleanings, named)

  key: CleaningKey = (area_id, number)
  cleaning = find(db, key)
  if cleaning.finish is some(earlier) {
    real = corrections.real_minutes(db, key, earlier)
    mark = if corrections.count(db, key) > 0 { " (corrected)" } else { "" }
    fail calls.invalid(
      "Not saved: {account.name_of(db, earlier.by)} has already finished this cleaning, at {real} min{mark}."
    )
  }

  db.cleanings.put(key, Cleaning {
    ..cleaning,
    finish: Finish { minutes, by: tx.user_id, at: tx.now },
  })
}
