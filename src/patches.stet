// Test patches, each of which is one method tried on one area for a number of minutes.
import calls { Seen }
import fields
import time
import tzdata
import server/backend { Tx, User }
import ../share/italy
import ./access
import ./account
import ./areas
import ./evidence
import ./methods
import ./records { MethodDetails, Minutes, Note, Patch, PatchKey, Reason, Retraction }
import ./retractions { ShownRetraction }
import ./state { State }

pub data NewPatch { method_id: Text, minutes: Minutes, applied_on: time.Date, note: Note }

pub data ShownPatch {
  area_id: Text,
  key number: Int,
  method_id: Text,
  method: Text,
  minutes: Int,
  applied_on: time.Date,
  note: Text,
  recorded_by: Text,
  ratings: Int,
  clean_ratings: Int,
  standing_reports: Int,
  struck_out: ShownRetraction?,
}

pub ShownPatch is fields.Fields

pub fn shown(db: State, key: PatchKey, patch: Patch) -> ShownPatch {
  given = db.ratings.all().under(key).values()
  standing = evidence.standing_reports(db, key.0, patch.method_id)
  ShownPatch {
    area_id: key.0,
    number: key.1,
    method_id: patch.method_id,
    method: methods.tried(db, patch.method_id).name,
    minutes: patch.minutes,
    applied_on: patch.applied_on,
    note: patch.note,
    recorded_by: account.name_of(db, patch.recorded_by),
    ratings: given.size,
    clean_ratings: given.count(rating => rating.cleanliness.is_clean_enough),
    standing_reports: standing.count(report => report.subject == :patch(key.1)),
    struck_out: retractions.shown(db, patch.struck_out),
  }
}

pub fn find(db: State, key: PatchKey) -> Patch {
  db.patches.get(key) else fail calls.not_found("There's no such patch.")
}

export query one(_user: User, db: State, area_id: Text, number: Int) -> ShownPatch {
  shown(db, (area_id, number), find(db, (area_id, number)))
}

export query may_strike_out(user: User, db: State, area_id: Text, number: Int) -> Bool {
  key: PatchKey = (area_id, number)
  patch = find(db, key)
  patch.struck_out is none and access.reader(user).may_strike_out(patch, is_rated(db, key))
}

fn is_rated(db: State, key: PatchKey) -> Bool { db.ratings.count_under(key) > 0 }

export query in_area(_user: User, db: State, area_id: Text) -> List<ShownPatch> {
  db.patches.all().under(area_id).map(row => shown(db, row.key(), row.value()))
}

// `seen` is the method's name and recipe, as its recorder was shown them. Returns the patch's
// number.
export mutation record(
  edit db: State,
  edit tx: Tx,
  area_id: Text,
  seen: Seen<MethodDetails>,
  patch: NewPatch,
) -> Int {
  // The only patch that's saved is under that name and recipe. `State.rules` then keeps them.
  claim if succeeds {
    db.patches.differs_only_at(old db.patches, (area_id, result))
      and db.patches.row((area_id, result)) is some(saved)
      and db.methods.row(saved.method_id) is some(method)
      and method.details.name == seen.value.name
      and method.details.recipe == seen.value.recipe
  }

  _ = areas.find(db, area_id)
  seen.check_unchanged(
    methods.find(db, patch.method_id).details,
    "Not saved: this method has been changed since you chose it. Read what it now says, and save again or choose another.",
  )

  if patch.applied_on.year < 1900 {
    fail calls.invalid("Enter a day in 1900 or later.", field: "applied_on")
  }

  if patch.applied_on > day_in_the_lab(tx.now) {
    fail calls.invalid("That day hasn't come yet.", field: "applied_on")
  }

  NewPatch { method_id, minutes, applied_on, note } = patch
  number = db.patches.count_under(area_id) + 1
  db.patches.insert((area_id, number), Patch {
    method_id,
    minutes,
    applied_on,
    note,
    recorded_by: tx.user_id,
  })

  number
}

// For a patch that was recorded wrongly, or spoiled.
export mutation strike_out(
  edit db: State,
  edit tx: Tx,
  area_id: Text,
  number: Int,
  reason: Reason,
) {
  key: PatchKey = (area_id, number)
  patch = find(db, key)
  if not access.writer(tx).may_strike_out(patch, is_rated(db, key)) {
    fail calls.forbidden(
      "Only a head conservator can strike out a patch that has been rated, or that someone else recorded."
    )
  }

  if patch.struck_out is not none {
    fail calls.invalid("That patch has already been struck out.")
  }

  db.patches.put(key, Patch {
    ..patch,
    struck_out: Retraction { by: tx.user_id, at: tx.now, reason },
  })
}

fn day_in_the_lab(now: Moment) -> time.Date {
  tzdata.load(italy.time_zone)?.to_local(now).date else panic("the lab's time zone exists")
}
