// The cleanings that are still on the wall.
import server/backend { Now, User }
import ./cleanings { ShownCleaning }
import ./records { Cleaning, CleaningKey }
import ./state { State }
import ./treatments { Standing }

// `standing` is what has become of the sign-off that it was started under.
pub data Running {
  cleaning: ShownCleaning,
  painting: Text,
  area: Text,
  due_at: Moment,
  sign_off: Int,
  standing: Standing,
}

// It's only sent as approved while its own sign-off is the area's approved treatment.
spec fn is_true_to(db: State, key: CleaningKey, it: Running) -> Bool {
  cleanings.is_true_to(db, key, it.cleaning)
    and db.cleanings.row(key) is some(saved)
    and saved.finish is none
    and it.sign_off == saved.sign_off
    and it.due_at == saved.started_at + 1m * saved.signed_minutes
    and (it.standing is :approved) == treatments.is_approved_sign_off(db, (key.0, saved.sign_off))
}

// Gives one area's, or the whole lab's.
export query list(_user: User, db: State, area_id: Text?) -> List<Running> {
  claim succeeds and every it in result {
    is_true_to(db, (it.cleaning.area_id, it.cleaning.number), it)
  }

  // Nothing that's still on the wall is left out.
  claim succeeds and every key: CleaningKey {
    if db.cleanings.row(key) is some(saved)
        and saved.finish is none
        and (area_id is none or area_id == key.0) {
      any it in result { it.cleaning.area_id == key.0 and it.cleaning.number == key.1 }
    }
  }

  unfinished(db, area_id).map(((key, cleaning)) => shown(db, key, cleaning))
}

fn unfinished(db: State, area_id: Text?) -> List<(CleaningKey, Cleaning)> {
  claim every (key, saved) in result { db.cleanings.row(key) == saved and saved.finish is none }
  claim every key: CleaningKey {
    if db.cleanings.row(key) is some(saved)
        and saved.finish is none
        and (area_id is none or area_id == key.0) {
      result.has((key, saved))
    }
  }

  rows = if area_id is some(id) {
    db.cleanings.all().under(id).to_list()
  } else {
    db.cleanings.all().to_list()
  }

  rows.filter(((_, cleaning)) => cleaning.finish is none)
}

fn shown(db: State, key: CleaningKey, cleaning: Cleaning) -> Running {
  claim if db.cleanings.row(key) == cleaning and cleaning.finish is none {
    is_true_to(db, key, result)
  }

  area = db.areas.get(key.0) else panic("an area that has been tested is never removed")
  Running {
    cleaning: cleanings.shown(db, key, cleaning),
    painting: area.details.painting,
    area: area.details.name,
    due_at: cleaning.started_at + 1m * cleaning.signed_minutes,
    sign_off: cleaning.sign_off,
    standing: treatments.standing_of(db, (key.0, cleaning.sign_off)),
  }
}

// A page counts on from this, since its own clock may be wrong.
export query server_time(_user: User, now: Now) -> Moment { now }
