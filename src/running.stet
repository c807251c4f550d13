// The cleanings that are still on the wall.
import server/backend { Now, User }
import ./cleanings { ShownCleaning }
import ./records { Cleaning, CleaningKey }
import ./state { State }
import ./treatments { Standing }

// `standing` is what has become of the sign-off that it was started under.
pub data Running {
  cleaning: ShownCleaning,
  painting: Text,
  area: Text,
  due_at: Moment,
  sign_off: Int,
  standing: Standing,
}

// Gives one area's, or the whole lab's.
export query list(_user: User, db: State, area_id: Text?) -> List<Running> {
  rows = if area_id is some(id) {
    db.cleanings.all().under(id).to_list()
  } else {
    db.cleanings.all().to_list()
  }

  rows
    .filter(((_, cleaning)) => cleaning.finish is none)
    .map(((key, cleaning)) => shown(db, key, cleaning))
}

fn shown(db: State, key: CleaningKey, cleaning: Cleaning) -> Running {
  area = db.areas.get(key.0) else panic("an area that has been tested is never removed")
  Running {
    cleaning: cleanings.shown(db, key, cleaning),
    painting: area.details.painting,
    area: area.details.name,
    due_at: cleaning.started_at + 1m * cleaning.signed_minutes,
    sign_off: cleaning.sign_off,
    standing: treatments.standing_of(db, (key.0, cleaning.sign_off)),
  }
}

// A page counts on from this, since its own clock may be wrong.
export query server_time(_user: User, now: Now) -> Moment { now }
