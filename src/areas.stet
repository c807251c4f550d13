// The painted areas. Anyone in the lab may add one, or correct it.
import calls { Edit, Seen }
import server/backend { Tx, User }
import ./records { Area, AreaDetails }
import ./state { State }

pub data NamedArea { key id: Text, details: AreaDetails }

pub fn find(db: State, id: Str) -> NamedArea {
  area = db.areas.get(id) else fail removed()
  NamedArea { id, details: area.details }
}

export query one(_user: User, db: State, id: Text) -> NamedArea { find(db, id) }

// Gives the areas in order of painting, and then of name.
pub fn in_order(db: State) -> List<NamedArea> {
  claim every area in result { db.areas.row(area.id)?.details == area.details }

  var listed = db.areas.all().to_list().map(((id, area)) => NamedArea { id, details: area.details })
  listed.sort_by(it => it.details.name_key())
  listed
}

export mutation add(edit db: State, edit tx: Tx, details: AreaDetails) -> Text {
  id = tx.new_id()
  check_name_is_free(db, details)
  db.areas.insert(id, Area { details, added_by: tx.user_id })
  id
}

// What's known about an area grows, so its pigment and its notes can always be changed.
export mutation update(edit db: State, id: Text, change: Edit<AreaDetails>) -> AreaDetails {
  saved = db.areas.get(id) else fail removed()
  details = change.over(saved.details)
  is_renamed = details.painting != saved.details.painting or details.name != saved.details.name
  if is_renamed and db.patches.count_under(id) > 0 {
    fail calls.invalid("This area has patches, so it has to keep its name and its painting.")
  }

  if details.name_key() != saved.details.name_key() { check_name_is_free(db, details) }
  db.areas.put(id, Area { ..saved, details })
  details
}

export mutation remove(edit db: State, seen: Seen<NamedArea>) {
  id = seen.value.id
  saved = db.areas.get(id) else return
  if db.patches.count_under(id) > 0 {
    fail calls.invalid("This area has patches, so it has to stay on record.")
  }

  seen.check_unchanged(NamedArea { id, details: saved.details })
  db.areas.remove(id)
}

fn removed() -> calls.CallError { calls.not_found("That area has been removed.") }

fn check_name_is_free(db: State, details: AreaDetails) {
  if db.areas.count_by(it => it.name, details.name_key()) > 0 {
    fail calls.invalid("That painting already has an area with this name.", field: "name")
  }
}
