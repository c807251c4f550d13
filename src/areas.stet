// The painted areas. Anyone in the lab may add one.
import calls
import server/backend { Tx, User }
import ./records { Area, AreaDetails }
import ./state { State }

pub data ListedArea { key id: Text, details: AreaDetails }

// Gives the areas in order of painting, and then of name.
export query list(_user: User, db: State) -> List<ListedArea> {
  var listed = db.areas.all().map(row => ListedArea { id: row.key(), details: row.value().details })
  listed.sort_by(it => it.details.name_key())
  listed
}

export mutation add(_user: User, edit db: State, edit tx: Tx, details: AreaDetails) -> Text {
  id = tx.new_id()
  check_name_is_free(db, id, details)
  db.areas.insert(id, Area { details, added_by: tx.user_id })
  id
}

fn check_name_is_free(db: State, id: Str, details: AreaDetails) {
  if db.areas.find(it => it.name, details.name_key()) is some((other_id, _)) and other_id != id {
    fail calls.invalid("That painting already has an area with this name.", field: "name")
  }
}
