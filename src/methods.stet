// The lab's cleaning methods. Anyone in the lab may add one, or correct it.
import calls { Edit, Seen }
import unicode
import server/backend { Tx, User }
import ./account
import ./records { Method, MethodDetails }
import ./state { State }

pub data NamedMethod { key id: Text, details: MethodDetails }
pub data ListedMethod { method: NamedMethod, added_by: Text }

pub fn find(db: State, id: Str) -> Method {
  db.methods.get(id) else fail calls.not_found("That method has been removed.")
}

// Gives the methods in order of name.
export query list(_user: User, db: State) -> List<ListedMethod> {
  db.methods.all_by(it => it.name).map(row => ListedMethod {
    method: NamedMethod { id: row.key(), details: row.value().details },
    added_by: account.name_of(db, row.value().added_by),
  })
}

export mutation add(edit db: State, edit tx: Tx, details: MethodDetails) -> Text {
  id = tx.new_id()
  check_name_is_free(db, id, details)
  db.methods.insert(id, Method { details, added_by: tx.user_id })
  id
}

export mutation update(edit db: State, id: Text, change: Edit<MethodDetails>) -> MethodDetails {
  saved = find(db, id)
  details = change.over(saved.details)
  check_name_is_free(db, id, details)
  db.methods.put(id, Method { ..saved, details })
  details
}

export mutation remove(edit db: State, seen: Seen<NamedMethod>) {
  id = seen.value.id
  saved = db.methods.get(id) else return
  seen.check_unchanged(NamedMethod { id, details: saved.details })
  db.methods.remove(id)
}

// Two methods with one name would split the evidence, and a report on one would miss the other.
fn check_name_is_free(db: State, id: Str, details: MethodDetails) {
  name = unicode.name_key(details.name)
  if db.methods.find(it => it.name, name) is some((other_id, _)) and other_id != id {
    fail calls.invalid("There's already a method with this name.", field: "name")
  }
}
