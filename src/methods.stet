// The lab's cleaning methods. Anyone in the lab may add one, or correct it until it has been tried.
import calls { Edit, Seen }
import server/backend { Tx, User }
import ./account
import ./records { Method, MethodDetails }
import ./state { State }

pub data NamedMethod { key id: Text, details: MethodDetails }
pub data ListedMethod { method: NamedMethod, added_by: Text, patch_count: Int }

pub fn find(db: State, id: Str) -> Method {
  db.methods.get(id) else fail calls.not_found("That method has been removed.")
}

// For a method that a patch refers to.
pub fn tried(db: State, id: Str) -> MethodDetails {
  db.methods.get(id)?.details else panic("a method that has been tried is never removed")
}

// Gives the methods in order of name.
export query list(_user: User, db: State) -> List<ListedMethod> {
  db.methods.all_by(it => it.name).map(row => ListedMethod {
    method: NamedMethod { id: row.key(), details: row.value().details },
    added_by: account.name_of(db, row.value().added_by),
    patch_count: db.patches.count_by(it => it.method, row.key()),
  })
}

export mutation add(edit db: State, edit tx: Tx, details: MethodDetails) -> Text {
  id = tx.new_id()
  check_name_is_free(db, details)
  db.methods.insert(id, Method { details, added_by: tx.user_id })
  id
}

export mutation update(edit db: State, id: Text, change: Edit<MethodDetails>) -> MethodDetails {
  saved = find(db, id)
  check_is_untried(db, id)
  details = change.over(saved.details)
  if details.name_key() != saved.details.name_key() { check_name_is_free(db, details) }
  db.methods.put(id, Method { ..saved, details })
  details
}

export mutation remove(edit db: State, seen: Seen<NamedMethod>) {
  id = seen.value.id
  saved = db.methods.get(id) else return
  check_is_untried(db, id)
  seen.check_unchanged(NamedMethod { id, details: saved.details })
  db.methods.remove(id)
}

// The ratings and reports are about the method as it was when it was tried.
fn check_is_untried(db: State, id: Str) {
  if db.patches.count_by(it => it.method, id) > 0 {
    fail calls.invalid(
      "This method has been tried, so it has to stay as it is. Add a new one instead."
    )
  }
}

fn check_name_is_free(db: State, details: MethodDetails) {
  if db.methods.count_by(it => it.name, details.name_key()) > 0 {
    fail calls.invalid("There's already a method with this name.", field: "name")
  }
}
