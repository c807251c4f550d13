// Signing in, and a user's own account.
import calls { Edit }
import server/backend { Password, Session, Tx, User }
import ./access
import ./records
import ./roles { Role }
import ./state { database, State }

pub type UserName = records.Name

pub fn name_of(db: State, user_id: Str) -> Text { db.names.get(user_id) else "" }

pub data Me { name: UserName, role: Role, may_inspect: Bool, is_head: Bool }

export query me(user: User, db: State) -> Me {
  caller = access.reader(user)
  Me {
    name: db.names.get(user.id) else panic("each account is saved with a name"),
    role: roles.with_rank(user.role),
    may_inspect: caller.may_inspect(),
    is_head: caller.is_head(),
  }
}

export mutation rename(edit db: State, edit tx: Tx, name: Edit<UserName>) -> UserName {
  new_name = name.over(db.names.get(tx.user_id) else panic("each account is saved with a name"))
  check_name_is_free(db, tx.user_id, new_name)
  db.names.put(tx.user_id, new_name)
  new_name
}

// Ratings, reports and sign-offs show only a name, so two people mustn't share one.
pub fn is_name_free(db: State, user_id: Str, name: Str) -> Bool {
  claim result == every id: Text {
    if id != user_id and db.names.row(id) is some(taken) {
      records.key_of(taken) != records.key_of(name)
    }
  }

  db.names.all()
    .to_list()
    .all(((id, taken)) => id == user_id or records.key_of(taken) != records.key_of(name))
}

pub fn check_name_is_free(db: State, user_id: Str, name: Str) {
  if not is_name_free(db, user_id, name) {
    fail calls.invalid("Someone in the lab already has that name. Add an initial.", field: "name")
  }
}

// Nobody joins uninvited. The page doesn't call this, and anyone who does is told why not.
export mutation join(
  edit _session: Session,
  name: UserName,
  email: Text,
  password: Password,
  code: Text?,
) by anyone {
  safe to repeat

  // These are the names that a caller sends, so they can't start with an underscore.
  _ = (name, email, password, code)
  fail calls.forbidden("You need an invitation to join.")
}

export mutation sign_in(edit session: Session, email: Text, password: Password) by anyone {
  safe to repeat

  backend.sign_in(edit session, email, password, database)
}

export mutation change_password(
  edit session: Session,
  user: User,
  old_password: Password,
  new_password: Password,
) {
  backend.change_password(edit session, user, old_password, new_password, database, (_, _) => {})
}
