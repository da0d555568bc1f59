// Signing in, and a user's own account. Nobody joins by themselves, so see people.stet for that.
import calls { Edit }
import server/backend { Password, Session, User }
import ./records { Name }
import ./roles
import ./state { database, State }

pub data Me { name: Name, is_director: Bool }

pub fn name_of(db: State, user_id: Str) -> Text { db.names.get(user_id) else "" }

fn own_name(db: State, user: User) -> Name {
  db.names.get(user.id) else panic("every account is given a name")
}

export query me(user: User, db: State) -> Me {
  Me { name: own_name(db, user), is_director: roles.is_director(user.role) }
}

export mutation rename(user: User, edit db: State, change: Edit<Name>) -> Name {
  name = change.over(own_name(db, user))
  db.names.put(user.id, name)
  name
}

export mutation sign_in(edit session: Session, email: Text, password: Password) by anyone {
  safe to repeat

  backend.sign_in(edit session, email, password, database)
}

export mutation change_password(
  edit session: Session,
  user: User,
  old_password: Password,
  new_password: Password,
) {
  backend.change_password(edit session, user, old_password, new_password, database, (_, _) => {})
}
