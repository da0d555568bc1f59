// Who may see what. Queries and mutations get their rows from these functions, and don't test the
// user themselves. An export that's only for directors takes `Staff`.
import calls
import server/backend { User }
import ./records { Class }
import ./roles
import ./state { State }

// The classes that the user may see, with their ids.
pub fn classes(db: State, user: User) -> List<(Text, Class)> {
  if roles.is_director(user.role) { db.classes.all().to_list() } else { [] }
}

pub fn class(db: State, user: User, id: Str) -> Class {
  if not roles.is_director(user.role) { fail calls.not_found(no_such_class) }
  class_to_manage(db, id)
}

// For the exports that take `Staff`.
pub fn class_to_manage(db: State, id: Str) -> Class {
  db.classes.get(id) else fail calls.not_found(no_such_class)
}

const no_such_class = "That class doesn't exist, or you have no students in it."
