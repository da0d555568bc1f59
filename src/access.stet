// Who may see what. Queries and mutations get their rows from these functions, and don't test the
// user themselves. An export that's only for directors takes `Staff`.
import server/backend { User }
import ./records { Class }
import ./roles
import ./state { State }

// The classes that the user may see, with their ids.
pub fn classes(db: State, user: User) -> List<(Text, Class)> {
  if roles.is_director(user.role) { db.classes.all().to_list() } else { [] }
}
