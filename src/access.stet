// Who may see what. Queries and mutations get their rows from these functions, and don't test the
// user themselves. An export that's only for directors takes `Staff`.
import calls
import server/backend { User }
import server/private_rows { Private }
import ./records { Class, Student }
import ./roles
import ./state { State }

// ## Students

// A student whom the user may see. `tutor_id` is "" if they have no tutor.
pub data OpenStudent { id: Text, tutor_id: Text, student: Student }

pub fn read_student(user: User, stored: Private<Student>) -> read Student? {
  from stored

  // A director can read every student, and a tutor only their own.
  claim (result is not none) == (user.role >= 5 or stored.owner == user.id)

  reader_id = if roles.is_director(user.role) { stored.owner } else { user.id }
  stored.read(private_rows.read_as(reader_id))
}

fn find_student(db: State, user: User, id: Str) -> OpenStudent? {
  stored = try db.students.get(id)
  OpenStudent { id, tutor_id: stored.owner, student: try read_student(user, stored) }
}

pub fn student(db: State, user: User, id: Str) -> OpenStudent {
  find_student(db, user, id) else fail calls.not_found("That student isn't on your list.")
}

// Those of a class's students whom the user may see.
pub fn students_in(db: State, user: User, class_id: Str) -> List<OpenStudent> {
  ids = db.students.all_with_key(it => it.class, class_id).keys()
  ids.filter_map(id => find_student(db, user, id))
}

// ## Classes

// A tutor sees the classes that they have a student in.
fn may_see_class(db: State, user: User, id: Str) -> Bool {
  roles.is_director(user.role) or not students_in(db, user, id).is_empty()
}

// The classes that the user may see, with their ids.
pub fn classes(db: State, user: User) -> List<(Text, Class)> {
  db.classes.all().to_list().filter(((id, _)) => may_see_class(db, user, id))
}

pub fn class(db: State, user: User, id: Str) -> Class {
  if db.classes.get(id) is some(found) and may_see_class(db, user, id) { return found }
  fail calls.not_found("That class doesn't exist, or you have no students in it.")
}
