// The school's classes, which directors set up.
import calls { Edit, Seen }
import server/backend { Staff, Tx, User }
import ./access
import ./records { Class, ClassDetails }
import ./state { State }

pub data ClassSummary { key id: Text, details: ClassDetails }

// The latest exam comes first.
export query list(user: User, db: State) -> List<ClassSummary> {
  access.classes(db, user)
    .map(((id, class)) => ClassSummary { id, details: class.details })
    .sorted_by(class => -class.details.exam_date.day_number())
}

export query one(user: User, db: State, id: Text) -> ClassSummary {
  ClassSummary { id, details: access.class(db, user, id).details }
}

export mutation add(_: Staff, edit db: State, edit tx: Tx, details: ClassDetails) -> Text {
  id = tx.new_id()
  db.classes.insert(id, Class { details })
  id
}

export mutation update(
  staff: Staff,
  edit db: State,
  id: Text,
  change: Edit<ClassDetails>,
) -> ClassDetails {
  var class = access.class(db, User.of_staff(staff), id)
  class.details = change.over(class.details)
  db.classes.put(id, class)
  class.details
}

export mutation delete(staff: Staff, edit db: State, seen: Seen<ClassSummary>) {
  id = seen.value.id
  seen.check_unchanged(ClassSummary {
    id,
    details: access.class(db, User.of_staff(staff), id).details,
  })

  for student_id in db.students.all_with_key(it => it.class, id).keys() {
    db.students.remove(student_id)
  }

  db.classes.remove(id)
}
