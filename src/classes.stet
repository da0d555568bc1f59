// The school's classes, which directors set up.
import server/backend { Staff, Tx, User }
import ./access
import ./records { Class, ClassDetails }
import ./state { State }

pub data ClassSummary { key id: Text, details: ClassDetails }

// The latest exam comes first.
export query list(user: User, db: State) -> List<ClassSummary> {
  access.classes(db, user)
    .map(((id, class)) => ClassSummary { id, details: class.details })
    .sorted_by(class => -class.details.exam_date.day_number())
}

export mutation add(_: Staff, edit db: State, edit tx: Tx, details: ClassDetails) -> Text {
  id = tx.new_id()
  db.classes.insert(id, Class { details })
  id
}
