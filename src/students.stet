// One student's details and history, for their tutor and for directors.
import calls { Edit }
import time
import server/backend { User }
import server/private_rows { Private }
import ../share/outcomes { Outcome }
import ./access
import ./account
import ./contacts { Standing }
import ./records { Address, Contact, Phone, SavedStudent, StudentDetails }
import ./state { State }

pub data HistoryEntry {
  outcome: Outcome,
  note: Text,
  author: Text,
  at: Moment,
  next_try: time.Date?,
}

pub data WaysToReach { phone: Phone, email: Address }

pub data StudentFile {
  standing: Standing,
  ways_to_reach: WaysToReach,
  class_id: Text,
  class_name: Text,
  is_started: Bool,
  tutor: Text,
  history: List<HistoryEntry>,  // newest first
}

export query one(user: User, db: State, id: Text) -> StudentFile {
  student = access.student(db, user, id)
  (class, history) = (access.class(db, user, student.class_id), student.history(db))
  StudentFile {
    standing: Standing(student, history),
    ways_to_reach: WaysToReach(student.details),
    class_id: student.class_id,
    class_name: class.details.name,
    is_started: class.is_started,
    tutor: account.name_of(db, student.tutor_id),
    history: history.reversed().map(contact => HistoryEntry(db, contact)),
  }
}

fn HistoryEntry.new(db: State, contact: Contact) -> HistoryEntry {
  Contact { outcome, note, author_id, at, next_try } = contact
  HistoryEntry { outcome, note, author: account.name_of(db, author_id), at, next_try }
}

fn WaysToReach.new(details: StudentDetails) -> WaysToReach {
  WaysToReach { phone: details.phone, email: details.email }
}

// The name can't be changed, or one student could be swapped for another on a locked list.
export mutation update(
  user: User,
  edit db: State,
  id: Text,
  change: Edit<WaysToReach>,
) -> WaysToReach {
  student = access.student(db, user, id)
  WaysToReach { phone, email } = change.over(WaysToReach(student.details))
  details = StudentDetails { name: student.details.name, phone, email }
  db.students.put(student.key(), Private(student.tutor_id, SavedStudent { details }))
  WaysToReach(details)
}
