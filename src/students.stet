// One student's details and history, for their tutor and for directors.
import calls { Edit }
import time
import server/backend { User }
import server/private_rows { Private }
import ../share/outcomes { Outcome }
import ./access
import ./account
import ./contacts { Standing }
import ./facts
import ./records { Address, Contact, Phone, SavedStudent, StudentDetails }
import ./state { State, StudentKey }

pub data HistoryEntry {
  outcome: Outcome,
  note: Text,
  author_id: Text,
  author: Text,
  at: Moment,
  next_try: time.Date?,
}

pub data WaysToReach { phone: Phone, email: Address }

pub data StudentFile {
  standing: Standing,
  ways_to_reach: WaysToReach,
  class_id: Text,
  class_name: Text,
  is_started: Bool,
  tutor: Text,
  history: List<HistoryEntry>,  // newest first
}

// All that the file says of a student is what's saved under this key, which the user may open.
spec fn StudentFile.is_of(self, key: StudentKey, user: User, db: State) -> Bool {
  recorded = facts.recorded_about(db, key)
  db.students.row(key) is some(student)
    and facts.may_open(user, student)
    and facts.details_of(db, key) is some(details)
    and (@standing.student_id, @standing.name) == (key.1, details.name)
    and (@ways_to_reach.phone, @ways_to_reach.email) == (details.phone, details.email)
    and @standing.outcome == facts.latest_outcome(db, key)
    and @standing.contact_count == recorded.size
    and @history.size == recorded.size
    and every i, entry in @history {
      facts.inside(recorded[recorded.size - 1 - i].1) is some(saved)
        and (entry.outcome, entry.note, entry.at, entry.next_try)
          == (saved.outcome, saved.note, saved.at, saved.next_try)
        and entry.author_id == saved.author_id
    }
}

export query one(user: User, db: State, id: Text) -> StudentFile {
  claim if succeeds { result.is_of((result.class_id, id), user, db) }

  student = access.student(db, user, id)
  (class, history) = (access.class(db, user, student.class_id), student.history(db))
  StudentFile {
    standing: Standing(student, history),
    ways_to_reach: WaysToReach(student.details),
    class_id: student.class_id,
    class_name: class.details.name,
    is_started: class.is_started,
    tutor: account.name_of(db, student.tutor_id),
    history: history.reversed().map(contact => HistoryEntry(db, contact)),
  }
}

fn HistoryEntry.new(db: State, contact: Contact) -> HistoryEntry {
  Contact { outcome, note, author_id, at, next_try } = contact
  HistoryEntry { outcome, note, author_id, author: account.name_of(db, author_id), at, next_try }
}

fn WaysToReach.new(details: StudentDetails) -> WaysToReach {
  WaysToReach { phone: details.phone, email: details.email }
}

// The name can't be changed, or one student could be swapped for another on a locked list.
export mutation update(
  user: User,
  edit db: State,
  id: Text,
  change: Edit<WaysToReach>,
) -> WaysToReach {
  student = access.student(db, user, id)
  WaysToReach { phone, email } = change.over(WaysToReach(student.details))
  details = StudentDetails { name: student.details.name, phone, email }
  db.students.put(student.key(), Private(student.tutor_id, SavedStudent { details }))
  WaysToReach(details)
}
