// What the saved rows say, put as plainly as it can be. Claims compare the code with these, so none
// of them may call that code. They're never built.
import server/private_rows { Private }
import ../share/outcomes { Outcome }
import ../share/rates { Tally }
import ./records { Contact, SavedStudent, StudentDetails }
import ./state { ContactKey, State, StudentKey }

pub spec fn inside<T: Copy + Owned>(stored: Private<T>) -> T? {
  stored.read(private_rows.read_as(stored.owner))
}

pub spec fn details_of(db: State, student: StudentKey) -> StudentDetails? {
  inside(try db.students.row(student))?.details
}

pub spec fn listed_in(db: State, class_id: Str) -> [(StudentKey, Private<SavedStudent>)] {
  db.students.entries().filter(((key, _)) => key.0 == class_id)
}

// A table's entries are in order of key, so these are in order of number.
pub spec fn recorded_about(db: State, student: StudentKey) -> [(ContactKey, Private<Contact>)] {
  db.contacts.entries().filter(((key, _)) => key.0 == student.0 and key.1 == student.1)
}

pub spec fn latest_outcome(db: State, student: StudentKey) -> Outcome {
  (_, stored) = recorded_about(db, student).last() else return :no_answer
  inside(stored)?.outcome else :no_answer
}

// One outcome for each student who is listed in the class.
pub spec fn class_outcomes(db: State, class_id: Str) -> [Outcome] {
  listed_in(db, class_id).map(((key, _)) => latest_outcome(db, key))
}

pub spec fn is_count_of(tally: Tally, outcomes: [Outcome]) -> Bool {
  tally.passed == outcomes.count(it => it is :passed)
    and tally.failed == outcomes.count(it => it is :failed)
    and tally.absent == outcomes.count(it => it is :absent)
    and tally.refused == outcomes.count(it => it is :refused)
    and tally.waiting == outcomes.count(it => it is :said_absent | :no_answer)
}
