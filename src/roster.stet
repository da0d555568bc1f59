// The list of a class's students, which directors keep.
import calls
import fields
import time
import server/backend { Staff, Tx, User }
import server/private_rows { Private }
import ../share/outcomes { Outcome }
import ../share/spelling
import ./access
import ./access { Student }
import ./account
import ./facts
import ./namesakes
import ./namesakes { Clash }
import ./records { SavedStudent, StudentDetails }
import ./state { State, StudentKey }

// A student as a table shows them. `tutor` is a name, or "" if they have none.
pub data StudentRow {
  key id: Text,
  name: Text,
  phone: Text,
  email: Text,
  class_name: Text,
  tutor_id: Text,
  tutor: Text,
  outcome: Outcome,
  contact_count: Int,
  last_contact: Moment?,
  next_try: time.Date?,
}

pub StudentRow is fields.Fields

// All that the row says of a student is what's saved under this key, which the user may open.
pub spec fn StudentRow.is_of(self, key: StudentKey, user: User, db: State) -> Bool {
  recorded = facts.recorded_about(db, key)
  latest = if recorded.last() is some((_, stored)) { facts.inside(stored) } else { none }
  db.students.row(key) is some(student)
    and facts.may_open(user, student)
    and facts.details_of(db, key) is some(details)
    and (@id, @tutor_id) == (key.1, student.owner)
    and (@name, @phone, @email) == (details.name, details.phone, details.email)
    and @outcome == facts.latest_outcome(db, key)
    and @contact_count == recorded.size
    and (@last_contact, @next_try) == (latest?.at, latest?.next_try)
}

pub fn StudentRow.new(db: State, student: Student) -> StudentRow {
  claim every user: User {
    if student.is_shown_to(user, db) { result.is_of(student.key(), user, db) }
  }

  history = student.history(db)
  StudentRow {
    id: student.id,
    name: student.details.name,
    phone: student.details.phone,
    email: student.details.email,
    class_name: db.classes.get(student.class_id)?.details.name else panic("a student has a class"),
    tutor_id: student.tutor_id,
    tutor: account.name_of(db, student.tutor_id),
    outcome: records.outcome_of(history),
    contact_count: history.size,
    last_contact: history.last()?.at,
    next_try: history.last()?.next_try,
  }
}

export query of_class(user: User, db: State, class_id: Text) -> List<StudentRow> {
  claim succeeds == (db.classes.has(class_id) and facts.may_see_class(db, user, class_id))
  claim if succeeds {
    result.size == facts.listed_in(db, class_id).count(row => facts.may_open(user, row.1))
      and every row in result { row.is_of((class_id, row.id), user, db) }
  }

  // With only the count to go by, one student could be repeated in place of another.
  claim if succeeds {
    every (key, stored) in facts.listed_in(db, class_id) {
      if facts.may_open(user, stored) { result.any(row => row.id == key.1) }
    }
  }

  _ = access.class(db, user, class_id)
  access.students_in(db, user, class_id).map(student => StudentRow(db, student))
}

// What a director has to confirm before these students can be added.
export query clashes(
  staff: Staff,
  db: State,
  class_id: Text,
  newcomers: List<StudentDetails>,
) -> List<Clash> {
  _ = access.class(db, User.of_staff(staff), class_id)
  namesakes.clashes(details_in(db, staff, class_id), newcomers)
}

// Adds all of them or none. `tutor_id` may be "", to choose a tutor later. `confirmed` has the
// clashes in which the director says that each student is a different person.
export mutation add(
  staff: Staff,
  edit db: State,
  edit tx: Tx,
  class_id: Text,
  tutor_id: Text,
  newcomers: List<StudentDetails>,
  confirmed: List<Clash> = [],
) {
  claim if succeeds and User.of_staff(staff).role >= 5 {
    namesakes.has_every_clash(confirmed, facts.details_in(old db, class_id), newcomers)
  }

  _ = access.class(db, User.of_staff(staff), class_id)
  check_tutor(tx, tutor_id)
  namesakes.check_confirmed(details_in(db, staff, class_id), newcomers, confirmed)
  for details in newcomers {
    invariant every key: StudentKey {
      if facts.details_of(db, key) is some(added) {
        facts.details_of(old db, key) == added or spelling.has_letter_or_digit(added.name)
      }
    }

    if not spelling.has_letter_or_digit(details.name) {
      fail calls.invalid("Nobody was added, because a name has no letter or digit.")
    }

    db.students.insert((class_id, tx.new_id()), Private(tutor_id, SavedStudent { details }))
  }
}

export mutation assign(
  staff: Staff,
  edit db: State,
  edit tx: Tx,
  student_ids: List<Text>,
  tutor_id: Text,
) {
  check_tutor(tx, tutor_id)
  for id in student_ids {
    invariant every key: StudentKey { facts.details_of(db, key) == facts.details_of(old db, key) }

    student = access.student(db, User.of_staff(staff), id) catch _ {
      fail calls.not_found("Nobody was moved, because one of those students has been removed.")
    }

    db.students.put(student.key(), Private(tutor_id, SavedStudent { details: student.details }))
  }
}

export mutation remove(staff: Staff, edit db: State, student_ids: List<Text>) {
  for id in student_ids {
    student = access.student(db, User.of_staff(staff), id)
    if db.is_started(student.class_id) {
      fail calls.forbidden(
        "Follow-up has started, so only a confirmed absence takes someone out of the total."
      )
    }

    db.students.remove(student.key())
  }
}

fn check_tutor(tx: Tx, tutor_id: Str) {
  if not tutor_id.is_empty() and tx.members.get(tutor_id)?.disabled != false {
    fail calls.invalid("That tutor is no longer on the team. Choose another.")
  }
}

fn details_in(db: State, staff: Staff, class_id: Str) -> List<StudentDetails> {
  claim if User.of_staff(staff).role >= 5 { identical(result, facts.details_in(db, class_id)) }

  access.students_in(db, User.of_staff(staff), class_id).map(student => student.details)
}
