// What the saved rows say, put as plainly as it can be. Claims compare the code with these, so none
// of them may call that code. They're never built.
import time
import server/backend { User }
import server/private_rows { Private }
import ../share/outcomes { Outcome }
import ../share/rates { Tally }
import ../share/spelling
import ./giveaways { Mark }
import ./records { Class, Contact, SavedStudent, StudentDetails, YearKey }
import ./state { ContactKey, State, StudentKey, YearRangeKey }
import ./subtraction { Pool }

pub spec fn inside<T: Copy + Owned>(stored: Private<T>) -> T? {
  stored.read(private_rows.read_as(stored.owner))
}

pub spec fn details_of(db: State, student: StudentKey) -> StudentDetails? {
  inside(try db.students.row(student))?.details
}

pub spec fn may_open(user: User, student: Private<SavedStudent>) -> Bool {
  user.role >= 5 or student.owner == user.id
}

pub spec fn may_see_class(db: State, user: User, class_id: Str) -> Bool {
  user.role >= 5 or listed_in(db, class_id).count(row => row.1.owner == user.id) > 0
}

pub spec fn listed_in(db: State, class_id: Str) -> [(StudentKey, Private<SavedStudent>)] {
  db.students.entries().filter(((key, _)) => key.0 == class_id)
}

pub spec fn details_in(db: State, class_id: Str) -> [StudentDetails] {
  listed_in(db, class_id).filter_map(((_, stored)) => inside(stored)?.details)
}

// A table's entries are in order of key, so these are in order of number.
pub spec fn recorded_about(db: State, student: StudentKey) -> [(ContactKey, Private<Contact>)] {
  db.contacts.entries().filter(((key, _)) => key.0 == student.0 and key.1 == student.1)
}

pub spec fn is_history_of(history: [Contact], db: State, student: StudentKey) -> Bool {
  opaque

  recorded = recorded_about(db, student)
  history.size == recorded.size and every i, contact in history { inside(recorded[i].1) == contact }
}

pub spec fn latest_outcome(db: State, student: StudentKey) -> Outcome {
  opaque

  (_, stored) = recorded_about(db, student).last() else return :no_answer
  inside(stored)?.outcome else :no_answer
}

// One for each student who is listed in the class.
pub spec fn marks_in(db: State, class_id: Str) -> [Mark] {
  listed_in(db, class_id).map(((key, stored)) => (stored.owner, latest_outcome(db, key)))
}

// The tally counts just the students whose tutors are `chosen`.
pub spec fn is_count_of(tally: Tally, marks: [Mark], chosen: fn(Text) -> Bool) -> Bool {
  tally.passed == marks.count(it => chosen(it.0) and it.1 is :passed)
    and tally.failed == marks.count(it => chosen(it.0) and it.1 is :failed)
    and tally.absent == marks.count(it => chosen(it.0) and it.1 is :absent)
    and tally.refused == marks.count(it => chosen(it.0) and it.1 is :refused)
    and tally.waiting == marks.count(it => chosen(it.0) and it.1 is :said_absent | :no_answer)
}

// A director gets the whole class's count, and a tutor that of their own students.
pub spec fn are_totals_for(user: User, marks: [Mark], tally: Tally, is_whole_class: Bool) -> Bool {
  if user.role >= 5 {
    is_whole_class and is_count_of(tally, marks, _ => true)
  } else {
    is_whole_class == marks.all(it => it.0 == user.id)
      and is_count_of(tally, marks, id => id == user.id)
  }
}

// Under 5 are known to have passed or failed, or none is known to have passed.
pub spec fn is_too_revealing(marks: [Mark]) -> Bool {
  passes = marks.count(it => it.1 is :passed)
  passes + marks.count(it => it.1 is :failed) < 5 or passes == 0
}

// Whichever tutor subtracts their own students, the rest have a known pass or no known failure.
// Directors see every result anyway.
pub spec fn is_safe_from_tutors(marks: [Mark], director_ids: [Text]) -> Bool {
  every (id, _) in marks { id == "" or director_ids.has(id) or is_safe_from(marks, id) }
}

pub spec fn is_safe_from(marks: [Mark], tutor_id: Str) -> Bool {
  marks.count(it => it.0 != tutor_id and it.1 is :failed) == 0
    or marks.count(it => it.0 != tutor_id and it.1 is :passed) > 0
}

// The class has a publication with this number, and none with a higher one.
pub spec fn is_newest(db: State, class_id: Str, number: Int) -> Bool {
  db.publications.row((class_id, number)) is not none and every later: Int {
    later <= number or db.publications.row((class_id, later)) is none
  }
}

// ## Years

// This shares `match_key` with the code, so which spellings are one exam is only tested.
pub spec fn classes_in(db: State, year: YearKey, today: time.Date) -> [(Text, Class)] {
  db.classes.entries().filter(((id, class)) => {
    class.details.exam_date.year == year.0
      and spelling.match_key(class.details.exam) == year.1
      and class.details.exam_date <= today
      and db.students.count_under(id) > 0
  })
}

// One for each student in each of the classes.
pub spec fn marks_across(db: State, classes: [(Text, Class)]) -> [Mark] {
  classes.flat_map(it => marks_in(db, it.0))
}

pub spec fn was_published(db: State, class_id: Str) -> Bool {
  db.publications.count_under(class_id) > 0
}

pub spec fn rest_of(db: State, classes: [(Text, Class)]) -> [Mark] {
  marks_across(db, classes.filter(it => not was_published(db, it.0)))
}

pub spec fn is_exposed(marks: [Mark], director_ids: [Text]) -> Bool {
  (marks.count(it => it.1 is :failed) > 0 and marks.count(it => it.1 is :passed) == 0)
    or not is_safe_from_tutors(marks, director_ids)
}

// What was counted by the latest range of the class's year, or of a year that was merged into it,
// if that counted the class.
pub spec fn saved_pool_with_class(db: State, class_id: Str) -> Pool? {
  details = (try db.classes.row(class_id)).details
  year: YearKey = (details.exam_date.year, spelling.match_key(details.exam))
  merged = db.merged_pools.row(year) else []
  saved = if db.year_pools.row(year) is some(last) { merged + [last] } else { merged }
  saved
    .filter_map(stored => inside(stored))
    .first_where(pool => pool.classes.any(it => it.id == class_id))
}

// A range of this class would be its first, and would expose the rest of its year's latest.
pub spec fn would_expose_rest(db: State, class_id: Str) -> Bool {
  pool = saved_pool_with_class(db, class_id) else return false
  not was_published(db, class_id)
    and is_exposed(rest_without(db, pool, class_id), pool.director_ids)
}

pub spec fn rest_without(db: State, pool: Pool, class_id: Str) -> [Mark] {
  pool.classes
    .filter(it => it.id != class_id and not was_published(db, it.id))
    .flat_map(it => it.marks)
}

// The year has a range with this key, and none with a higher number.
pub spec fn is_latest(db: State, key: YearRangeKey) -> Bool {
  db.year_publications.row(key) is not none and every later: Int {
    later <= key.2 or db.year_publications.row((key.0, key.1, later)) is none
  }
}
