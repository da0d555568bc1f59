// The school's classes, which directors set up.
import calls { Edit, Seen }
import server/backend { Now, ServerZone, Staff, Tx, User }
import ../share/rates { Range, Tally }
import ../share/spelling
import ./access
import ./facts
import ./records { Class, ClassDetails }
import ./state { State }

// If `is_whole_class` is false, the tally is only of the user's own students.
pub data ClassSummary {
  key id: Text,
  details: ClassDetails,
  is_started: Bool,
  tally: Tally,
  is_whole_class: Bool,
  published: Range?,

  // Of those whom the user may see. A newer id sorts later, so whatever changes the list changes
  // this or the tally, and stops a director who is about to lock or delete it.
  newest_student_id: Text?,
}

// The user may see this class, and has the totals that are meant for them.
spec fn ClassSummary.is_for(self, user: User, db: State) -> Bool {
  facts.may_see_class(db, user, @id)
    and db.classes.row(@id) is some(class)
    and (@details, @is_started) == (class.details, class.is_started)
    and facts.are_totals_for(user, facts.marks_in(db, @id), @tally, @is_whole_class)
    and @published == db.on_show(@id)?.figures.range
    and if @newest_student_id is some(student_id) {
      db.students.row((@id, student_id)) is some(student) and facts.may_open(user, student)
    }
}

fn ClassSummary.new(db: State, user: User, id: Str, class: Class) -> ClassSummary {
  access.Totals { tally, is_whole_class } = access.totals(db, user, id)
  published = db.on_show(id)?.figures.range
  ClassSummary {
    id,
    details: class.details,
    is_started: class.is_started,
    tally,
    is_whole_class,
    published,
    newest_student_id: access.students_in(db, user, id).last()?.id,
  }
}

// The latest exam comes first.
export query list(user: User, db: State) -> List<ClassSummary> {
  claim if succeeds {
    every summary in result { summary.is_for(user, db) }
  }

  claim if succeeds {
    every (id, _) in db.classes.entries() {
      if facts.may_see_class(db, user, id) { result.any(summary => summary.id == id) }
    }
  }

  access.classes(db, user)
    .map(((id, class)) => ClassSummary(db, user, id, class))
    .sorted_by(class => -class.details.exam_date.day_number())
}

export query one(user: User, db: State, id: Text) -> ClassSummary {
  claim succeeds == (db.classes.has(id) and facts.may_see_class(db, user, id))
  claim if succeeds { result.id == id and result.is_for(user, db) }

  ClassSummary(db, user, id, access.class(db, user, id))
}

export mutation add(_: Staff, edit db: State, edit tx: Tx, details: ClassDetails) -> Text {
  check_names(details, none)
  id = tx.new_id()
  db.classes.insert(id, Class { details })
  id
}

export mutation update(
  staff: Staff,
  edit db: State,
  now: Now,
  zone: ServerZone,
  id: Text,
  change: Edit<ClassDetails>,
) -> ClassDetails {
  var class = access.class(db, User.of_staff(staff), id)
  (saved, year) = (copy class.details, records.year_of(class.details))
  class.details = change.over(saved)
  check_names(class.details, saved)
  if records.year_of(class.details) != year and db.has_counted(year, id) {
    fail calls.invalid(
      "A published year has counted this class, so it can't move to another exam or year."
    )
  }

  if class.is_started and class.details.exam_date > zone.to_local(now).date {
    fail calls.invalid("Follow-up has started, so the exam can't be in the future.")
  }

  db.classes.put(id, class)
  class.details
}

// A name that's already saved may stay as it is.
fn check_names(details: ClassDetails, saved: ClassDetails?) {
  refusal = "Enter a name that has a letter or a digit."
  if saved?.name != details.name and not spelling.has_letter_or_digit(details.name) {
    fail calls.invalid(refusal, field: "name")
  }

  if saved?.exam != details.exam and not spelling.has_letter_or_digit(details.exam) {
    fail calls.invalid(refusal, field: "exam")
  }
}

export mutation start_follow_up(
  staff: Staff,
  edit db: State,
  now: Now,
  zone: ServerZone,
  seen: Seen<ClassSummary>,
) {
  (user, id) = (User.of_staff(staff), seen.value.id)
  var class = access.class(db, user, id)
  seen.check_unchanged(ClassSummary(db, user, id, class))
  if class.details.exam_date > zone.to_local(now).date {
    fail calls.invalid("Follow-up can't start before the day of the exam.")
  }

  if seen.value.tally.listed() == 0 { fail calls.invalid("Add the class's students first.") }
  class.is_started = true
  db.classes.put(id, class)
}

export mutation delete(staff: Staff, edit db: State, seen: Seen<ClassSummary>) {
  (user, id) = (User.of_staff(staff), seen.value.id)
  class = access.class(db, user, id)
  if class.is_started {
    fail calls.forbidden("Follow-up has started, so this class has to stay.")
  }

  seen.check_unchanged(ClassSummary(db, user, id, class))
  for student in access.students_in(db, user, id) { db.students.remove((id, student.id)) }
  db.classes.remove(id)
}
