// Anyone can subtract classes' ranges from their year's. That leaves the rest: those of its classes
// that have never been published.
import ../share/outcomes { Outcome }
import ../share/public_figures { Figures }
import ../share/rates { smallest_group }
import ../share/warning
import ./account
import ./facts
import ./giveaways { Mark }
import ./state { State }

pub data CountedClass { id: Text, marks: List<Mark> }

// Some classes, with all that the check on tutors needs to know about them.
pub data Pool { classes: List<CountedClass>, director_ids: List<Text> }

pub fn Pool.marks(self) -> List<Mark> { @classes.flat_map(it => it.marks) }

pub fn Pool.rest(self, db: State) -> Pool {
  Pool { classes: @classes.filter(it => not db.was_published(it.id)), director_ids: @director_ids }
}

// The rest that a new range of this class would leave. Returns none if that would subtract nothing
// new, since the class has been published before, or isn't in the pool.
pub fn Pool.rest_left_by(self, db: State, class_id: Str) -> Pool? {
  claim (result is none)
    == (facts.was_published(db, class_id) or not @classes.any(it => it.id == class_id))
  claim if result is some(rest) {
    identical(rest.classes.flat_map(it => it.marks), facts.rest_without(db, self, class_id))
      and identical(rest.director_ids, @director_ids)
  }

  if db.was_published(class_id) or not @classes.any(it => it.id == class_id) { return none }
  classes = @classes.filter(it => it.id != class_id and not db.was_published(it.id))
  Pool { classes, director_ids: @director_ids }
}

pub fn Pool.is_exposed(self) -> Bool {
  claim result == facts.is_exposed(@classes.flat_map(it => it.marks), @director_ids)

  marks = @marks()
  are_only_failures(marks) or giveaways.tutor_who_could_tell(marks, @director_ids) is not none
}

fn are_only_failures(marks: [Mark]) -> Bool {
  tally = giveaways.everyone(marks)
  tally.failed > 0 and tally.passed == 0
}

// ## Why that's enough

// The rest that's checked before a class goes up is the rest once it's up, so whichever of a year
// and its classes comes last, the same students have been checked.
pub proof fn order_makes_no_difference(pool: Pool, before: State, after: State, class_id: Str) {
  require every it in pool.classes {
    facts.was_published(after, it.id) == (it.id == class_id or facts.was_published(before, it.id))
  }

  claim if pool.rest_left_by(before, class_id) is some(checked) {
    identical(checked, pool.rest(after))
  }
}

// Sums and differences of ranges give the counts of some published classes, with all of the rest or
// none of it. If such a group has a failure by someone else's student, it has a pass by one too. A
// visitor is a reader with no students.
pub proof fn no_group_has_only_failures(pool: Pool, db: State, group: [Text], reader_id: Str) {
  spec rest = pool.classes.filter(it => not facts.was_published(db, it.id))

  require rest.all(it => group.has(it.id)) or not rest.any(it => group.has(it.id))
  require reader_id != "" and not pool.director_ids.has(reader_id)

  // Publishing has checked these.
  require not facts.is_exposed(rest.flat_map(it => it.marks), pool.director_ids)
  require every it in pool.classes {
    if facts.was_published(db, it.id) {
      not facts.is_too_revealing(it.marks)
        and facts.is_safe_from_tutors(it.marks, pool.director_ids)
    }
  }

  claim if pool.classes.any(it => group.has(it.id) and another_has(it.marks, reader_id, :failed)) {
    pool.classes.any(it => group.has(it.id) and another_has(it.marks, reader_id, :passed))
  }

  pooling_keeps_marks(rest, reader_id, :failed)
  pooling_keeps_marks(rest, reader_id, :passed)
  hides_failures(rest.flat_map(it => it.marks), pool.director_ids, reader_id)
  prove every it in pool.classes {
    facts.is_exposed(it.marks, pool.director_ids) or is_hidden_from(it.marks, reader_id)
  } by {
    hides_failures(it.marks, pool.director_ids, reader_id)
  }
}

proof fn pooling_keeps_marks(classes: [CountedClass], reader_id: Str, outcome: Outcome) {
  claim another_has(classes.flat_map(it => it.marks), reader_id, outcome)
    == classes.any(it => another_has(it.marks, reader_id, outcome))
}

// A student who isn't the reader's has this outcome.
spec fn another_has(marks: [Mark], reader_id: Str, outcome: Outcome) -> Bool {
  marks.any(mark => mark.0 != reader_id and mark.1 == outcome)
}

spec fn is_hidden_from(marks: [Mark], reader_id: Str) -> Bool {
  not another_has(marks, reader_id, :failed) or another_has(marks, reader_id, :passed)
}

// The check on tutors only asks about those who have one of these students.
proof fn hides_failures(marks: [Mark], director_ids: [Text], reader_id: Str) {
  require reader_id != "" and not director_ids.has(reader_id)

  claim facts.is_exposed(marks, director_ids) or is_hidden_from(marks, reader_id)
}

// ## Refusals

pub fn year_refusal(db: State, rest: Pool) -> Text {
  "{exposure(db, rest)} What would lift this is {missing_passes(db, rest)}."
}

pub fn class_refusal(db: State, rest: Pool) -> Text {
  "{exposure(db, rest)} That goes by the records as they were when the year was last published. What would lift this is publishing the year again, with {missing_passes(db, rest)}."
}

fn exposure(db: State, rest: Pool) -> Text {
  var text: Text =
    "Subtracting classes' ranges from the year's would leave {class_names(db, rest.classes)}."
  if are_only_failures(rest.marks()) {
    text.add(" Anyone could learn that every known result there is a failure.")
  }

  for tutor in tutors_concerned(db, rest) {
    text.add(
      " {tutor} could subtract their own students too, and be left with failures and no pass."
    )
  }

  text
}

fn missing_passes(db: State, rest: Pool) -> Text {
  tutors = tutors_concerned(db, rest)
  if tutors.is_empty() { return "a known pass there" }
  tutors.map(tutor => "a known pass there by a student who isn't {tutor}'s").join(", and ")
}

fn tutors_concerned(db: State, rest: Pool) -> List<Text> {
  giveaways.tutors_who_could_tell(rest.marks(), rest.director_ids)
    .map(id => account.name_of(db, id))
}

fn class_names(db: State, classes: [CountedClass]) -> Text {
  classes
    .map(it => db.classes.get(it.id)?.details.name else panic("a counted class is never deleted"))
    .join(", ")
}

// ## Warnings

// `pool` is what the year's new range would count.
pub fn year_warnings(db: State, pool: Pool) -> List<Text> {
  var warnings = small_rest_warnings(db, pool.rest(db))
  close = pool.classes.filter(it => {
    db.publications.all().under(it.id).reversed().limit(1).values().first() is some(latest)
      and differ_slightly(latest.figures, it.marks)
  })

  if not close.is_empty() {
    warnings.push(warning.class_differs_from_year(class_names(db, close)))
  }

  warnings
}

// `pool` is what was counted by the year's range that the class's could be subtracted from.
pub fn class_warnings(db: State, pool: Pool, class_id: Str, offered: Figures) -> List<Text> {
  var warnings = List<Text>()
  if pool.rest_left_by(db, class_id) is some(rest) { warnings = small_rest_warnings(db, rest) }
  close = pool.classes.filter(it => it.id == class_id and differ_slightly(offered, it.marks))
  if not close.is_empty() {
    warnings.push(warning.class_differs_from_year(class_names(db, close)))
  }

  warnings
}

fn small_rest_warnings(db: State, rest: Pool) -> List<Text> {
  known = giveaways.everyone(rest.marks()).known()
  if known == 0 or known >= smallest_group { return [] }
  [warning.small_rest(known, class_names(db, rest.classes))]
}

// Compares a class's own range with the marks that its year's range has for it.
fn differ_slightly(own: Figures, marks: [Mark]) -> Bool {
  tally = giveaways.everyone(marks)
  are_same = tally.range() == own.range
    and (tally.total(), tally.unknown()) == (own.total, own.unknown)
    and tally.absent == own.absent
  not are_same and (tally.known() - own.basis().known()).abs() < smallest_group
}
