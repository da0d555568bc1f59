// What a published range would give away. A tutor knows how their own students did, and can
// subtract those, so each question here is about the rest of the class.
import ../share/outcomes { Outcome }
import ../share/rates { Tally }
import ./facts

// One student's tutor, or "" if they have none, and their latest outcome.
pub type Mark = (Text, Outcome)

pub fn everyone(marks: [Mark]) -> Tally {
  claim facts.is_count_of(result, marks, _ => true)

  Tally(marks.map(mark => mark.1))
}

pub fn own(marks: [Mark], tutor_id: Str) -> Tally {
  claim facts.is_count_of(result, marks, id => id == tutor_id)

  Tally(marks.filter(mark => mark.0 == tutor_id).map(mark => mark.1))
}

fn rest(marks: [Mark], tutor_id: Str) -> Tally {
  claim facts.is_count_of(result, marks, id => id != tutor_id)

  Tally(marks.filter(mark => mark.0 != tutor_id).map(mark => mark.1))
}

// Returns a tutor to whom a published range would tell too much.
pub fn tutor_who_could_tell(marks: [Mark], director_ids: [Text]) -> Text? {
  claim (result is none) == facts.is_safe_from_tutors(marks, director_ids)

  tutor_ids = Set.of(marks.map(mark => mark.0))
  for id in tutor_ids {
    invariant every done in tutor_ids {
      _rest.has(done) or done == "" or director_ids.has(done) or facts.is_safe_from(marks, done)
    }

    if is_checked(id, director_ids) and could_tell(marks, id) { return id }
  }

  none
}

// All of them, for a refusal to name.
pub fn tutors_who_could_tell(marks: [Mark], director_ids: [Text]) -> List<Text> {
  var found = List<Text>()
  for id in Set.of(marks.map(mark => mark.0)) {
    if is_checked(id, director_ids) and could_tell(marks, id) { found.push(id) }
  }

  found
}

// Having no tutor isn't one, and a range tells a director nothing new.
fn is_checked(tutor_id: Str, director_ids: [Text]) -> Bool {
  not tutor_id.is_empty() and not director_ids.has(tutor_id)
}

// A range comes with the number of results that are known, so the unknown ones hide nobody.
fn could_tell(marks: [Mark], tutor_id: Str) -> Bool {
  claim result != facts.is_safe_from(marks, tutor_id)

  others = rest(marks, tutor_id)
  others.failed > 0 and others.passed == 0
}

// No range, taken by itself, singles out a student who failed to a colleague of their tutor's.
// Someone else who isn't that colleague's is known to have passed, and the range would be the same
// if those two were swapped.
pub proof fn a_failure_could_be_anothers(
  marks: [Mark],
  director_ids: [Text],
  colleague_id: Str,
  student: Mark,
) {
  require marks.has(student) and student.1 is :failed and student.0 != colleague_id
  require colleague_id != "" and marks.any(mark => mark.0 == colleague_id)
  require not director_ids.has(colleague_id)

  claim if tutor_who_could_tell(marks, director_ids) is none {
    marks.any(other => other.0 != colleague_id and other.1 is :passed)
  }
}
