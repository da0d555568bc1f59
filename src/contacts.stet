// What tutors record each time that they try to reach a student.
import calls { Seen }
import time
import server/backend { ServerZone, Tx, User }
import server/private_rows { Private }
import ../share/outcomes { Outcome, days_between_tries }
import ./access
import ./access { Student }
import ./facts
import ./records { Contact, Note }
import ./state { ContactKey, State, StudentKey }

// What a tutor is looking at when they record something. If a colleague has recorded something
// since, they're shown that first.
pub data Standing { student_id: Text, name: Text, outcome: Outcome, contact_count: Int }

pub fn Standing.new(student: Student, history: [Contact]) -> Standing {
  Standing {
    student_id: student.id,
    name: student.details.name,
    outcome: records.outcome_of(history),
    contact_count: history.size,
  }
}

// `next_try` only matters if the student is still to be chased, and has a default.
export mutation record(
  user: User,
  edit db: State,
  edit tx: Tx,
  zone: ServerZone,
  seen: Seen<Standing>,
  outcome: Outcome,
  note: Note,
  next_try: time.Date?,
) {
  // What's saved is what the tutor said, about the student that they named.
  claim if succeeds {
    any class_id: Text {
      key: ContactKey = (class_id, seen.value.student_id, seen.value.contact_count)
      db.contacts.differs_only_at(old db.contacts, key)
        and db.contacts.row(key) is some(stored)
        and facts.inside(stored) is some(saved)
        and (saved.outcome, saved.note) == (outcome, note)
    }
  }

  student = access.student(db, user, seen.value.student_id)
  check_started(db, student)
  standing = Standing(student, student.history(db))
  seen.check_unchanged(standing)
  check_note(standing.outcome, outcome, note)
  day = if outcome.is_chased {
    some(day_to_try(next_try, zone.to_local(tx.now).date))
  } else {
    none
  }

  contact = Contact(outcome, note, tx.user_id, tx.now, day)
  key = (student.class_id, student.id, standing.contact_count)
  db.contacts.insert(key, Private(student.id, contact))
}

// Gives a pass to each of the ticked students whose result is unknown, and returns how many that
// was. A failure or an absence is left as it is too, since changing one needs a note.
export mutation mark_passed(
  user: User,
  edit db: State,
  edit tx: Tx,
  ticked: Seen<List<Standing>>,
) -> Int {
  // It's refused unless every ticked student's record is just as it was seen.
  claim if succeeds {
    every it in ticked.value {
      any class_id: Text { it.is_saved_in(old db, class_id) }
    }
  }

  // Nobody is marked who wasn't ticked and shown as unknown, and nothing but a pass is recorded.
  claim if succeeds {
    every key: ContactKey {
      identical(db.contacts.row(key), old db.contacts.row(key))
        or (is_pass_at(db, key) and ticked.value.any(it => it.is_marked_at(key)))
    }
  }

  // None of those is left out.
  claim if succeeds {
    every it in ticked.value {
      it.outcome is :passed | :failed | :absent
        or any class_id: Text { is_pass_at(db, (class_id, it.student_id, it.contact_count)) }
    }
  }

  // The number that the user is told is the number that were saved.
  claim if succeeds { db.contacts.size() == old db.contacts.size() + result }

  keys = next_entry_keys(db, user, ticked)
  pass = Contact(:passed, "", tx.user_id, tx.now, none)

  // A request may name a student twice.
  var marked = Set<ContactKey>()
  for i, key in keys {
    invariant db.contacts.size() == old db.contacts.size() + marked.size
    invariant every j in 0..i { ticked.value[j].outcome.is_known or marked.has(keys[j]) }
    invariant every other: ContactKey {
      if marked.has(other) {
        old db.contacts.row(other) is none
          and identical(db.contacts.row(other), some(Private(other.1, pass)))
          and any j in 0..i { keys[j] == other and not ticked.value[j].outcome.is_known }
      } else {
        identical(db.contacts.row(other), old db.contacts.row(other))
      }
    }

    if ticked.value[i].outcome.is_known or marked.has(key) { continue }
    db.contacts.insert(key, Private(key.1, pass))
    marked.add(key)
  }

  marked.size
}

// Where each one's next entry would go. Fails unless the user may record about them all, and has
// seen all that's been recorded.
fn next_entry_keys(db: State, user: User, ticked: Seen<List<Standing>>) -> List<ContactKey> {
  claim if succeeds {
    result.size == ticked.value.size and every i, key in result {
      (key.1, key.2) == (ticked.value[i].student_id, ticked.value[i].contact_count)
        and ticked.value[i].is_saved_in(db, key.0)
        and key.2 == db.contacts.count_under((key.0, key.1))
        and db.is_started(key.0)
        and db.students.row((key.0, key.1)) is some(stored)
        and facts.may_open(user, stored)
    }
  }

  students = ticked.value.map(it => access.student(db, user, it.student_id)) catch _ {
    fail calls.not_found("Nobody was marked, because one of those students isn't on your list.")
  }

  for student in students { check_started(db, student) }
  current = students.map(student => Standing(student, student.history(db)))
  ticked.check_unchanged(current, message: whose_changed(ticked.value, current))
  List.filled_by(
    students.size,
    i => (students[i].class_id, students[i].id, current[i].contact_count),
  )
}

spec fn Standing.is_saved_in(self, db: State, class_id: Str) -> Bool {
  key: StudentKey = (class_id, @student_id)
  facts.details_of(db, key)?.name == @name
    and facts.latest_outcome(db, key) == @outcome
    and facts.recorded_about(db, key).size == @contact_count
}

spec fn Standing.is_marked_at(self, key: ContactKey) -> Bool {
  (key.1, key.2) == (@student_id, @contact_count) and @outcome is not :passed | :failed | :absent
}

spec fn is_pass_at(db: State, key: ContactKey) -> Bool {
  db.contacts.row(key) is some(stored) and facts.inside(stored)?.outcome is some(:passed)
}

fn whose_changed(seen: [Standing], current: [Standing]) -> Text {
  var names = List<Text>()
  for i, standing in current {
    if standing != seen[i] { names.push(standing.name) }
  }

  "Nobody was marked, because something new has been recorded about {names.join(", ")}."
}

fn check_started(db: State, student: Student) {
  if not db.is_started(student.class_id) {
    fail calls.invalid("The director hasn't started this class's follow-up yet.")
  }
}

fn check_note(previous: Outcome, outcome: Outcome, note: Str) {
  // Nothing else needs a note.
  claim fails
    == (note.is_blank() and (outcome is :absent or previous is :passed | :failed | :absent))

  if not note.is_blank() { return }
  if previous.is_known {
    fail calls.invalid("Say why you're changing a result that was known.", field: "note")
  }

  if outcome is :absent {
    fail calls.invalid("Say who confirmed that they skipped the exam.", field: "note")
  }
}

fn day_to_try(chosen: time.Date?, today: time.Date) -> time.Date {
  day = chosen else today.plus_days(days_between_tries) else today
  if day < today {
    fail calls.invalid("That day has already passed.", field: "next_try")
  }

  if time.days_between(today, day) > 366 {
    fail calls.invalid("Choose a day within the next year.", field: "next_try")
  }

  day
}
