// Who may see what. Queries and mutations get their rows from these functions, and don't test the
// user themselves. An export that's only for directors takes `Staff`.
import calls
import server/backend { Staff, User }
import server/members { Members }
import server/private_rows { Private }
import ../share/rates { Tally }
import ./facts
import ./giveaways { Mark }
import ./records { Class, Contact, SavedStudent, StudentDetails, YearKey }
import ./roles
import ./state { ContactKey, State, StudentKey }
import ./subtraction { CountedClass, Pool }

// Those who can see every result. A director who has been disabled is left with the public page.
pub fn director_ids(team: Members) -> List<Text> {
  team.list().items.filter(it => roles.is_director(it.role) and not it.disabled).map(it => it.id)
}

// ## Students

// A student whom the user may see. Only this module can make one. `tutor_id` is "" if they have no
// tutor.
pub check Student {
  pub readonly class_id: Text,
  pub readonly id: Text,
  pub readonly tutor_id: Text,
  pub readonly details: StudentDetails,
}

pub fn Student.key(self) -> StudentKey { (@class_id, @id) }

// They're saved just like this, and the user is their tutor or a director.
pub spec fn Student.is_shown_to(self, user: User, db: State) -> Bool {
  db.students.row((@class_id, @id)) is some(stored)
    and stored.owner == @tutor_id
    and facts.inside(stored)?.details == @details
    and facts.may_open(user, stored)
}

// This is private, since a row under another's key would open that student's history.
fn read_student(user: User, key: StudentKey, stored: Private<SavedStudent>) -> Student? {
  // A director can read every student, and a tutor only their own.
  claim (result is not none) == (user.role >= 5 or stored.owner == user.id)

  reader_id = if roles.is_director(user.role) { stored.owner } else { user.id }
  SavedStudent { details } = try stored.read(private_rows.read_as(reader_id))
  Student { class_id: key.0, id: key.1, tutor_id: stored.owner, details }
}

pub fn student(db: State, user: User, id: Str) -> Student {
  claim if succeeds { result.id == id and result.is_shown_to(user, db) }

  if db.students.find(it => it.id, id) is some((key, stored))
      and read_student(user, key, stored) is some(found) {
    return found
  }

  fail calls.not_found("That student isn't on your list.")
}

// Every student whom the user may see.
pub fn students(db: State, user: User) -> List<Student> {
  claim every found in result { found.is_shown_to(user, db) }
  claim every (key, stored) in db.students.entries() {
    if facts.may_open(user, stored) { result.any(found => found.key() == key) }
  }

  rows = if roles.is_director(user.role) {
    db.students.all().to_list()
  } else {
    db.students.all_with_key(it => it.tutor, user.id).to_list()
  }

  rows.filter_map(((key, stored)) => read_student(user, key, stored))
}

// Those of a class's students whom the user may see.
pub fn students_in(db: State, user: User, class_id: Str) -> List<Student> {
  claim every found in result { found.class_id == class_id and found.is_shown_to(user, db) }
  claim result.size == facts.listed_in(db, class_id).count(row => facts.may_open(user, row.1))
  claim every (key, stored) in facts.listed_in(db, class_id) {
    if facts.may_open(user, stored) { result.any(found => found.id == key.1) }
  }

  rows_in(db, class_id).filter_map(((key, stored)) => read_student(user, key, stored))
}

fn rows_in(db: State, class_id: Str) -> List<(StudentKey, Private<SavedStudent>)> {
  claim identical(result, facts.listed_in(db, class_id))

  rows = db.students.all().under(class_id).to_list()
  proof walk_is_filter(rows, db.students.entries(), ((key, _)) => key.0 == class_id)
  rows
}

// What has been recorded about them, oldest first.
pub fn Student.history(self, db: State) -> List<Contact> { history_at(db, @key()) }

// This reads anyone's, so main.stet's claim only lets a Student, `totals` and the rules call it.
pub fn history_at(db: State, key: StudentKey) -> List<Contact> {
  claim facts.is_history_of(result, db, key)
  claim result.size == db.contacts.count_under(key)
  claim records.outcome_of(result) == facts.latest_outcome(db, key)

  reader = private_rows.read_as(key.1)
  contacts_at(db, key).map(((_, stored)) => {
    stored.read(reader) else panic("a rule says that a contact's owner is its student")
  })
}

fn contacts_at(db: State, key: StudentKey) -> List<(ContactKey, Private<Contact>)> {
  claim identical(result, facts.recorded_about(db, key))
  claim result.size == db.contacts.count_under(key)

  rows = db.contacts.all().under(key).to_list()
  proof walk_is_filter(rows, db.contacts.entries(), ((it, _)) => it.0 == key.0 and it.1 == key.1)
  rows
}

// A walk that finds just the wanted rows is the same list as the whole table filtered, since both
// are in order of key.
proof fn walk_is_filter<K: Exact + Ordered, V: Exact>(
  walked: [(K, V)],
  entries: [(K, V)],
  is_wanted: fn((K, V)) -> Bool,
) {
  require walked.strictly_sorted((a, b) => a.0 < b.0)
  require entries.strictly_sorted((a, b) => a.0 < b.0)
  require every row in walked { entries.has(row) and is_wanted(row) }
  require every row in entries { not is_wanted(row) or walked.has(row) }

  claim identical(walked, entries.filter(is_wanted))

  same_members_sorted(walked, entries.filter(is_wanted), (a, b) => a.0 < b.0)
}

// ## Classes

// A tutor sees the classes that they have a student in.
fn may_see_class(db: State, user: User, id: Str) -> Bool {
  claim result == facts.may_see_class(db, user, id)

  roles.is_director(user.role) or not students_in(db, user, id).is_empty()
}

// The classes that the user may see, with their ids.
pub fn classes(db: State, user: User) -> List<(Text, Class)> {
  db.classes.all().to_list().filter(((id, _)) => may_see_class(db, user, id))
}

pub fn class(db: State, user: User, id: Str) -> Class {
  if db.classes.get(id) is some(found) and may_see_class(db, user, id) { return found }
  fail calls.not_found("That class doesn't exist, or you have no students in it.")
}

// ## Totals

// If `is_whole_class` is false, the tally is only of the user's own students.
pub data Totals { tally: Tally, is_whole_class: Bool }

pub fn totals(db: State, user: User, class_id: Str) -> Totals {
  claim facts.are_totals_for(
    user,
    facts.marks_in(db, class_id),
    result.tally,
    result.is_whole_class,
  )

  // Nobody else's student is ever in a tutor's totals, so watching them tells the tutor nothing.
  claim if user.role < 5 {
    facts.is_count_of(result.tally, facts.marks_in(db, class_id), id => id == user.id)
  }

  marks = marks_in(db, class_id)
  if roles.is_director(user.role) {
    return Totals { tally: giveaways.everyone(marks), is_whole_class: true }
  }

  Totals {
    tally: giveaways.own(marks, user.id),
    is_whole_class: marks.all(mark => mark.0 == user.id),
  }
}

pub fn marks_for(_: Staff, db: State, class_id: Str) -> List<Mark> {
  claim identical(result, facts.marks_in(db, class_id))

  marks_in(db, class_id)
}

pub fn pooled_marks_for(staff: Staff, db: State, pooled: [(Text, Class)]) -> List<Mark> {
  claim identical(result, facts.marks_across(db, pooled))

  pooled.flat_map(((id, _)) => marks_for(staff, db, id))
}

// These read everyone, so main.stet's claim only lets those above and the rules call them.
pub fn whole_tally(db: State, class_id: Str) -> Tally {
  claim facts.is_count_of(result, facts.marks_in(db, class_id), _ => true)

  giveaways.everyone(marks_in(db, class_id))
}

pub fn marks_in(db: State, class_id: Str) -> List<Mark> {
  claim identical(result, facts.marks_in(db, class_id))

  rows_in(db, class_id)
    .map(((key, stored)) => (stored.owner, records.outcome_of(history_at(db, key))))
}

// ## Pools
// A current pool is counted from the records now. A saved one is what a year's range counted when
// it was published, and is kept even if that range is taken down.

pub fn current_pool_for(_: Staff, db: State, pooled: [(Text, Class)], spared_ids: [Text]) -> Pool {
  current_pool(db, pooled, spared_ids)
}

pub fn last_saved_pool_for(_: Staff, db: State, year: YearKey) -> Pool? {
  read_pool(try db.year_pools.get(year))
}

// The one that the class's range could be subtracted from, if any has counted the class. In a year
// that was merged from several spellings, that needn't be the last.
pub fn saved_pool_with_class_for(_: Staff, db: State, class_id: Str) -> Pool? {
  claim identical(result, facts.saved_pool_with_class(db, class_id))

  saved_pool_with_class(db, class_id)
}

// These have everyone's results, so main.stet's claim only lets those above and the rules call
// them.
pub fn current_pool(db: State, pooled: [(Text, Class)], spared_ids: [Text]) -> Pool {
  claim identical(result.director_ids, spared_ids) and result.classes.size == pooled.size
  claim every i, it in result.classes {
    it.id == pooled[i].0 and identical(it.marks, facts.marks_in(db, it.id))
  }

  claim identical(result.classes.flat_map(it => it.marks), facts.marks_across(db, pooled))
  claim identical(
    result.classes.filter(it => not facts.was_published(db, it.id)).flat_map(it => it.marks),
    facts.rest_of(db, pooled),
  )

  counted = pooled.map(((id, _)) => CountedClass { id, marks: marks_in(db, id) })
  Pool { classes: counted, director_ids: spared_ids }
}

pub fn saved_pool_with_class(db: State, class_id: Str) -> Pool? {
  claim identical(result, facts.saved_pool_with_class(db, class_id))

  year = records.year_of((try db.classes.get(class_id)).details)
  var pools = db.saved_pools(year).filter_map(stored => read_pool(stored))
  pools.remove(try pools.find_where(pool => pool.classes.any(it => it.id == class_id)))
}

fn read_pool(stored: Private<Pool>) -> Pool? { stored.read(private_rows.read_as(stored.owner)) }
