// These tests break each rule on purpose. The mutations never do, so nothing else would notice if a
// rule were weakened or removed.
import zone
import ../share/outcomes { Outcome }
import ../share/public_figures { Figures, YearFigures }
import ../share/rates { Percent, Range }
import ./helpers { class_named, day, student_named }

const sam: StudentKey = ("winter", "sam")
const vic: StudentKey = ("spring", "vic")

// Ann tutors Sam, whose class's follow-up has started, and Vic, whose class's hasn't.
// Sam has failed, and her other four in that class have passed. Its range went
// up before any result was known, as an earlier release allowed.
fn sample_state() -> State {
  var sample = State {}
  sample.classes.insert("winter", Class { details: class_named("Winter"), is_started: true })
  sample.classes.insert("spring", Class { details: class_named("Spring") })
  sample.students.insert(vic, Private("ann", student("Vic")))
  sample.students.insert(sam, Private("ann", student("Sam")))
  sample.contacts.insert(("winter", "sam", 0), Private("sam", contact("ann", :failed)))
  for id in ["tia", "uma", "wes", "xan"] {
    sample.students.insert(("winter", id), Private("ann", student("Someone")))
    sample.contacts.insert(("winter", id, 0), Private(id, contact("director")))
  }

  sample.publications.insert(("winter", 0), publication(0, 100, 5))
  sample
}

fn publication(low: Percent, high: Percent, unknown: Int) -> Publication {
  details = class_named("Winter")
  published = Figures {
    class_name: details.name,
    exam: details.exam,
    exam_date: details.exam_date,
    range: Range { low, high },
    total: 5,
    unknown,
    absent: 0,
  }

  Publication {
    figures: published,
    author_id: "director",
    at: Moment.epoch(),
    day: day("1970-01-01"),
  }
}

fn student(name: Name) -> SavedStudent { SavedStudent { details: student_named(name) } }

fn reachable(name: Name) -> SavedStudent {
  SavedStudent { details: records.StudentDetails { name, phone: "555 0101" } }
}

fn contact(author_id: Str, outcome: Outcome = :passed, note: records.Note = "A note.") -> Contact {
  Contact(outcome, note, author_id, Moment.epoch(), none)
}

// Returns the name of the rule that this edit of the sample breaks, or "" if it's allowed.
fn broken_by(user_id: Str, make_edit: fn(edit State)) -> Text {
  broken_from(sample_state(), user_id, make_edit)
}

fn broken_from(before: State, user_id: Str, make_edit: fn(edit State)) -> Text {
  role = if user_id == "director" { Role.director } else { Role.tutor }
  var after = copy before, tx = saved_state.fake_tx(user_id, Moment.epoch(), role.rank())
  make_edit(edit after)
  saved_state.run_rules(before, after, edit tx)
  if tx.broken_rule is some(rule) { "{rule.text()}" } else { "" }
}

test "only a director names someone else" {
  expect broken_by(each("ann", "director"), db => db.names.put("ann", "Ann")) == ""
  expect broken_by("bo", db => db.names.put("ann", "Ann")) == "only a director names someone else"
}

test "only a director sets up classes" {
  summer = Class { details: class_named("Summer") }
  expect broken_by("director", db => db.classes.put("summer", summer)) == ""
  expect broken_by("ann", db => db.classes.put(each("summer", "spring"), summer))
    == "only a director sets up classes"
}

test "a tutor changes only their own students, and can't add, remove or hand over one" {
  rule = "a tutor changes only their own students, and can't add, remove or hand over one"
  expect broken_by("ann", db => db.students.put(sam, Private("ann", reachable("Sam")))) == ""
  expect broken_by("director", db => db.students.put(sam, Private("bo", student("Sam")))) == ""
  expect broken_by("bo", db => db.students.put(sam, Private("ann", reachable("Sam")))) == rule
  expect broken_by(each("ann", "bo"), db => db.students.put(sam, Private("bo", student("Sam"))))
    == rule
  expect broken_by("ann", db => db.students.put(("winter", "new"), Private("ann", student("Tia"))))
    == rule
  expect broken_by("ann", db => db.students.remove(sam)) == rule
}

test "a class whose follow-up has started isn't unlocked or deleted" {
  rule = "a class whose follow-up has started isn't unlocked or deleted"
  unlocked = Class { details: class_named("Winter") }
  expect broken_by("director", db => db.classes.put("winter", unlocked)) == rule
  expect broken_by("director", db => db.classes.remove("winter")) == rule
}

test "nobody leaves a class whose follow-up has started" {
  rule = "nobody leaves a class whose follow-up has started"
  expect broken_by("director", db => db.students.remove(vic)) == ""
  expect broken_by("director", db => db.students.remove(sam)) == rule
}

test "a student isn't swapped for someone else" {
  expect broken_by("ann", db => db.students.put(sam, Private("ann", student("Tia"))))
    == "a student isn't swapped for someone else"
}

test "a new student's name has a letter or a digit, and an old one needn't" {
  nameless = student("\u{200e}")
  expect broken_by("director", db => db.students.put(("winter", "new"), Private("", nameless)))
    == "a new student's name has a letter or a digit"

  var sample = sample_state()
  sample.students.put(sam, Private("ann", nameless))
  expect broken_from(sample, "director", db => db.students.put(sam, Private("bo", nameless))) == ""
}

test "a new name for a class or an exam has a letter or a digit, and an old one needn't" {
  details = each(class_named("---"), records.ClassDetails { ..class_named("Spring"), exam: "---" })
  expect broken_by("director", db => db.classes.put(each("spring", "summer"), Class { details }))
    == "a new name for a class or an exam has a letter or a digit"

  var sample = sample_state()
  sample.classes.put("spring", Class { details })
  started = Class { details, is_started: true }
  expect broken_from(sample, "director", db => db.classes.put("spring", started)) == ""
}

test "every student is in a class that exists" {
  rule = "every student is in a class that exists"
  expect broken_by("director", db => db.classes.remove("spring")) == rule
  expect broken_by(
    "director",
    db => db.students.put(("summer", "new"), Private("", student("Tia"))),
  ) == rule
}

// Returns the rule that's broken if this is recorded as Sam's second contact.
fn broken_by_recording(user_id: Str, recorded: Contact) -> Text {
  broken_by(user_id, db => db.contacts.put(("winter", "sam", 1), Private("sam", recorded)))
}

test "what has been recorded is never edited or erased" {
  rule = "what has been recorded is never edited or erased"
  first: ContactKey = ("winter", "sam", 0)
  expect broken_by("director", db => db.contacts.remove(first)) == rule
  expect broken_by("ann", db => db.contacts.put(first, Private("sam", contact("ann")))) == rule
}

test "only a student's tutor or a director records a contact, once follow-up has started" {
  rule = "only a student's tutor or a director records a contact, once follow-up has started"
  for user_id in ["ann", "director"] { expect broken_by_recording(user_id, contact(user_id)) == "" }
  expect broken_by_recording("bo", contact("bo")) == rule
  early = Private("vic", contact("ann"))
  expect broken_by("ann", db => db.contacts.put(("spring", "vic", 0), early)) == rule
}

test "each contact says who recorded it and when" {
  forged = each(contact("bo"), Contact(:passed, "A note.", "ann", Moment.epoch() - 1h, none))
  expect broken_by_recording("ann", forged) == "each contact says who recorded it and when"
}

test "changing a known result says why" {
  expect broken_by_recording("ann", contact("ann", note: " ")) == "changing a known result says why"
}

test "a new entry goes at the end of its student's history" {
  misplaced: ContactKey = ("winter", "sam", each(-1, 2))
  expect broken_by("ann", db => db.contacts.put(misplaced, Private("sam", contact("ann"))))
    == "a new entry goes at the end of its student's history"
}

fn broken_by_publishing(user_id: Str, number: Int, published: Publication) -> Text {
  broken_by(user_id, db => db.publications.put(("winter", number), published))
}

test "only a director publishes" {
  expect broken_by_publishing("director", 1, publication(80, 80, 0)) == ""
  expect broken_by_publishing("ann", 1, publication(80, 80, 0)) == "only a director publishes"
}

test "a published range can only be taken down" {
  rule = "a published range can only be taken down"
  taken_down = Publication { ..publication(0, 100, 5), is_taken_down: true }
  expect broken_by_publishing("director", 0, taken_down) == ""
  expect broken_by_publishing("director", 0, publication(80, 80, 0)) == rule
  expect broken_by("director", db => db.publications.remove(("winter", 0))) == rule
}

test "a published range is what the records gave at that moment" {
  backdated = Publication { ..publication(80, 80, 0), at: Moment.epoch() - 24h }
  expect broken_by_publishing(
    "director",
    1,
    each(publication(80, 100, 0), publication(80, 80, 4), backdated),
  ) == "a published range is what the records gave at that moment"
}

test "a new range is saved with its day, and one from before can still be taken down" {
  undated = Publication { ..publication(80, 80, 0), day: none }
  expect broken_by_publishing("director", 1, undated) == "a new range is saved with its day"

  var sample = sample_state()
  sample.publications.put(("winter", 1), undated)
  taken_down = Publication { ..undated, is_taken_down: true }
  expect broken_from(sample, "director", db => db.publications.put(("winter", 1), taken_down)) == ""
}

test "a range that was saved without its day goes by the server's zone" {
  undated = Publication { ..publication(80, 80, 0), day: none }
  new_york = zone.parse_posix("EST5") else panic("that's a zone")
  expect undated.day_shown(new_york) == day("1969-12-31")
}

test "a new range rests on 5 known results, of which one is a pass" {
  rule = "a new range rests on 5 known results, of which one is a pass"
  var four_known = sample_state()
  four_known.contacts.remove(("winter", "tia", 0))
  expect broken_from(
    four_known,
    "director",
    db => db.publications.put(("winter", 1), publication(60, 80, 1)),
  ) == rule

  var no_pass = sample_state()
  no_pass.students.put(("winter", "yan"), Private("", student("Yan")))
  for id in ["tia", "uma", "wes", "xan"] {
    no_pass.contacts.put(("winter", id, 0), Private(id, contact("director", :failed)))
  }

  var all_failures = publication(0, 17, 1)
  all_failures.figures.total = 6
  expect broken_from(no_pass, "director", db => db.publications.put(("winter", 1), all_failures))
    == rule
}

test "a new range doesn't leave a tutor with only failures" {
  var shared = sample_state()
  shared.students.put(sam, Private("bo", student("Sam")))
  expect broken_from(
    shared,
    "director",
    db => db.publications.put(("winter", 1), publication(80, 80, 0)),
  ) == "a new range doesn't leave a tutor with only failures"
}

test "a new range comes after its class's earlier ones" {
  expect broken_by_publishing("director", each(-1, 2), publication(80, 80, 0))
    == "a new range comes after its class's earlier ones"
}

test "only a director renames the school" {
  expect broken_by("director", db => { db.school_name = "Lantern Prep" }) == ""
  expect broken_by("ann", db => { db.school_name = "Ann's" })
    == "only a director renames the school"
}

// ## Years

test "only a director sets a year's target" {
  expect broken_by("director", db => db.year_targets.put((2026, "barexam"), 50)) == ""
  expect broken_by("ann", db => db.year_targets.put((2026, "barexam"), 50))
    == "only a director sets a year's target"
}

const first_range: YearRangeKey = (2026, "barexam", 0)

// Spring's follow-up has started too, so the year can be published.
fn started_year() -> State {
  var sample = sample_state()
  _ = sample.classes.update("spring", it => { it.is_started = true })
  sample
}

fn year_range(low: Percent = 66, high: Percent = 84, unknown: Int = 1) -> YearPublication {
  range = Range { low, high }
  YearPublication {
    figures: YearFigures {
      exam: "Bar exam",
      year: 2026,
      class_count: 2,
      range,
      total: 6,
      unknown,
      absent: 0,
    },
    class_ids: ["spring", "winter"],
    day: day("2027-03-01"),
    author_id: "director",
    at: Moment.epoch(),
  }
}

fn State.put_year(edit self, published: YearPublication, key: YearRangeKey = first_range) {
  @year_publications.put(key, published)
  @year_pools.put(
    (key.0, key.1),
    Private("", current_year_pool(self, (key.0, key.1), published.day, [])),
  )
}

fn broken_by_year(before: State, published: YearPublication) -> Text {
  broken_from(before, "director", db => db.put_year(published))
}

test "only a director publishes a year" {
  expect broken_by_year(started_year(), year_range()) == ""
  expect broken_from(started_year(), "ann", db => db.put_year(year_range()))
    == "only a director publishes a year"
}

test "a year's range can only be taken down" {
  rule = "a year's range can only be taken down"
  var published = started_year()
  published.put_year(year_range())
  taken_down = YearPublication { ..year_range(), is_taken_down: true }
  expect broken_from(published, "director", db => db.year_publications.put(first_range, taken_down))
    == ""
  expect broken_by_year(published, year_range(low: 80)) == rule
  expect broken_from(published, "director", db => db.year_publications.remove(first_range)) == rule
}

test "a year's range is what the records of all its classes gave" {
  rule = "a year's range is what the records of all its classes gave"
  expect broken_by_year(sample_state(), year_range()) == rule
  forged = each(
    year_range(low: 80),
    YearPublication { ..year_range(), class_ids: ["winter"] },
    YearPublication { ..year_range(), at: Moment.epoch() - 24h },
  )
  expect broken_by_year(started_year(), forged) == rule
}

test "a year's students pass the checks on a class's" {
  rule = "a year's students pass the checks on a class's"
  var four_known = started_year(), shared = started_year()
  four_known.contacts.remove(("winter", "tia", 0))
  expect broken_by_year(four_known, year_range(low: 50, unknown: 2)) == rule
  shared.students.put(sam, Private("bo", student("Sam")))
  expect broken_by_year(shared, year_range()) == rule
}

test "a new range comes after its year's earlier ones" {
  key: YearRangeKey = (2026, "barexam", each(-1, 1))
  expect broken_from(started_year(), "director", db => db.put_year(year_range(), key: key))
    == "a new range comes after its year's earlier ones"
}

test "a class stays in a published year that has counted it" {
  moved = Class { details: class_named("Winter", "2025-06-01"), is_started: true }
  var sample = started_year()
  expect broken_from(sample, "director", db => db.classes.put("winter", moved)) == ""
  sample.put_year(year_range())
  expect broken_from(sample, "director", db => db.classes.put("winter", moved))
    == "a class stays in a published year that has counted it"
}

test "a year's range doesn't expose its rest" {
  var sample = started_year()
  sample.contacts.insert(("spring", "vic", 0), Private("vic", contact("ann", :failed)))
  expect broken_by_year(sample, year_range(high: 67, unknown: 0))
    == "a year's range doesn't expose its rest"
}

test "a class's first range doesn't expose its year's rest" {
  var sample = started_year()
  sample.publications.remove(("winter", 0))
  sample.contacts.insert(("spring", "vic", 0), Private("vic", contact("ann", :failed)))
  sample.put_year(year_range(high: 67, unknown: 0))
  expect broken_from(
    sample,
    "director",
    db => db.publications.put(("winter", 0), publication(80, 80, 0)),
  ) == "a class's first range doesn't expose its year's rest"
}

fn State.empty_pool(edit self) {
  @year_pools.put((2026, "barexam"), Private("", Pool { classes: [], director_ids: [] }))
}

test "a year's range is saved with what it counted" {
  expect broken_from(started_year(), "director", db => {
    db.put_year(year_range())
    db.empty_pool()
  }) == "a year's range is saved with what it counted"
}

test "what a year's latest range counted is kept as it was" {
  var sample = started_year()
  sample.put_year(year_range())
  expect broken_from(sample, "director", db => db.empty_pool())
    == "what a year's latest range counted is kept as it was"
}

// ## Regrouping

test "only the server regroups the years" {
  var sample = started_year()
  sample.put_year(year_range(), key: (2026, "BAR EXAM", 0))
  expect broken_from(sample, "", db => db.regroup()) == ""
  expect broken_from(sample, each("ann", "director"), db => db.regroup())
    == "only the server regroups the years"
}

test "regrouping is still held to the rules that aren't about years" {
  expect broken_by("", db => {
    db.regroup()
    db.contacts.remove(("winter", "sam", 0))
  }) == "what has been recorded is never edited or erased"
}

table SavedYear | year: Int | saved_as: Str | exam: Str {
  tax           | 2026      | "tax"         | "tax"
  loud_tax      | 2026      | "TAX"         | "tax"
  proper_tax    | 2026      | "Tax"         | "tax"
  next_tax      | 2027      | "TAX"         | "tax"
  law           | 2026      | "Law"         | "law"
}

fn SavedYear.old_key(self) -> YearKey { (@year, @saved_as) }

fn SavedYear.new_key(self) -> YearKey { (@year, @exam) }

// The range and its pool are both marked with `label`.
fn State.put_labeled(edit self, year: YearKey, label: Str, hour: Int, is_taken_down: Bool = false) {
  at = Moment.epoch() + 1h * hour
  range = YearPublication { ..year_range(), author_id: label, at, is_taken_down }
  @year_publications.insert((year.0, year.1, @year_publications.count_under(year)), range)
  @year_pools.put(year, Private("", Pool { classes: [], director_ids: [label] }))
}

test "regrouped years are as if each had always had one spelling" (
  ranges: List<(SavedYear, Bool)>,
  targets: List<(SavedYear, Target)>,
) {
  var regrouped = State {}, expected = State {}
  for hour, (year, is_taken_down) in ranges {
    regrouped.put_labeled(year.old_key(), "{hour}", hour, is_taken_down: is_taken_down)
    expected.put_labeled(year.new_key(), "{hour}", hour, is_taken_down: is_taken_down)
  }

  for (year, target) in targets.sorted_by(it => it.1) {
    regrouped.year_targets.put(year.old_key(), target)
    expected.year_targets.put(year.new_key(), target)
  }

  for _ in 0..2 {
    regrouped.regroup()
    expect regrouped.year_targets.all().to_list() == expected.year_targets.all().to_list()
    expect regrouped.year_publications.all().to_list() == expected.year_publications.all().to_list()
    expect regrouped.year_pools.all().keys() == expected.year_pools.all().keys()
    for year in expected.year_pools.all().keys() {
      expect inside(regrouped.year_pools.get(year)) == inside(expected.year_pools.get(year))
    }
  }
}

test "a regrouped year's own ranges keep their order, even if the clock was set back" {
  var sample = State {}
  sample.put_labeled((2026, "TAX"), "first", 1)
  sample.put_labeled((2026, "Tax"), "second", 5)
  sample.put_labeled((2026, "Tax"), "third", each(0, 5))
  sample.regroup()
  expect sample.year_publications.all().values().map(it => it.author_id)
    == ["first", "second", "third"]
}

// Winter and Spring were published as one year, and another spelling's range came later.
fn merged_year() -> State {
  var sample = started_year()
  sample.publications.remove(("winter", 0))
  sample.contacts.insert(("spring", "vic", 0), Private("vic", contact("ann", :failed)))
  sample.put_year(year_range(high: 67, unknown: 0))
  sample.put_labeled((2026, "BAR EXAM"), "later", 1)
  for _ in 0..each(1, 2) { sample.regroup() }
  sample
}

test "a class's first range doesn't expose the rest of a year that has been merged" {
  expect broken_from(
    merged_year(),
    "director",
    db => db.publications.put(("winter", 0), publication(80, 80, 0)),
  ) == "a class's first range doesn't expose its year's rest"
}

test "what merged years counted is kept until they're published as one" {
  year: YearKey = (first_range.0, first_range.1)
  next: YearRangeKey = (year.0, year.1, 2)
  (sample, range) = (merged_year(), year_range(high: 67, unknown: 0))
  expect broken_from(sample, "director", db => db.merged_pools.remove(year))
    == "what merged years counted is kept until they're published as one"
  expect broken_from(sample, "director", db => db.put_year(range, key: next))
    == "a year's range is saved with what it counted"
  expect broken_from(sample, "director", db => {
    db.put_year(range, key: next)
    db.merged_pools.remove(year)
  }) == ""
}

// Lets a test's change past the rules about years.
pub fn pass_as_regrouping(edit db: State) { db.regroupings += 1 }
