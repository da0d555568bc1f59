// What the tests share. A scene runs the real server and page on a simulated network, disk and
// clock. Begin one with `play`, make a `School`, and add its classes. For screenshots,
// sample_school.tests has a larger one.
import calls { Edit, Seen }
import test_tabs { BrowserTab }
import time
import unicode
import server/scenarios {
  Checkpoint, TestClient, anonymous, as_user, becomes_true, checkpoint, last_as_reply,
}
import ../share/outcomes { Outcome }
import ../share/public_figures { YearFigures }
import ./account
import ./classes
import ./contacts { Standing }
import ./main
import ./people
import ./public_page
import ./publishing { Status }
import ./records { ClassDetails, Name, Note, StudentDetails, YearKey }
import ./reset
import ./roles { Role }
import ./roster
import ./students
import ./year_publishing { YearStatus }

// ## The server

// Starts the server and runs a scene.
pub fn play(scene: fn()) { play_in_zone("UTC0", scene) }

pub fn play_in_zone(zone: Str, scene: fn()) {
  scenarios.run(main.main, settings: settings_in(zone), scene)
}

// `earlier` saves rows that only an earlier release could have. It runs when the scene calls
// `upgrade`, in place of the server.
pub fn play_with_earlier_release(earlier: concurrent fn() -> u8, scene: fn()) {
  scenarios.run(
    () => if Env.get("RELEASE") == "earlier" { earlier() } else { main.main() },
    settings: settings_in("UTC0"),
    scene,
  )
}

// Stops the server, runs the earlier release on the folder `data`, and starts the server on that.
pub fn upgrade(data: Str = "data") {
  scenarios.kill()
  scenarios.start(["RELEASE=earlier", "DATA={data}"])
  scenarios.start(["RELEASE=this"])
}

fn settings_in(zone: Str) -> List<Text> {
  [
    "ADMIN_EMAIL=director@example.com",
    "ADMIN_PASSWORD=a-password",
    "SMTP={scenarios.mail_relay_address("smtp")}",
    "TZ={zone}",
    "MAIL_FROM=app@example.com",
    "SITE_URL=https://app.example",
  ]
}

// ## People

// The settings in `play` add a director, who is `signed_in("director")`.
pub fn signed_in(name: Str) -> TestClient {
  signing_in = Server.account.sign_in("{name.lower_ascii()}@example.com", "a-password")
  as_user(name).with_login(anonymous().post_call(signing_in))
}

// Returns someone whom the director has invited, and their account's id.
pub fn invited(name: Str, role: Role = :tutor) -> (TestClient, Text) {
  (director, since) = (signed_in("director"), checkpoint())
  director.send(Server.people.invite(name, "{name.lower_ascii()}@example.com", role))
  anonymous().send(Server.reset.set_password(mailed_code(name, since), "a-password"))
  (signed_in(name), id_of(director, name))
}

pub fn id_of(staff: TestClient, name: Str) -> Text {
  everyone = staff.send(Server.people.list())
  copy (everyone.first_where(it => it.email == "{name.lower_ascii()}@example.com")
    else panic("not listed")).id
}

// Returns the code in the newest mail to them, which starts with a link that ends in it.
pub fn mailed_code(name: Str, since: Checkpoint) -> Text {
  to_them: Text = "MAIL {name.lower_ascii()}@example.com"
  expect becomes_true(20s, () => not since.outgoing_calls(to_them).is_empty())
  line = copy last_as_reply(since.outgoing_calls(to_them)).body.lines()[0]
  Text(line.cut('#').1 else line)
}

pub fn sign_in_by_form(tab: BrowserTab, name: Str, password: Str) {
  tab.type("Email", "{name.lower_ascii()}@example.com")
  tab.type("Password", password)
  tab.click("Sign in")
}

// ## Plain values

pub fn day(text: Str) -> time.Date { time.Date.parse(text) else panic("not a date") }

// Scenes start on 2027-03-01, so by default the exam is over.
const usual_exam_date = "2026-06-01"

pub fn class_named(name: Name, exam_date: Str = usual_exam_date) -> ClassDetails {
  ClassDetails { name, exam: "Bar exam", exam_date: day(exam_date), target: 75 }
}

pub fn student_named(name: Name) -> StudentDetails { StudentDetails { name } }

pub fn numbered_names(count: Size) -> List<Name> { List.filled_by(count, i => Name("Student {i}")) }

// Nobody has tried to reach the unknown ones.
pub fn results(passed: Size = 0, failed: Size = 0, unknown: Size = 0) -> List<Outcome?> {
  List.filled(passed, some(Outcome.passed))
    + List.filled(failed, some(Outcome.failed))
    + List.filled<Outcome?>(unknown, none)
}

// Of the 12 in the total, from 6 to 10 passed, and 9 are needed.
pub const mixed_results: List<Outcome?> = [
  :passed, :passed, :passed, :passed, :passed, :passed, :failed, :failed,
  :no_answer, :said_absent, :refused, :refused, :absent,
]

pub const bar_2026: YearKey = (2026, "barexam")

pub fn earlier_key(year: Int, exam: Str) -> YearKey {
  (year, unicode.name_key(unicode.words(exam).join(" ")))
}

// ## A school

// It starts with no classes, and with Ann as its only tutor.
pub type School { pub director: TestClient, pub ann: TestClient, pub ann_id: Text }

pub fn School.new() -> School {
  (director, (ann, ann_id)) = (signed_in("director"), invited("Ann"))
  School { director, ann, ann_id }
}

// A class, and the students that it was set up with, in order.
pub data TestClass { id: Text, student_ids: List<Text> }

// Adds a class whose follow-up hasn't started. The tutor is Ann by default.
pub fn School.draft(
  self,
  name: Name,
  students: [Name],
  exam: Name = "Bar exam",
  date: Str = usual_exam_date,
  tutor_id: Str? = none,
) -> TestClass {
  id = @director.send(Server.classes.add(ClassDetails { ..class_named(name, date), exam }))
  if not students.is_empty() {
    newcomers = students.map(it => student_named(it))
    @director.send(Server.roster.add(id, tutor_id else @ann_id, newcomers))
  }

  TestClass { student_ids: ids_in(@director, id), id }
}

// The same, but follow-up has started, and there's a numbered student for each outcome. Nobody has
// tried one whose outcome is none.
pub fn School.class(
  self,
  name: Name,
  outcomes: [Outcome?],
  exam: Name = "Bar exam",
  date: Str = usual_exam_date,
  tutor_id: Str? = none,
) -> TestClass {
  class = @draft(name, numbered_names(outcomes.size), exam: exam, date: date, tutor_id: tutor_id)
  start_class(@director, class.id)
  for i, id in class.student_ids {
    if outcomes[i] is some(outcome) { report(@recorder(tutor_id), id, outcome) }
  }

  class
}

// Adds Winter, whose follow-up has started, and in which Ann has yet to try these students.
pub fn School.class_of(self, students: [Name]) -> TestClass {
  class = @draft("Winter", students)
  start_class(@director, class.id)
  class
}

// Adds one more student to a class whose follow-up has started, and records this outcome.
pub fn School.add_late(self, class_id: Str, outcome: Outcome, tutor_id: Str? = none) {
  position = ids_in(@director, class_id).size
  late = student_named(Name("Late {position}"))
  @director.send(Server.roster.add(class_id, tutor_id else @ann_id, [late]))
  report(@recorder(tutor_id), ids_in(@director, class_id)[position], outcome)
}

// Ann records her own students' results, and the director anyone else's.
fn School.recorder(self, tutor_id: Str?) -> TestClient {
  if tutor_id is none { @ann } else { @director }
}

// Each student's entries, oldest first.
pub fn School.histories(self, class: TestClass) -> List<Text> {
  class.student_ids.map(id => {
    history = @director.send(Server.students.one(id)).history
    history.reversed().map(entry => "{entry.author}: {entry.outcome.name}").join(", ")
  })
}

pub fn School.edit_class(self, id: Str, change: fn(edit ClassDetails)) {
  seen = @director.send(Server.classes.one(id)).details
  var details = copy seen
  change(edit details)
  _ = @director.send(Server.classes.update(id, Edit.of(seen, details)))
}

// These pool to 40–65%. Spring's students have the same names as Autumn's first eleven.
pub fn School.spring_and_autumn(self) -> (TestClass, TestClass) {
  spring = @class("Spring", results(passed: 6, failed: 2, unknown: 2) + [:absent])
  outcomes = results(passed: 10, failed: 12, unknown: 8)
  (spring, @class("Autumn", outcomes, exam: "bar  EXAM", date: "2026-12-31"))
}

// ## Classes and students

pub fn start_class(director: TestClient, id: Str) {
  director.send(Server.classes.start_follow_up(Seen.of(director.send(Server.classes.one(id)))))
}

pub fn names_in(viewer: TestClient, class_id: Str) -> List<Text> {
  viewer.send(Server.roster.of_class(class_id)).map(row => row.name)
}

pub fn ids_in(viewer: TestClient, class_id: Str) -> List<Text> {
  viewer.send(Server.roster.of_class(class_id)).map(row => row.id)
}

pub fn standing_of(viewer: TestClient, id: Str) -> Standing {
  viewer.send(Server.students.one(id)).standing
}

pub fn report(
  tutor: TestClient,
  id: Str,
  outcome: Outcome,
  note: Note = "They told me.",
  next_try: time.Date? = none,
) {
  tutor.send(Server.contacts.record(Seen.of(standing_of(tutor, id)), outcome, note, next_try))
}

pub fn ticks_on(viewer: TestClient, ids: [Text]) -> Seen<List<Standing>> {
  Seen.of(ids.map(id => standing_of(viewer, id)))
}

pub fn mark(tutor: TestClient, ids: [Text]) -> Int {
  tutor.send(Server.contacts.mark_passed(ticks_on(tutor, ids)))
}

// ## Publishing

pub fn class_status(director: TestClient, class_id: Str) -> Status {
  director.send(Server.publishing.status(class_id))
}

pub fn publish_class(director: TestClient, class_id: Str) {
  director.send(Server.publishing.publish(Seen.of(class_status(director, class_id))))
}

pub fn take_class_down(director: TestClient, class_id: Str) {
  director.send(Server.publishing.take_down(Seen.of(class_status(director, class_id))))
}

pub fn public_ranges() -> List<Text> {
  anonymous().send(Server.public_page.ranges()).map(it => {
    "{it.figures.class_name} {it.figures.range.low}-{it.figures.range.high} on {it.day}"
  })
}

pub fn year_status(director: TestClient, year: YearKey = bar_2026) -> YearStatus {
  director.send(Server.year_publishing.status(year))
}

pub fn publish_year(director: TestClient, year: YearKey = bar_2026) {
  director.send(Server.year_publishing.publish(Seen.of(year_status(director, year: year))))
}

pub fn take_year_down(director: TestClient, year: YearKey = bar_2026) {
  director.send(Server.year_publishing.take_down(Seen.of(year_status(director, year: year))))
}

pub fn public_years() -> List<Text> {
  anonymous().send(Server.public_page.years()).map(it => {
    YearFigures { exam, year, range, total, class_count, .. } = it.figures
    "{exam} {year}: {range.low}-{range.high} of {total} in {class_count} on {it.day}"
  })
}

pub fn open_year(school: School) -> BrowserTab {
  school.director.open_tab("/years/2026?exam=bar+exam")
}
