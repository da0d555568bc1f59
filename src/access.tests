import calls { Edit, Seen }
import server/access_test { Customer }
import server/request_search
import server/scenarios { Reply, TestClient, anonymous }
import server/two_worlds
import ../share/outcomes { Outcome }
import ./contacts { Standing }
import ./helpers {
  School, class_named, class_status, id_of, ids_in, invited, mark, numbered_names, play,
  publish_class, publish_year, report, signed_in, standing_of, start_class, student_named,
  take_class_down, take_year_down,
}
import ./records
import ./students { WaysToReach }
import ./public_page
import ./years
import ./roster
import ./publishing
import ./people
import ./classes

with scenarios

// This fails if a tutor can see or change what's another's, or use what's only for directors. It
// finds each export by itself.
test "each route keeps tutors apart" {
  set_time_limit(5m)
  access_test.run(play, set_up_tutor, [
    :shared("/_calls/reset/*"), :shared_reply("/_calls/public_page/*"),
  ])
}

test "no request breaks a rule or panics" (seed: request_search.Seed) {
  set_time_limit(10m)
  request_search.run(play, seed, set_up_tutor, requests: 200)
}

// ## Secrets
// Each of these plays a scene twice, changing only a secret, and fails if any route then sends an
// outsider something different.

test "a tutor can't tell how a colleague's student did, in a small class that they share" {
  set_time_limit(5m)
  two_worlds.run(play, worlds => {
    (school, (bo, bo_id)) = (School(), invited("Bo"))
    class = school.class_of(["Sam", "Tia"])
    school.director.send(Server.roster.assign(class.student_ids[1..], bo_id))
    sam = standing_of(school.ann, class.student_ids[0])
    _ = worlds.secretly_either(
      owner: school.ann,
      outsiders: [copy bo, anonymous()],
      () => post_outcome(school.ann, sam, :passed),
      () => post_outcome(school.ann, sam, :failed),
    )

    pry(bo, sam)
  })
}

test "a tutor can't tell that all five of a colleague's students failed" {
  set_time_limit(5m)
  otherwise = each(Outcome.passed, :refused)
  two_worlds.run(play, worlds => {
    (school, (bo, bo_id)) = (School(), invited("Bo"))
    class = school.class_of(numbered_names(8))
    school.director.send(Server.roster.assign(class.student_ids[3..], bo_id))
    standings = class.student_ids[3..].map(id => standing_of(bo, id))
    _ = worlds.secretly_either(
      owner: bo,
      outsiders: [copy school.ann, anonymous()],
      () => post_for_all(bo, standings, :failed),
      () => post_for_all(bo, standings, otherwise),
    )

    pry(school.ann, standings[0])
  })
}

// Hers was the class's last unknown result, so any change in its totals would be that student's.
test "a tutor can't tell how a student did after handing them over" {
  set_time_limit(5m)
  two_worlds.run(play, worlds => {
    school = School()
    class =
      school.class("Winter", [:passed, :failed, :passed, :passed, :passed, :passed, :no_answer])
    (bo, bo_id) = invited("Bo")
    school.director.send(Server.roster.assign(class.student_ids[..5], bo_id))
    school.director.send(Server.roster.assign(class.student_ids[6..], bo_id))
    last = standing_of(bo, class.student_ids[6])
    _ = worlds.secretly_either(
      owner: bo,
      outsiders: [copy school.ann, anonymous()],
      () => post_outcome(bo, last, :failed),
      () => post_outcome(bo, last, :passed),
    )

    pry(school.ann, last)
  })
}

test "a class's totals and its published range don't tell who it was that failed" {
  set_time_limit(5m)
  two_worlds.run(play, worlds => {
    (school, (bo, bo_id)) = (School(), invited("Bo"))
    class = school.class_of(["Sam", "Tia", "Uma", "Vic", "Wes", "Xan", "Yan"])
    school.director.send(Server.roster.assign(class.student_ids[6..], bo_id))
    for id in class.student_ids[2..6] { report(school.ann, id, :passed) }
    (sam, tia) =
      (standing_of(school.ann, class.student_ids[0]), standing_of(school.ann, class.student_ids[1]))
    _ = worlds.secretly_either(
      owner: school.ann,
      outsiders: [copy bo, anonymous()],
      () => post_outcome(school.ann, sam, :failed),
      () => post_outcome(school.ann, tia, :failed),
    )

    publish_class(school.director, class.id)
    pry(bo, sam)
  })
}

fn post_outcome(tutor: TestClient, standing: Standing, outcome: Outcome) -> Reply {
  tutor.post_call(Server.contacts.record(Seen.of(standing), outcome, "", none))
}

// A tutor can read the public page too, and subtract their own students from what it says.
test "a director who publishes whenever they can doesn't tell a tutor how many others failed" {
  set_time_limit(5m)
  two_worlds.run(play, worlds => {
    (school, (bo, bo_id)) = (School(), invited("Bo"))
    class = school.class_of(numbered_names(7))
    school.director.send(Server.roster.assign(class.student_ids[5..], bo_id))
    for id in class.student_ids[..4] { report(school.ann, id, :passed) }
    report(school.ann, class.student_ids[4], :failed)
    report(bo, class.student_ids[5], :failed)
    last = standing_of(bo, class.student_ids[6])
    _ = worlds.secretly_either(
      owner: bo,
      outsiders: [copy school.ann, anonymous()],
      () => post_outcome(bo, last, :failed),
      () => post_outcome(bo, last, :refused),
    )

    status = class_status(school.director, class.id)
    _ = school.director.post_call(Server.publishing.publish(Seen.of(status)))
    pry(school.ann, last)
  })
}

// Returns the last reply.
fn post_for_all(tutor: TestClient, standings: [Standing], outcome: Outcome) -> Reply {
  for standing in standings[1..] {
    expect post_outcome(tutor, standing, outcome).status() == 200
  }

  post_outcome(tutor, standings[0], outcome)
}

// Sends the writes that would test a guess about someone else's student.
fn pry(outsider: TestClient, guess: Standing) {
  expect post_outcome(outsider, guess, :passed).status() == 404
  expect outsider.post_call(Server.contacts.mark_passed(Seen.of([guess]))).status() == 404
  change =
    Edit.of(WaysToReach { phone: "", email: "" }, WaysToReach { phone: "555 0101", email: "" })
  expect outsider.post_call(Server.students.update(guess.student_id, change)).status() == 404
}

test "only directors can tell what a colleague's email address is" {
  set_time_limit(5m)
  two_worlds.run(play, worlds => {
    (director, (bo, _)) = (signed_in("director"), invited("Bo"))
    _ = worlds.secretly_either(
      owner: director,
      outsiders: [bo, anonymous()],
      () => director.post_call(Server.people.invite("Ann", "ann@example.com", :tutor)),
      () => director.post_call(Server.people.invite("Ann", "amy@example.com", :tutor)),
    )
  })
}

// ## The set-up

// This is called for each of two tutors, on one server.
fn set_up_tutor(name: Str) -> Customer {
  ((tutor, tutor_id), (signed_out, _)) = (invited(name), invited("old-{name}"))
  expect signed_out.post("/_calls/sign_out", "").status() == 204
  (director, (leaver, leaver_id)) = (signed_in("director"), invited("left-{name}", :director))

  // The search seldom makes up one of these that works.
  director.send(Server.people.invite("Guest of {name}", "guest-{name}@example.com", :tutor))
  director.send(Server.people.set_role(id_of(director, "guest-{name}"), :director))
  school_name = director.send(Server.public_page.school_name())
  _ = director.send(
    Server.publishing.rename_school(Edit.of(school_name, records.Name("{school_name}!")))
  )

  // These calls only work on a class that hasn't started.
  draft_id = class_of_five(director, tutor_id, "next {name}")
  draft_ids = ids_in(director, draft_id)
  namesakes = [
    records.StudentDetails { name: records.Name("Student 4 of next {name}"), phone: "555 0101" },
  ]
  shown = director.send(Server.roster.clashes(draft_id, namesakes))
  director.send(Server.roster.add(draft_id, tutor_id, namesakes, shown))
  spare_id = class_of_five(director, tutor_id, "spare {name}")
  director.send(Server.classes.delete(Seen.of(director.send(Server.classes.one(spare_id)))))

  class_id = class_of_five(director, tutor_id, name)
  start_class(director, class_id)
  expect mark(tutor, ids_in(tutor, class_id)[..2]) == 2
  for id in ids_in(tutor, class_id) { report(tutor, id, :passed, note: "Note of {name}") }
  publish_class(director, class_id)
  take_class_down(director, class_id)
  publish_class(director, class_id)

  // The class needs an exam of its own, or those that haven't started would hold its year up.
  details = director.send(Server.classes.one(class_id)).details
  moved = records.ClassDetails { ..details, exam: records.Name("Exam of {name}") }
  year = records.year_of(director.send(Server.classes.update(class_id, Edit.of(details, moved))))
  _ = director.send(Server.years.set_target(year, Edit.of(none, 60)))
  _ = director.send(Server.years.one(year))
  publish_year(director, year: year)
  take_year_down(director, year: year)
  publish_year(director, year: year)

  // This only works once, so it has to come last for the other tutor to be made to try it.
  director.send(Server.roster.remove(draft_ids[..2]))

  Customer {
    people: [tutor],
    staff: [copy director],
    staff_only: only_for_directors,
    refused: [(signed_out, "/_calls/account/me")],
    leavers: [(leaver, director.new_call(Server.people.set_disabled(leaver_id, true)))],
  }
}

const only_for_directors: List<Text> = [
  "/_calls/classes/* except /_calls/classes/list /_calls/classes/one",
  "/_calls/people/*",
  "/_calls/publishing/*",
  "/_calls/roster/* except /_calls/roster/of_class",
  "/_calls/timeline/*",
  "/_calls/workload/*",
  "/_calls/year_publishing/*",
  "/_calls/years/*",
]

fn class_of_five(director: TestClient, tutor_id: Str, name: Str) -> Text {
  id = director.send(Server.classes.add(class_named("Class of {name}")))
  students = List.filled_by(5, i => student_named(records.Name("Student {i} of {name}")))
  director.send(Server.roster.add(id, tutor_id, students))
  id
}
