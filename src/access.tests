import server/access_test { Customer }
import server/scenarios { anonymous }
import server/two_worlds
import ./account { signed_in }
import ./classes { class_named, start_class }
import ./contacts { report }
import ./main { play }
import ./people { invited }
import ./publishing { publish_class }
import ./records
import ./roster { ids_in, student_named }

with scenarios

// This fails if a tutor can see or change what's another's, or use what's only for directors. It
// finds each export by itself.
test "each route keeps tutors apart" {
  set_time_limit(5m)
  access_test.run(play, set_up_tutor, [
    :shared("/_calls/reset/*"), :shared_reply("/_calls/public_page/*"),
  ])
}

// This plays a scene twice, changing only a secret, and fails if any route then sends an outsider
// something different.
test "only directors can tell what a colleague's email address is" {
  set_time_limit(5m)
  two_worlds.run(play, worlds => {
    (director, (bo, _)) = (signed_in("director"), invited("bo"))
    _ = worlds.secretly_either(
      owner: director,
      outsiders: [bo, anonymous()],
      () => director.post_call(Server.people.invite("Ann", "ann@example.com", :tutor)),
      () => director.post_call(Server.people.invite("Ann", "amy@example.com", :tutor)),
    )
  })
}

// This is called for each of two tutors, on one server.
fn set_up_tutor(name: Str) -> Customer {
  ((tutor, tutor_id), (signed_out, _)) = (invited(name), invited("old-{name}"))
  expect signed_out.post("/_calls/sign_out", "").status() == 204
  (director, (leaver, leaver_id)) = (signed_in("director"), invited("left-{name}", :director))
  class_id = director.send(Server.classes.add(class_named("Class of {name}")))
  director.send(
    Server.roster.add(
      class_id,
      tutor_id,
      List.filled_by(5, i => student_named(records.Name("Student {i} of {name}"))),
    )
  )
  start_class(director, class_id)
  report(tutor, ids_in(tutor, class_id)[0], :no_answer, note: "Note of {name}")
  publish_class(director, class_id)
  draft_id = director.send(Server.classes.add(class_named("Next class of {name}")))
  drafted = [
    student_named("One of {name}"),
    student_named("Two of {name}"),
    student_named("Three of {name}"),
  ]
  director.send(Server.roster.add(draft_id, tutor_id, drafted))
  director.send(Server.roster.remove(ids_in(director, draft_id)[..2]))
  Customer {
    people: [tutor],
    staff: [copy director],
    staff_only: [
      "/_calls/people/*",
      "/_calls/workload/*",
      "/_calls/publishing/*",
      "/_calls/roster/* except /_calls/roster/of_class",
      "/_calls/classes/* except /_calls/classes/list /_calls/classes/one",
    ],
    refused: [(signed_out, "/_calls/account/me")],
    leavers: [(leaver, director.new_call(Server.people.set_disabled(leaver_id, true)))],
  }
}
