import server/access_test { Customer }
import server/scenarios { TestClient, anonymous }
import server/two_worlds
import ./account { signed_in }
import ./classes { class_named, start_class }
import ./contacts { report }
import ./main { play }
import ./people { invited }
import ./publishing { publish_class }
import ./records
import ./roster { ids_in, student_named }

with scenarios

// This fails if a tutor can see or change what's another's, or use what's only for directors. It
// finds each export by itself.
test "each route keeps tutors apart" {
  set_time_limit(5m)
  access_test.run(play, set_up_tutor, [
    :shared("/_calls/reset/*"), :shared_reply("/_calls/public_page/*"),
  ])
}

// This plays a scene twice, changing only a secret, and fails if any route then sends an outsider
// something different.
test "only directors can tell what a colleague's email address is" {
  set_time_limit(5m)
  two_worlds.run(play, worlds => {
    (director, (bo, _)) = (signed_in("director"), invited("bo"))
    _ = worlds.secretly_either(
      owner: director,
      outsiders: [bo, anonymous()],
      () => director.post_call(Server.people.invite("Ann", "ann@example.com", :tutor)),
      () => director.post_call(Server.people.invite("Ann", "amy@example.com", :tutor)),
    )
  })
}

// This is called for each of two tutors, on one server.
fn set_up_tutor(name: Str) -> Customer {
  ((tutor, tutor_id), (signed_out, _)) = (invited(name), invited("old-{name}"))
  expect signed_out.post("/_calls/sign_out", "").status() == 204
  (director, (leaver, leaver_id)) = (signed_in("director"), invited("left-{name}", :director))

  // These calls only work on a class that hasn't started.
  draft_id = class_of_five(director, tutor_id, "next {name}")
  director.send(Server.roster.remove(ids_in(director, draft_id)[..2]))
  spare_id = class_of_five(director, tutor_id, "spare {name}")
  director.send(Server.classes.delete(calls.Seen.of(director.send(Server.classes.one(spare_id)))))

  class_id = class_of_five(director, tutor_id, name)
  start_class(director, class_id)
  report(tutor, ids_in(tutor, class_id)[0], :passed, note: "Note of {name}")
  publish_class(director, class_id)

  Customer {
    people: [tutor],
    staff: [copy director],
    staff_only: only_for_directors,
    refused: [(signed_out, "/_calls/account/me")],
    leavers: [(leaver, director.new_call(Server.people.set_disabled(leaver_id, true)))],
  }
}

const only_for_directors: List<Text> = [
  "/_calls/classes/* except /_calls/classes/list /_calls/classes/one",
  "/_calls/people/*",
  "/_calls/publishing/*",
  "/_calls/roster/* except /_calls/roster/of_class",
  "/_calls/timeline/*",
  "/_calls/workload/*",
]

fn class_of_five(director: TestClient, tutor_id: Str, name: Str) -> Text {
  id = director.send(Server.classes.add(class_named("Class of {name}")))
  students = List.filled_by(5, i => student_named(records.Name("Student {i} of {name}")))
  director.send(Server.roster.add(id, tutor_id, students))
  id
}
