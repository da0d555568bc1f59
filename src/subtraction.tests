import calls { Seen }
import server/scenarios
import ../share/outcomes { Outcome }
import ./contacts { report }
import ./main { play }
import ./people { invited }
import ./publishing { Status, publish_class }
import ./records { Name }
import ./roster { ids_in, student_named }
import ./year_publishing { public_years, publish_year, year_status }
import ./years { Office, results }

with scenarios

fn class_status(office: Office, class_id: Str) -> Status {
  office.director.send(Server.publishing.status(class_id))
}

fn take_class_down(office: Office, class_id: Str) {
  office.director.send(Server.publishing.take_down(Seen.of(class_status(office, class_id))))
}

fn record(office: Office, class_id: Str, position: Int, outcome: Outcome) {
  report(office.director, ids_in(office.director, class_id)[position], outcome)
}

// The tutor is Ann by default.
fn add_late(office: Office, class_id: Str, outcome: Outcome, tutor_id: Str? = none) {
  position = ids_in(office.director, class_id).size
  late = student_named(Name("Late {position}"))
  office.director.send(Server.roster.add(class_id, tutor_id else office.ann_id, [late]))
  record(office, class_id, position, outcome)
}

// ## A year's range

test "a year is refused while its rest has only failures, even if the other class was taken down" {
  play(() => {
    office = Office()
    (a, b) =
      (office.class("A", results(passed: 5, failed: 1)), office.class("B", results(unknown: 3)))
    publish_class(office.director, a)
    take_class_down(office, a)
    expect year_status(office.director).offer is :ready(offered)
      and (offered.range.low, offered.range.high) == (55, 89)

    record(office, b, 0, :failed)
    expect publish_year(office.director) fails e
      and e.message
        == "Subtracting classes' ranges from the year's would leave B. Anyone could learn that every known result there is a failure. What would lift this is a known pass there."

    record(office, b, 1, :passed)
    publish_year(office.director)
    expect public_years() == ["Bar exam 2026: 66-78 of 9 in 2 on 2027-03-01"]
  })
}

test "a year is refused while its rest fails the check on tutors" {
  play(() => {
    (office, (_, bo_id)) = (Office(), invited("Bo"))
    publish_class(office.director, office.class("A", results(passed: 5), tutor_id: bo_id))
    b = office.class("B", results(passed: 5))
    add_late(office, b, :failed, tutor_id: bo_id)
    expect publish_year(office.director) fails e
      and e.message
        == "Subtracting classes' ranges from the year's would leave B. Ann could subtract their own students too, and be left with failures and no pass. What would lift this is a known pass there by a student who isn't Ann's."

    add_late(office, b, :passed, tutor_id: bo_id)
    publish_year(office.director)
    expect public_years() == ["Bar exam 2026: 91-92 of 12 in 2 on 2027-03-01"]
  })
}

test "a refusal names every class in the rest, and every tutor concerned" {
  play(() => {
    (office, (_, bo_id)) = (Office(), invited("Bo"))
    publish_class(office.director, office.class("A", results(passed: 5), tutor_id: invited("Cy").1))
    _ = office.class("B", [:failed])
    _ = office.class("C", [:failed], tutor_id: bo_id)
    expect publish_year(office.director) fails e
      and e.message.starts_with("Cy could subtract their own students from a range")
      and e.message.contains("would leave B, C. Anyone could")
      and e.message.ends_with(
        "who isn't Ann's, and a known pass there by a student who isn't Bo's."
      )
  })
}
