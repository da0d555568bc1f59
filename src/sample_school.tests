// A school a week into its follow-up, for tests and screenshots that need realistic data.
import server/scenarios { TestClient, wait }
import ../share/outcomes { Outcome }
import ./helpers {
  day, ids_in, invited, publish_class, publish_year, report, signed_in, start_class,
}
import ./records { ClassDetails, Name, StudentDetails }
import ./classes
import ./roster

const first_names: List<Text> = [
  "Amara", "Ben", "Chloe", "Dev", "Elif", "Femi", "Grace", "Hugo", "Ines", "Jonas", "Keiko",
]

const last_names: List<Text> = [
  "Okafor", "Lindqvist", "Marsh", "Patel", "Yilmaz", "Nguyen", "Duarte",
]

const answers: List<Outcome> = [
  :passed, :passed, :no_answer, :passed, :failed, :passed, :refused, :passed, :passed, :absent,
  :passed, :said_absent, :passed,
]

fn sample_student(number: Int) -> StudentDetails {
  (first, last) = (first_names[number % first_names.size], last_names[number % last_names.size])
  StudentDetails {
    name: Name("{first} {last}"),
    phone: records.Phone("020 7946 {(100 + number * 7).zero_pad(4)}"),
    email: records.Address("{first.lower_ascii()}.{last.lower_ascii()}@example.com"),
  }
}

pub type SampleSchool { pub director: TestClient, pub tutor: TestClient, pub class_ids: List<Text> }

pub fn sample_school() -> SampleSchool {
  (director, (tutor, tutor_id), (_, other_id)) =
    (signed_in("director"), invited("Priya"), invited("Marcus"))
  plans = [
    (
      ClassDetails {
        name: "Winter evening",
        exam: "Bar exam",
        exam_date: day("2027-02-10"),
        target: 70,
      },
      26,
    ),
    (
      ClassDetails {
        name: "Winter intensive",
        exam: "Bar exam",
        exam_date: day("2027-02-09"),
        target: 85,
      },
      14,
    ),
    (
      ClassDetails {
        name: "Autumn weekend",
        exam: "Patent agent exam",
        exam_date: day("2026-11-03"),
        target: 60,
      },
      10,
    ),
    (
      ClassDetails {
        name: "Spring evening",
        exam: "Bar exam",
        exam_date: day("2027-05-12"),
        target: 75,
      },
      6,
    ),
  ]

  var class_ids = List<Text>(), listed = 0
  for (details, size) in plans {
    id = director.send(Server.classes.add(details))
    students = List.filled_by(size, i => sample_student(listed + i))
    director.send(Server.roster.add(id, tutor_id, students[..size / 2]))
    director.send(Server.roster.add(id, other_id, students[size / 2..]))
    class_ids.push(id)
    listed += size
  }

  for id in class_ids[..3] { start_class(director, id) }
  rosters = class_ids[..3].map(id => ids_in(director, id))
  for days in 0..7 {
    for student_ids in rosters {
      for i in days..student_ids.size - 2 by 7 {
        recorder = if i < student_ids.size / 2 { copy tutor } else { copy director }
        report(recorder, student_ids[i], answers[i % answers.size], note: "Called after work.")
      }
    }

    if days == 3 or days == 5 {
      for id in class_ids[..2] { publish_class(director, id) }
    }

    wait(24h)
  }

  publish_year(director, year: (2027, "barexam"))
  SampleSchool { director, tutor, class_ids }
}
