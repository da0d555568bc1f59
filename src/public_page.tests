// Publishes a year and its classes from fixed records, in a generated order, and subtracts as a
// reader would. The model knows only what mustn't be learned, and shares no code with the server.
import server/scenarios { anonymous }
import ../share/outcomes { Outcome }
import ../share/public_figures { YearFigures }
import ./helpers { School, invited, play, publish_class, publish_year }
import ./roster

with scenarios

type Teacher = ann | bo | nobody
type ClassNumber = Int where 0 <= it < 3
data Pupil { class: ClassNumber, teacher: Teacher, outcome: Outcome }
type Pupils = List<Pupil> where it.size <= 8

type Step = year | class(ClassNumber)
type Steps = List<Step> where it.size <= 4

const every_step: List<Step> = [:class(0), :year, :class(1), :class(2)]

fn have_only_failures(group: [Pupil]) -> Bool {
  group.any(it => it.outcome is :failed) and not group.any(it => it.outcome is :passed)
}

fn tells_someone(group: [Pupil]) -> Bool {
  have_only_failures(group)
    or [Teacher.ann, :bo].any(
      reader => have_only_failures(group.filter(it => it.teacher != reader))
    )
}

fn check_order(pupils: [Pupil], steps: [Step]) {
  play(() => {
    school = School()
    tutor_ids: List<Text> = [copy school.ann_id, invited("Bo").1, ""]
    var class_ids = List<Text>(), done = List<Step>()
    for number in 0..3 {
      listed = pupils.filter(it => it.class == number)
      outcomes = listed.map(it => if it.outcome is :no_answer { none } else { some(it.outcome) })
      class = school.class(Name("Class {number}"), outcomes)
      for i, student_id in class.student_ids {
        school.director.send(
          Server.roster.assign([copy student_id], tutor_ids[Int(listed[i].teacher)])
        )
      }

      class_ids.push(class.id)
    }

    for step in steps {
      group = pupils.filter(it => step is :year or step == :class(it.class))
      read = done + [step]
      left_over = pupils.filter(it => not read.has(:class(it.class)))
      is_harmless = group.count(it => it.outcome is :passed | :failed) >= 5
        and not tells_someone(group)
        and not (read.has(:year) and tells_someone(left_over))
      if is_harmless {
        take_step(school, class_ids, step)
        done.push(step)
      } else {
        expect take_step(school, class_ids, step) fails e and e.kind is :invalid
      }
    }

    shown = anonymous().send(Server.public_page.years())
    expect shown.size == if done.has(:year) { 1 } else { 0 }
    for entry in shown {
      YearFigures { range, total, unknown, absent, .. } = entry.figures
      passed = pupils.count(it => it.outcome is :passed)
      failed = pupils.count(it => it.outcome is :failed)
      expect absent == pupils.count(it => it.outcome is :absent) and total == pupils.size - absent
      expect unknown == total - passed - failed
      expect range.low == 100 * passed / total and range.high == 100 - 100 * failed / total
    }
  })
}

fn take_step(school: School, class_ids: [Text], step: Step) {
  match step {
    :year => publish_year(school.director)
    :class(number) => publish_class(school.director, class_ids[number])
  }
}

// Two classes are large enough to publish, and the third has one student.
fn pupils_of(teachers: (Teacher, Teacher, Teacher), last: Outcome) -> List<Pupil> {
  List.filled(5, Pupil { class: 0, teacher: teachers.0, outcome: :passed })
    + List.filled(5, Pupil { class: 1, teacher: teachers.1, outcome: :passed })
    + [Pupil { class: 2, teacher: teachers.2, outcome: last }]
}

test "in any order, a range is refused just when it would leave someone with only failures" (
  teachers: (Teacher, Teacher, Teacher),
  has_failure: Bool,
  more: Pupils,
  steps: Steps,
) {
  set_time_limit(2m)
  last = if has_failure { Outcome.failed } else { :no_answer }
  check_order(pupils_of(teachers, last) + more, steps + every_step)
}

test "whichever of three ranges comes last is the one that's refused" {
  set_time_limit(2m)
  first = each(0..3)
  anns_pass = Pupil { class: 2, teacher: :ann, outcome: each(:passed, :no_answer) }
  check_order(pupils_of((:ann, :bo, :bo), :failed) + [anns_pass], every_step[first..] + every_step)
}
