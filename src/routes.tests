// Runs generated actions on the server and on a plain list of one class's students, and compares
// what everyone is sent. The list is written from NOTES.md, and shares no code with the server.
import server/scenarios { TestClient, anonymous, kill, start }
import ../share/outcomes { Outcome }
import ../share/rates { Tally }
import ./follow_up { Pile }
import ./helpers {
  School, ids_in, invited, numbered_names, play, publish_class, report, student_named,
  take_class_down, ticks_on,
}
import ./records

with scenarios

type Tutor = ann | bo | nobody
type Position = Int where 0 <= it < 7

type Action =
  | record(Position, Outcome)
  | mark_passed(Tutor, Position, Position)
  | assign(Position, Tutor)
  | add_late(Tutor)
  | publish
  | publish_while_ann_directs
  | take_down
  | crash

type Actions = List<Action> where it.size <= 12

data ModelStudent { id: Text, tutor: Tutor, outcome: Outcome }

// The numbers that a visitor reads.
data ModelFigures { low: Int, high: Int, total: Int, unknown: Int, absent: Int }

fn having(students: [ModelStudent], outcome: Outcome) -> Size {
  students.count(it => it.outcome == outcome)
}

fn in_total(students: [ModelStudent]) -> Int { students.size - having(students, :absent) }

fn model_tally(students: [ModelStudent]) -> Tally {
  Tally {
    passed: having(students, :passed),
    failed: having(students, :failed),
    absent: having(students, :absent),
    refused: having(students, :refused),
    waiting: students.count(it => it.outcome is :no_answer | :said_absent),
  }
}

fn may_publish(students: [ModelStudent], checked: [Tutor]) -> Bool {
  if students.count(it => it.outcome is :passed | :failed) < 5 { return false }
  if having(students, :passed) == 0 { return false }
  checked.all(tutor => {
    others = students.filter(it => it.tutor != tutor)
    having(others, :failed) == 0 or having(others, :passed) > 0
  })
}

fn model_figures(students: [ModelStudent]) -> ModelFigures {
  (total, passed, failed) =
    (in_total(students), having(students, :passed), having(students, :failed))
  ModelFigures {
    low: 100 * passed / total,
    high: 100 - 100 * failed / total,
    total,
    unknown: total - passed - failed,
    absent: students.size - total,
  }
}

fn compare_tutor(client: TestClient, tutor: Tutor, class_id: Str, model: [ModelStudent]) {
  (own, others) = (model.filter(it => it.tutor == tutor), model.filter(it => it.tutor != tutor))
  rows = Pile.all.flat_map(pile => client.send(Server.follow_up.list(pile)).rows)
  expect rows.map(it => "{it.id} {it.outcome.name}").sorted()
    == own.map(it => "{it.id} {it.outcome.name}").sorted()
  sizes = client.send(Server.follow_up.list(:due)).sizes
  expect sizes.due + sizes.later + sizes.settled == own.size

  summaries = client.send(Server.classes.list())
  expect summaries.size == min(own.size, 1)
  summary = summaries.first() else return
  expect ids_in(client, class_id) == own.map(it => it.id)
  expect summary.is_whole_class == others.is_empty() and summary.tally == model_tally(own)
}

// Ann begins with all seven students, of whom two have passed and three have failed.
fn agrees_with_model(actions: [Action]) {
  play(() => {
    (school, (bo, bo_id)) = (School(), invited("Bo"))
    class = school.class_of(numbered_names(7))
    (director, class_id) = (copy school.director, copy class.id)
    tutor_ids: List<Text> = [copy school.ann_id, bo_id, ""]
    clients = [copy school.ann, bo, copy director]
    var model = class.student_ids.map(id => ModelStudent { id, tutor: :ann, outcome: :no_answer })
    var on_show = List<ModelFigures>(), was_published = false
    opening: List<Action> = [
      :record(0, :passed), :record(1, :failed), :record(2, :passed), :record(3, :failed),
      :record(4, :failed),
    ]
    for action in opening + actions {
      match action {
        :record(at, outcome) => {
          report(clients[Int(model[at].tutor)], model[at].id, outcome)
          model[at].outcome = outcome
        }
        :mark_passed(tutor, from, to) => {
          // The director takes the place of nobody, and may mark anyone.
          positions = [from, to]
          ticked = ticks_on(director, positions.map(at => model[at].id))
          marking = Server.contacts.mark_passed(ticked)
          if tutor is :nobody or positions.all(at => model[at].tutor == tutor) {
            passes = having(model, :passed)
            for at in positions {
              if model[at].outcome is not :failed | :absent { model[at].outcome = :passed }
            }

            expect clients[Int(tutor)].send(marking) == having(model, :passed) - passes
          } else {
            expect clients[Int(tutor)].send(marking) fails e and e.kind is :not_found
          }
        }
        :assign(at, tutor) => {
          director.send(Server.roster.assign([copy model[at].id], tutor_ids[Int(tutor)]))
          model[at].tutor = tutor
        }
        :add_late(tutor) => {
          late = student_named(records.Name("Late {model.size}"))
          director.send(Server.roster.add(class_id, tutor_ids[Int(tutor)], [late]))
          id = copy ids_in(director, class_id)[model.size]
          model.push(ModelStudent { id, tutor, outcome: :no_answer })
        }
        :publish | :publish_while_ann_directs => {
          ann_directs = action is :publish_while_ann_directs
          if ann_directs {
            director.send(Server.people.set_role(tutor_ids[0], :director))
          }

          checked: List<Tutor> = if ann_directs { [:bo] } else { [:ann, :bo] }
          if may_publish(model, checked) {
            publish_class(director, class_id)
            on_show = [model_figures(model)]
            was_published = true
          } else {
            expect publish_class(director, class_id) fails e and e.kind is :invalid
          }

          if ann_directs { director.send(Server.people.set_role(tutor_ids[0], :tutor)) }
        }
        :take_down => if was_published {
          take_class_down(director, class_id)
          on_show.clear()
        }
        :crash => {
          kill()
          start([])
        }
      }

      expect director.send(Server.classes.one(class_id)).tally == model_tally(model)
      for tutor in [Tutor.ann, :bo] { compare_tutor(clients[Int(tutor)], tutor, class_id, model) }
      expect on_show == anonymous().send(Server.public_page.ranges()).map(it => ModelFigures {
        low: it.figures.range.low,
        high: it.figures.range.high,
        total: it.figures.total,
        unknown: it.figures.unknown,
        absent: it.figures.absent,
      })
    }
  })
}

test "the server agrees with a plain list of students" (actions: Actions) {
  set_time_limit(2m)
  agrees_with_model(actions)
}

// Generated actions seldom get this far.
test "it still agrees as a class crosses each limit on its totals, and crosses back" {
  set_time_limit(2m)
  agrees_with_model([
    :assign(6, :bo), :publish, :record(6, :failed), :publish, :record(2, :absent),
    :record(3, :absent), :add_late(:ann), :assign(6, :ann), :publish, :record(5, :failed), :publish,
    :record(0, :failed), :publish, :record(1, :passed), :publish,
    :record(4, :absent), :record(5, :absent), :publish, :take_down, :crash,
  ])
}

test "it still agrees as the class's passes move from one tutor to the other" {
  set_time_limit(2m)
  agrees_with_model([
    :assign(1, :nobody), :publish, :publish_while_ann_directs, :assign(0, :bo), :publish,
    :assign(2, :bo), :publish, :publish_while_ann_directs, :record(5, :passed), :publish,
  ])
}
