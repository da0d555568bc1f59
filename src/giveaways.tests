// Ann has one student, who passed, and Bo has these.
fn ann_and(others: [Outcome]) -> List<Mark> {
  var marks = others.map(outcome => (Text("bo"), outcome))
  marks.push(("ann", :passed))
  marks
}

fn ann_could_tell(others: [Outcome]) -> Bool { could_tell(ann_and(others), "ann") }

test ann_could_tell {
  []                                   => false
  [:failed]                            => true
  [:passed]                            => true
  [:absent]                            => true
  [:refused, :said_absent, :no_answer] => false
  [:passed, :failed, :passed, :failed, :absent] => true
  [:failed, :failed, :failed, :failed, :failed, :absent] => true
  [:failed, :failed, :failed, :failed, :refused] => false
  [:passed, :passed, :passed, :passed, :passed] => false
}

test "each tutor is asked about, but having no tutor isn't one" {
  five: List<Outcome> = [:passed, :failed, :passed, :failed, :passed]
  expect tutor_who_could_tell(ann_and(five)) == "bo"
  expect tutor_who_could_tell(ann_and(five).reversed()) == "bo"

  var unassigned = five.map(outcome => (Text(""), outcome))
  unassigned.push(("ann", :passed))
  expect tutor_who_could_tell(unassigned) is none
}

test "a class in which everyone passed tells a tutor no more than it does a visitor" {
  expect tutor_who_could_tell(ann_and([:passed, :passed, :passed, :passed])) is none
}
