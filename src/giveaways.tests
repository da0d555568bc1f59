// Ann has one student, who passed, and Bo has these.
fn ann_and(others: [Outcome]) -> List<Mark> {
  var marks = others.map(outcome => (Text("bo"), outcome))
  marks.push(("ann", :passed))
  marks
}

fn ann_sees_totals(others: [Outcome]) -> Bool { may_see_totals(ann_and(others), "ann") }

test ann_sees_totals {
  []                                   => true
  [:passed, :failed, :refused, :said_absent, :no_answer] => true
  [:passed, :failed, :passed, :failed] => false
  [:passed, :failed, :passed, :failed, :absent] => false
  [:failed, :failed, :failed, :failed, :failed] => false
  [:failed, :failed, :failed, :failed, :no_answer] => false
  [:passed, :passed, :passed, :passed, :passed] => false
  [:no_answer, :no_answer, :no_answer, :no_answer, :no_answer] => false
}

test "someone with no student in a class doesn't get its totals" {
  expect not may_see_totals(ann_and([:passed, :failed, :passed, :failed, :passed]), "cy")
  expect not may_see_totals([], "cy")
}

fn ann_could_tell(others: [Outcome]) -> Bool { could_tell(ann_and(others), "ann") }

test ann_could_tell {
  []                                   => false
  [:failed]                            => true
  [:passed]                            => true
  [:absent]                            => true
  [:refused, :said_absent, :no_answer] => false
  [:passed, :failed, :passed, :failed, :absent] => true
  [:failed, :failed, :failed, :failed, :failed, :absent] => true
  [:failed, :failed, :failed, :failed, :refused] => false
  [:passed, :passed, :passed, :passed, :passed] => false
}

test "each tutor is asked about, but having no tutor isn't one" {
  five: List<Outcome> = [:passed, :failed, :passed, :failed, :passed]
  expect tutor_who_could_tell(ann_and(five)) == "bo"
  expect tutor_who_could_tell(ann_and(five).reversed()) == "bo"

  var unassigned = five.map(outcome => (Text(""), outcome))
  unassigned.push(("ann", :passed))
  expect tutor_who_could_tell(unassigned) is none
}

test "a class in which everyone passed tells a tutor no more than it does a visitor" {
  expect tutor_who_could_tell(ann_and([:passed, :passed, :passed, :passed])) is none
}
