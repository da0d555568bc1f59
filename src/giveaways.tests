// Ann has one student, who passed, and Bo has these.
fn ann_and(others: [Outcome]) -> List<Mark> {
  var marks = others.map(outcome => (Text("bo"), outcome))
  marks.push(("ann", :passed))
  marks
}

fn ann_sees_totals(others: [Outcome]) -> Bool { may_see_totals(ann_and(others), "ann") }

test ann_sees_totals {
  []                                   => true
  [:passed, :failed, :refused, :said_absent, :no_answer] => true
  [:passed, :failed, :passed, :failed] => false
  [:passed, :failed, :passed, :failed, :absent] => false
  [:failed, :failed, :failed, :failed, :failed] => false
  [:failed, :failed, :failed, :failed, :no_answer] => false
  [:passed, :passed, :passed, :passed, :passed] => false
  [:no_answer, :no_answer, :no_answer, :no_answer, :no_answer] => false
}

test "someone with no student in a class doesn't get its totals" {
  expect not may_see_totals(ann_and([:passed, :failed, :passed, :failed, :passed]), "cy")
  expect not may_see_totals([], "cy")
}
