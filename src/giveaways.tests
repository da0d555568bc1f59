// Ann has one student, who passed, and Bo has these.
fn ann_and(others: [Outcome]) -> List<Mark> {
  var marks = others.map(outcome => (Text("bo"), outcome))
  marks.push(("ann", :passed))
  marks
}

fn ann_could_tell(others: [Outcome]) -> Bool { could_tell(ann_and(others), "ann") }

test ann_could_tell {
  []                                   => false
  [:failed]                            => true
  [:passed]                            => false
  [:absent]                            => false
  [:failed, :passed]                   => false
  [:refused, :said_absent, :no_answer] => false
  [:passed, :failed, :passed, :failed, :absent] => false
  [:failed, :failed, :failed, :failed, :failed, :absent] => true
  [:failed, :failed, :failed, :failed, :refused] => true
}

test "each tutor is asked about, but having no tutor isn't one" {
  expect tutor_who_could_tell(ann_and([:failed]), []) == "ann"
  expect tutor_who_could_tell(ann_and([:failed]).reversed(), []) == "ann"
  expect tutor_who_could_tell([("", :passed), ("ann", :failed)], []) is none
  expect tutor_who_could_tell([("", :failed), ("ann", :passed)], []) == "ann"
}

test "a director isn't asked about, but their students count among another tutor's others" {
  expect tutor_who_could_tell(ann_and([:failed]), ["ann"]) is none
  expect tutor_who_could_tell(ann_and([:failed]), ["bo"]) == "ann"
}

test "a class in which everyone passed tells a tutor no more than it does a visitor" {
  expect tutor_who_could_tell(ann_and([:passed, :passed, :passed, :passed]), []) is none
}
