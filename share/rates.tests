test "unknown results are failures at the low end and passes at the high end" {
  tally = Tally { passed: 11, failed: 3, absent: 5, refused: 2, waiting: 4 }
  expect tally.total() == 20 and tally.range() == Range { low: 55, high: 85 }
}

test "an absence that isn't confirmed stays in the total" {
  expect Tally([:passed, :said_absent]).range() == Range { low: 50, high: 100 }
  expect Tally([:passed, :absent]).range() == Range { low: 100, high: 100 }
  expect Tally([:refused, :said_absent, :no_answer]) == Tally { refused: 1, waiting: 2 }
}

test "the ends are rounded outward" {
  expect Tally { passed: 2, failed: 1 }.range() == Range { low: 66, high: 67 }
  expect Tally { passed: 999, waiting: 1 }.range() == Range { low: 99, high: 100 }
  expect Tally { failed: 999, refused: 1 }.range() == Range { low: 0, high: 1 }
}

test "a class with nobody in its total has no rate" {
  tally = Tally { absent: each(0, 3) }
  expect tally.range() is none and tally.outlook(50) is none
}

test "a target is supported, needs more passes, or is out of reach" {
  tally = Tally { passed: 11, failed: 3, absent: 5, refused: 2, waiting: 4 }
  expect tally.outlook(55) == some(:supported)
  expect tally.outlook(56) == some(:needs(1))
  expect tally.outlook(85) == some(:needs(6))
  expect tally.outlook(86) == some(:out_of_reach)
}

test "a high end that only rounds up to the target doesn't put it in reach" {
  tally = Tally { passed: 1, failed: 1, waiting: 1 }
  expect tally.range()?.high == 67 and tally.outlook(67) == some(:out_of_reach)
}

test "a published range is backed while today's is no wider at either end" {
  tally = Tally { passed: 5, failed: 2, waiting: 3 }
  expect tally.backs(each(Range { low: 50, high: 80 }, Range { low: 40, high: 90 }))
  expect not tally.backs(each(Range { low: 51, high: 90 }, Range { low: 40, high: 79 }))
  expect not Tally { absent: 5 }.backs(Range { low: 0, high: 100 })
}
