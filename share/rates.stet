// The arithmetic of a pass rate that's only partly known. It's all in whole numbers, so that no
// rounding can favor the school.
import ./outcomes { Outcome }

// How many of a class's students have each kind of result. `waiting` are still being chased.
pub data Tally {
  passed: Size = 0,
  failed: Size = 0,
  absent: Size = 0,
  refused: Size = 0,
  waiting: Size = 0,
}

pub fn Tally.new(outcomes: [Outcome]) -> Tally {
  claim result.passed == outcomes.count(it => it is :passed)
  claim result.failed == outcomes.count(it => it is :failed)
  claim result.absent == outcomes.count(it => it is :absent)
  claim result.refused == outcomes.count(it => it is :refused)
  claim result.waiting == outcomes.count(it => it is :said_absent | :no_answer)

  // Nobody is lost, or counted twice.
  claim result.listed() == outcomes.size

  // Only confirmed absentees leave the total.
  claim result.total() == outcomes.size - outcomes.count(it => it is :absent)

  var tally = Tally {}
  for outcome in outcomes {
    match outcome {
      :passed => tally.passed += 1
      :failed => tally.failed += 1
      :absent => tally.absent += 1
      :refused => tally.refused += 1
      :said_absent | :no_answer => tally.waiting += 1
    }
  }

  tally
}

// The known results in the total, so an absence isn't one.
pub fn Tally.known(self) -> Int { @passed + @failed }

pub fn Tally.unknown(self) -> Int { @refused + @waiting }

// The students that a rate is out of.
pub fn Tally.total(self) -> Int { @passed + @failed + @unknown() }

pub fn Tally.listed(self) -> Int { @total() + @absent }

// ## The range

pub type Percent = Int where 0 <= it <= 100

pub data Range { low: Percent, high: Percent } where low <= high

// Returns none if there's nobody in the total.
pub fn Tally.range(self) -> Range? {
  claim (result is none) == (@total() == 0)

  // The low end is the share of known passes, rounded down. The high end is the share of everyone
  // who isn't known to have failed, rounded up.
  claim if result is some(range) {
    range.low * @total() <= 100 * @passed < (range.low + 1) * @total()
      and (range.high - 1) * @total() < 100 * (@total() - @failed) <= range.high * @total()
  }

  total = @total()
  if total == 0 { return none }
  Range { low: 100 * @passed / total, high: (100 * (@passed + @unknown()) + total - 1) / total }
}

// Nobody is misled: however many of the unknown students really passed or failed, and if all the
// rest never sat the exam, the true pass rate is in the range.
pub proof fn true_rate_is_in_range(tally: Tally, more_passes: Size, more_failures: Size) {
  require more_passes + more_failures <= tally.unknown()

  spec passes = tally.passed + more_passes
  spec sitters = passes + tally.failed + more_failures
  claim if tally.range() is some(range) {
    range.low * sitters <= 100 * passes <= range.high * sitters
  }
}

// Whether a range that was published earlier is still true. More answers only narrow a range, but a
// correction or a late student can move it.
pub fn Tally.backs(self, published: Range) -> Bool {
  // It's backed just when it holds the worst case and the best, before any rounding.
  spec total = @passed + @failed + @refused + @waiting
  claim result
    == (total > 0
      and published.low * total <= 100 * @passed
      and 100 * (total - @failed) <= published.high * total)

  @range() is some(range) and published.low <= range.low and range.high <= published.high
}

// A director is never left unwarned about a range that the true pass rate could be outside.
pub proof fn true_rate_is_in_backed_range(
  tally: Tally,
  published: Range,
  more_passes: Size,
  more_failures: Size,
) {
  require more_passes + more_failures <= tally.refused + tally.waiting

  spec passes = tally.passed + more_passes
  spec sitters = passes + tally.failed + more_failures
  claim if tally.backs(published) {
    published.low * sitters <= 100 * passes <= published.high * sitters
  }
}

// ## The target

pub type Outlook = supported | needs(passes: Int) | out_of_reach

// Says whether the low end reaches `target`, or how many unknown results would have to be passes.
// Returns none if there's nobody in the total.
pub fn Tally.outlook(self, target: Percent) -> Outlook? {
  claim match result {
    none => @total() == 0
    some(:supported) => @range() is some(range) and range.low >= target
    some(:needs(passes)) => 1 <= passes <= @unknown()
      and @would_reach(target, passes)
      and not @would_reach(target, passes - 1)
    some(:out_of_reach) => not @would_reach(target, @unknown())
  }

  if @total() == 0 { return none }
  missing = (target * @total() + 99) / 100 - @passed
  if missing <= 0 { return :supported }
  if missing <= @unknown() { :needs(missing) } else { :out_of_reach }
}

spec fn Tally.would_reach(self, target: Int, more_passes: Int) -> Bool {
  100 * (@passed + more_passes) >= target * @total()
}

// ## Privacy

// The totals of any fewer students say too much about each of them.
pub const smallest_group = 5
