// A class's range, with the counts behind it and how it was worked out.
import ../../share/rates { Percent, Tally }
import ../../src/classes { ClassSummary }
import ./range_views { RangeAndTarget, Verdict }
import ./timeline_view { Timeline }

pub view FiguresCard(summary: ClassSummary, is_director: Bool) {
  (tally, target) = (summary.tally, summary.details.target)

  <div class="card stack figures">
    if summary.is_whole_class {
      <h2>"The true pass rate"</h2>
      <RangeAndTarget tally={tally} target={target}/>
      <Verdict tally={tally} target={target}/>
      <TargetAdvice tally={tally} target={target}/>
    } else {
      <h2>"Your own students' pass rate"</h2>
      <RangeAndTarget tally={tally} target={target}/>
      <p class="muted">
        "This class has other students too. Its totals could tell you how they did, so only directors see those."
      </p>
    }
    <Counts tally={tally}/>
    if is_director { <Timeline class_id={summary.id}/> }
  </div>
}

pub view Counts(tally: Tally) {
  <dl class="stats counts">
    <Count label="Passed" count={tally.passed} swatch="passed"/>
    <Count label="To chase" count={tally.waiting} swatch="unknown"/>
    <Count label="Won't say" count={tally.refused} swatch="unknown"/>
    <Count label="Failed" count={tally.failed} swatch="failed"/>
    <Count label="Absent" count={tally.absent} swatch="absent"/>
  </dl>
  if tally.total() > 0 { <Working tally={tally}/> }
}

view Count(label: Str, count: Int, swatch: Literal) {
  <div><dt><span class="swatch {swatch}"></span>{label}</dt><dd>"{count}"</dd></div>
}

// Warns when chasing alone can't bring in enough passes.
pub view TargetAdvice(tally: Tally, target: Percent) {
  if tally.outlook(target) is some(:needs(passes)) and passes > tally.waiting {
    <p class="muted advice">
      "At least {passes - tally.waiting} of those would have to come from students who won't say."
    </p>
  }
}

view Working(tally: Tally) {
  <p class="muted working">
    if tally.unknown() == 0 {
      "Every result is known: {tally.passed} of {tally.total()} passed."
    } else {
      "At least {tally.passed} of {tally.total()} passed, and at most {tally.passed + tally.unknown()}."
    }
    if tally.absent > 0 {
      " That leaves out {tally.absent.with_noun("confirmed absentee", "confirmed absentees")}."
    }
    " The low end is rounded down, and the high end up."
  </p>
}
