// How a class's range and its target are shown.
import ../../share/rates { Percent, Range, Tally }
import ../../src/classes { ClassSummary }
import ./wording

// The bar runs from 0% to 100%. Known passes fill it from the start and known failures from the
// end, so the striped part that's left between them is the range.
pub view RangeBar(range: Range, target: Percent? = none) {
  <div class="range-bar" class.has-target={target is not none} aria-hidden="true">
    <div class="track">
      <span class="part passed" style.width="{range.low}%"></span>
      <span class="part unknown" style.width="{range.high - range.low}%"></span>
      <span class="part failed" style.width="{100 - range.high}%"></span>
    </div>
    if target is some(percent) {
      <span class="target" class.early={percent < 50} style.left="{percent}%">
        <span>"Target {percent}%"</span>
      </span>
    }
  </div>
}

pub view RangeFigure(range: Range) { <p class="range-figure">{wording.range(range)}</p> }

pub view RangeAndTarget(tally: Tally, target: Percent?) {
  if tally.range() is some(range) {
    <RangeFigure range={range}/>
    <RangeBar range={range} target={target}/>
  } else {
    <p class="muted">"There's nobody in the total, so there's no rate."</p>
  }
}

pub view Verdict(tally: Tally, target: Percent) {
  match tally.outlook(target) {
    some(:supported) => <p class="status success verdict">"The {target}% target is supported"</p>
    some(:needs(passes)) => {
      <p class="status warning verdict">
        "{passes.with_noun("more pass", "more passes")} would support {target}%"
      </p>
    }
    some(:out_of_reach) => <p class="status danger verdict">
      "The {target}% target is out of reach"
    </p>
    none => ""
  }
}

// A row of small ranges, each of which links to its class.
pub view RangeStrip(summaries: List<ClassSummary>) {
  if summaries.is_empty() { return }

  <div class="strip">
    for summary in summaries {
      <a class="card" href="/classes/{summary.id}">
        <span class="strip-name">
          {summary.details.name}
          if not summary.is_whole_class { <span class="muted">" (yours only)"</span> }
        </span>
        <RangeAndTarget tally={summary.tally} target={summary.details.target}/>
      </a>
    }
  </div>
}
