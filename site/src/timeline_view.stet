// A bar for each day on which a class's range moved, so that together they show it narrowing.
import locale
import ../../src/timeline
import ./range_views { RangeBar }
import ./wording

pub view Timeline(class_id: Text) {
  live loaded = Server.timeline.of_class(class_id)

  if @loaded is some(days) and not days.is_empty() {
    <details>
      <summary>"How the range has moved"</summary>
      <ol class="timeline">
        for entry in days key entry.day {
          <li>
            <span class="muted">{locale.date(entry.day, :month_and_day)}</span>
            <RangeBar range={entry.range}/>
            <span class="number">{wording.range(entry.range)}</span>
          </li>
        }
      </ol>
    </details>
  }
}
