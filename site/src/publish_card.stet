// Where a director compares the public page with the records, and brings it up to date.
import calls
import locale
import widgets/dialog
import widgets/toasts
import ../../share/rates { Tally, smallest_group }
import ../../src/figures { Figures }
import ../../src/publishing { Status }
import ./wording

pub view PublishCard(class_id: Text, tally: Tally) {
  live loaded = Server.publishing.status(class_id)

  <div class="card stack publishing">
    <h2>"On the public page"</h2>
    if @loaded is some(status) {
      <OnShow status={status} tally={tally}/>
      <PublishButtons status={status}/>
      <PastRanges status={status}/>
    }
  </div>
}

view OnShow(status: Status, tally: Tally) {
  if status.on_show is some(shown) and status.past.first() is some(newest) {
    <p class="on-show">
      <a href="/"><strong>{wording.range(shown.range)}</strong></a>
      " as of {locale.date(newest.day)}"
    </p>
    if not tally.backs(shown.range) {
      <p class="alert danger">
        "The records no longer back this range. Replace it, or take it down."
      </p>
    } else if status.is_up_to_date {
      <p class="status success">"It's up to date"</p>
    } else {
      <p class="status warning">"It's still true, but there's newer information"</p>
    }
  } else {
    <p class="muted">"Visitors see nothing about this class."</p>
  }
}

const comparing_warning = "This class has gained fewer than {smallest_group} known passes and failures since its last range, so someone who knows the students could work out a result by comparing the two."

view PublishButtons(status: Status) {
  live decision = calls.deciding_on(status)

  fn publish(offered: Figures) {
    question = "Publish {wording.range(offered.range)} for {offered.class_name}?"
    var detail: Text =
      "Anyone will be able to read it, with today's date and this: “{wording.basis(offered)}”"
    if status.is_close_to_last { detail = "{comparing_warning} {detail}" }
    accept = if status.is_close_to_last { "Publish anyway" } else { "Publish" }
    if await dialog.confirm(question, detail: detail, accept: accept) {
      await Server.publishing.publish(@decision.seen)
      toasts.show("It's on the public page.", kind: :success)
    }
  }

  fn take_down() {
    if await dialog.confirm("Take this range off the public page?", accept: "Take it down") {
      await Server.publishing.take_down(@decision.seen)
    }
  }

  if status.offer is :refused(reason) { <p class="muted">{reason}</p> }
  <div class="row">
    if status.offer is :ready(offered) {
      <button class.primary={status.on_show != offered} on.click={await publish(offered)}>
        "Publish {wording.range(offered.range)}"
      </button>
    }
    if status.on_show is not none {
      <button class="ghost" on.click={await take_down()}>"Take down"</button>
    }
  </div>
}

view PastRanges(status: Status) {
  if status.past.is_empty() { return }

  <ul class="list past-ranges" aria-label="Everything that has been published">
    for past in status.past {
      <li>
        <span>{wording.range(past.range)}</span>
        <span class="muted end">"{locale.date(past.day)} · {past.author}"</span>
      </li>
    }
  </ul>
}
