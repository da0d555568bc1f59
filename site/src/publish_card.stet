// Where a director compares the public page with the records, and brings it up to date.
import calls
import locale
import widgets/dialog
import widgets/toasts
import ../../share/public_figures { Figures, YearFigures }
import ../../share/rates { Range, Tally }
import ../../share/warning
import ../../src/past_ranges { PastRange }
import ../../src/publishing { Status }
import ../../src/records { YearKey }
import ../../src/year_publishing { YearStatus }
import ./wording

// ## A class's

pub view PublishCard(class_id: Text, tally: Tally) {
  live loaded = Server.publishing.status(class_id)

  <div class="card stack publishing">
    <h2>"On the public page"</h2>
    if @loaded is some(status) {
      <OnShow
        noun="class"
        range={status.on_show?.range}
        past={status.past}
        is_up_to_date={status.is_up_to_date}
        tally={tally}
      />
      <PublishButtons status={status}/>
      <PastRanges ranges={status.past}/>
    }
  </div>
}

view PublishButtons(status: Status) {
  live decision = calls.deciding_on(status)

  fn publish(offered: Figures) {
    basis = wording.basis(offered.basis())
    warnings = all_warnings("class", status.is_close_to_last, status.warnings)
    if await confirm_publishing(offered.class_name, offered.range, basis, warnings) {
      await Server.publishing.publish(@decision.seen)
      toasts.show("It's on the public page.", kind: :success)
    }
  }

  if status.offer is :refused(reason) { <p class="muted">{reason}</p> }
  <div class="row">
    if status.offer is :ready(offered) {
      <button class.primary={status.on_show != offered} on.click={await publish(offered)}>
        "Publish {wording.range(offered.range)}"
      </button>
    }
    if status.on_show is not none {
      <TakeDownButton on.confirm={await Server.publishing.take_down(@decision.seen)}/>
    }
  </div>
}

// ## A year's

pub view YearPublishCard(year: YearKey, tally: Tally) {
  live loaded = Server.year_publishing.status(year)

  <div class="card stack publishing">
    <h2>"On the public page"</h2>
    if @loaded is some(status) {
      <OnShow
        noun="year"
        range={status.on_show?.range}
        past={status.past}
        is_up_to_date={status.is_up_to_date}
        tally={tally}
      />
      <YearButtons status={status}/>
      <PastRanges ranges={status.past}/>
    }
  </div>
}

view YearButtons(status: YearStatus) {
  live decision = calls.deciding_on(status)

  fn publish(offered: YearFigures) {
    name = wording.year(offered.exam, offered.year)
    warnings = all_warnings("year", status.is_close_to_last, status.warnings)
    if await confirm_publishing(name, offered.range, wording.year_basis(offered), warnings) {
      await Server.year_publishing.publish(@decision.seen)
      toasts.show("It's on the public page.", kind: :success)
    }
  }

  if status.offer is :refused(reason) { <p class="muted">{reason}</p> }
  <div class="row">
    if status.offer is :ready(offered) {
      <button class.primary={status.on_show != offered} on.click={await publish(offered)}>
        "Publish {wording.range(offered.range)}"
      </button>
    }
    if status.on_show is not none {
      <TakeDownButton on.confirm={await Server.year_publishing.take_down(@decision.seen)}/>
    }
  </div>
}

// ## What they share

view OnShow(noun: Str, range: Range?, past: List<PastRange>, is_up_to_date: Bool, tally: Tally) {
  if range is some(shown) and past.first() is some(newest) {
    <p class="on-show">
      <a href="/"><strong>{wording.range(shown)}</strong></a>
      " as of {locale.date(newest.day)}"
    </p>
    if not tally.backs(shown) {
      <p class="alert danger">
        "The records no longer back this range. Replace it, or take it down."
      </p>
    } else if is_up_to_date {
      <p class="status success">"It's up to date"</p>
    } else {
      <p class="status warning">"It's still true, but there's newer information"</p>
    }
  } else {
    <p class="muted">"Visitors see nothing about this {noun}."</p>
  }
}

fn all_warnings(noun: Str, is_close_to_last: Bool, others: List<Text>) -> List<Text> {
  if is_close_to_last { [warning.close_to_last(noun)] + others } else { others }
}

fn confirm_publishing(name: Text, range: Range, basis: Text, warnings: List<Text>) -> Bool {
  var sentences = copy warnings
  sentences.push("Anyone will be able to read it, with today's date and this: “{basis}”")
  await dialog.confirm(
    "Publish {wording.range(range)} for {name}?",
    detail: sentences.join(" "),
    accept: if warnings.is_empty() { "Publish" } else { "Publish anyway" },
  )
}

view TakeDownButton(on.confirm) {
  fn ask() {
    if await dialog.confirm("Take this range off the public page?", accept: "Take it down") {
      await on.confirm()
    }
  }

  <button class="ghost" on.click={await ask()}>"Take down"</button>
}

view PastRanges(ranges: List<PastRange>) {
  if ranges.is_empty() { return }

  <ul class="list past-ranges" aria-label="Everything that has been published">
    for past in ranges {
      <li>
        <span>{wording.range(past.range)}</span>
        <span class="muted end">"{locale.date(past.day)} · {past.author}"</span>
      </li>
    }
  </ul>
}
