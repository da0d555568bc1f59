// Where a director compares the public page with the records, and brings it up to date.
import calls { Seen }
import locale
import widgets/dialog
import widgets/toasts
import ../../share/rates { Range, Tally }
import ../../share/warning
import ../../src/past_ranges { PastRange }
import ../../src/publishing { Offer, Status }
import ../../src/records { YearKey }
import ../../src/year_publishing { YearStatus }
import ./wording

// What the card needs from a class's status or a year's.
data Summary {
  noun: Text,
  offer: Offer<Proposal>,
  on_show: Range?,
  is_up_to_date: Bool,
  is_close_to_last: Bool,
  warnings: List<Text>,
  past: List<PastRange>,
}

// The offered figures, as the confirmation gives them.
data Proposal { name: Text, range: Range, basis: Text }

// ## A class's

pub view ClassPublishCard(class_id: Text, tally: Tally) {
  live loaded = Server.publishing.status(class_id)

  <PublishCard
    status={@loaded}
    summarize={summarize_class}
    tally={tally}
    on.publish={await Server.publishing.publish(value)}
    on.take_down={await Server.publishing.take_down(value)}
  />
}

fn summarize_class(status: Status) -> Summary {
  Status { is_up_to_date, is_close_to_last, warnings, past, .. } = status
  offer: Offer<Proposal> = match status.offer {
    :refused(reason) => :refused(reason)
    :ready(it) =>
      :ready(Proposal { name: it.class_name, range: it.range, basis: wording.basis(it.basis()) })
  }

  on_show = status.on_show?.range
  Summary { noun: "class", offer, on_show, is_up_to_date, is_close_to_last, warnings, past }
}

// ## A year's

pub view YearPublishCard(year: YearKey, tally: Tally) {
  live loaded = Server.year_publishing.status(year)

  <PublishCard
    status={@loaded}
    summarize={summarize_year}
    tally={tally}
    on.publish={await Server.year_publishing.publish(value)}
    on.take_down={await Server.year_publishing.take_down(value)}
  />
}

fn summarize_year(status: YearStatus) -> Summary {
  YearStatus { is_up_to_date, is_close_to_last, warnings, past, .. } = status
  offer: Offer<Proposal> = match status.offer {
    :refused(reason) => :refused(reason)
    :ready(it) => :ready(Proposal {
      name: wording.year(it.exam, it.year),
      range: it.range,
      basis: wording.year_basis(it),
    })
  }

  on_show = status.on_show?.range
  Summary { noun: "year", offer, on_show, is_up_to_date, is_close_to_last, warnings, past }
}

// ## The card

// `status` is none until it has loaded. It's sent back whole, as what the director saw.
view PublishCard<S: Owned + Copy + Equal>(
  status: S?,
  summarize: fn(S) -> Summary,
  tally: Tally,
  on.publish: Seen<S>,
  on.take_down: Seen<S>,
) {
  <div class="card stack publishing">
    <h2>"On the public page"</h2>
    if status is some(loaded) {
      summary = summarize(loaded)
      <OnShow summary={summary} tally={tally}/>
      <PublishButtons
        status={loaded}
        summary={summary}
        on.publish={await on.publish(value)}
        on.take_down={await on.take_down(value)}
      />
      <PastRanges ranges={summary.past}/>
    }
  </div>
}

view OnShow(summary: Summary, tally: Tally) {
  if summary.on_show is some(shown) and summary.past.first() is some(newest) {
    <p class="on-show">
      <a href="/"><strong>{wording.range(shown)}</strong></a>
      " as of {locale.date(newest.day)}"
    </p>
    if not tally.backs(shown) {
      <p class="alert danger">
        "The records no longer back this range. Replace it, or take it down."
      </p>
    } else if summary.is_up_to_date {
      <p class="status success">"It's up to date"</p>
    } else {
      <p class="status warning">"It's still true, but there's newer information"</p>
    }
  } else {
    <p class="muted">"Visitors see nothing about this {summary.noun}."</p>
  }
}

view PublishButtons<S: Owned + Copy + Equal>(
  status: S,
  summary: Summary,
  on.publish: Seen<S>,
  on.take_down: Seen<S>,
) {
  live decision = calls.deciding_on(status)

  fn publish(offered: Proposal) {
    if await confirm_publishing(offered, all_warnings(summary)) {
      await on.publish(@decision.seen)
      toasts.show("It's on the public page.", kind: :success)
    }
  }

  if summary.offer is :refused(reason) { <p class="muted">{reason}</p> }
  <div class="row">
    if summary.offer is :ready(offered) {
      <button class.primary={not summary.is_up_to_date} on.click={await publish(offered)}>
        "Publish {wording.range(offered.range)}"
      </button>
    }
    if summary.on_show is not none {
      <TakeDownButton on.confirm={await on.take_down(@decision.seen)}/>
    }
  </div>
}

fn all_warnings(summary: Summary) -> List<Text> {
  if not summary.is_close_to_last { return summary.warnings }
  [warning.close_to_last(summary.noun)] + summary.warnings
}

fn confirm_publishing(offered: Proposal, warnings: List<Text>) -> Bool {
  var sentences = copy warnings
  sentences.push("Anyone will be able to read it, with today's date and this: “{offered.basis}”")
  await dialog.confirm(
    "Publish {wording.range(offered.range)} for {offered.name}?",
    detail: sentences.join(" "),
    accept: if warnings.is_empty() { "Publish" } else { "Publish anyway" },
  )
}

view TakeDownButton(on.confirm) {
  fn ask() {
    if await dialog.confirm("Take this range off the public page?", accept: "Take it down") {
      await on.confirm()
    }
  }

  <button class="ghost" on.click={await ask()}>"Take down"</button>
}

view PastRanges(ranges: List<PastRange>) {
  if ranges.is_empty() { return }

  <ul class="list past-ranges" aria-label="Everything that has been published">
    for past in ranges {
      <li>
        <span>{wording.range(past.range)}</span>
        <span class="muted end">"{locale.date(past.day)} · {past.author}"</span>
      </li>
    }
  </ul>
}
