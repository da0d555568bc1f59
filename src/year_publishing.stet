// How a director puts a year's range on the public page, and takes it down.
import calls { Seen }
import time
import server/backend { Now, ServerZone, Staff, Tx }
import server/members { Members }
import server/private_rows { Private }
import ../share/public_figures { YearFigures }
import ../share/rates { Tally }
import ../share/warning
import ./access
import ./figures
import ./giveaways
import ./past_ranges { PastRange }
import ./publishing { Offer }
import ./records { YearKey, YearPublication }
import ./state { database, State }
import ./subtraction
import ./years
import ./facts

// What a director is looking at when they publish or take down, as for a class.
pub data YearStatus {
  year: YearKey,
  offer: Offer<YearFigures>,
  on_show: YearFigures?,
  is_up_to_date: Bool,
  is_close_to_last: Bool,
  warnings: List<Text>,   // about setting the offer beside its last range, or its classes'
  past: List<PastRange>,  // newest first
}

// A query that takes `db` can't read the accounts.
export query status(staff: Staff, now: Now, zone: ServerZone, year: YearKey) -> YearStatus {
  YearStatus(database.state(), database.members(), staff, now, zone, year)
}

export mutation publish(
  staff: Staff,
  edit db: State,
  edit tx: Tx,
  zone: ServerZone,
  seen: Seen<YearStatus>,
) {
  // The rules don't know the time zone, so they couldn't stop an earlier day from leaving a class
  // out.
  spec number = old db.year_publications.count_under(seen.value.year)
  claim if succeeds {
    db.year_publications.row((seen.value.year.0, seen.value.year.1, number))?.day
      == zone.to_local(tx.now).date
  }

  (year, day) = (seen.value.year, zone.to_local(tx.now).date)
  current = YearStatus(db, tx.members, staff, tx.now, zone, year)
  seen.check_unchanged(current)
  director_ids = access.director_ids(tx.members)
  match offer_for(db, staff, year, day, director_ids) {
    :refused(reason) => fail calls.invalid(reason)
    :ready(figures) => {
      key = (year.0, year.1, db.year_publications.count_under(year))
      classes = db.classes_in(year, day)
      (class_ids, pool) =
        (classes.map(it => it.0), access.current_pool_for(staff, db, classes, director_ids))
      publication = YearPublication { figures, class_ids, day, author_id: tx.user_id, at: tx.now }
      prove pool.director_ids == director_ids
      prove pool.classes.map(it => it.id) == publication.class_ids
      prove pool.classes.all(it => it.marks == facts.marks_in(db, it.id))
      prove identical(facts.inside(Private("", pool)), some(pool))
      db.year_publications.insert(key, publication)
      db.save_pool(year, pool)
    }
  }
}

export mutation take_down(
  staff: Staff,
  edit db: State,
  edit tx: Tx,
  zone: ServerZone,
  seen: Seen<YearStatus>,
) {
  year = seen.value.year
  current = YearStatus(db, tx.members, staff, tx.now, zone, year)
  number = past_ranges.number_to_take_down("year", seen, current, it => it.past)
  _ = db.year_publications.update((year.0, year.1, number), it => { it.is_taken_down = true })
}

fn YearStatus.new(
  db: State,
  team: Members,
  staff: Staff,
  now: Moment,
  zone: ServerZone,
  year: YearKey,
) -> YearStatus {
  published = db.year_publications.all().under(year).reversed().to_list()
  past = published.map(((key, it)) => PastRange(db, key.2, it.figures.range, it.day, it.author_id))

  today = zone.to_local(now).date
  classes = years.classes_of(db, year, today)
  pool = access.current_pool_for(staff, db, classes, access.director_ids(team))
  tally = giveaways.everyone(pool.marks())
  on_show = db.year_on_show(year)?.figures
  is_up_to_date = on_show is not none and on_show == figures.of_year(classes, tally)
  is_close_to_last =
    past_ranges.is_close_to_last(tally, published.first().map(((_, it)) => it.figures.basis()))

  offer = offer_for(db, staff, year, today, pool.director_ids)
  var warnings = List<Text>()
  if offer is :ready(_) {
    warnings = subtraction.year_warnings(db, pool)
    if not is_close_to_last
        and access.last_saved_pool_for(staff, db, year) is some(last)
        and has_gained_only_failures(giveaways.everyone(last.marks()), tally) {
      warnings.push(warning.only_new_failures)
    }
  }

  YearStatus { year, offer, on_show, is_up_to_date, is_close_to_last, warnings, past }
}

fn has_gained_only_failures(last: Tally, now: Tally) -> Bool {
  now.failed > last.failed and now.passed <= last.passed
}

fn offer_for(
  db: State,
  staff: Staff,
  year: YearKey,
  today: time.Date,
  director_ids: [Text],
) -> Offer<YearFigures> {
  spec counted = facts.classes_in(db, year, today)
  spec everyone = facts.marks_across(db, counted)

  // These stop a director from publishing, and nothing else does.
  claim (result is :ready(_))
    == (counted.all(it => it.1.is_started)
      and not facts.is_too_revealing(everyone)
      and facts.is_safe_from_tutors(everyone, director_ids)
      and not facts.is_exposed(facts.rest_of(db, counted), director_ids))

  claim if result is :ready(offered) {
    every tally: Tally {
      if facts.is_count_of(tally, everyone, _ => true) {
        figures.of_year(db.classes_in(year, today), tally) == offered
      }
    }
  }

  classes = db.classes_in(year, today)
  waiting = classes.filter(it => not it.1.is_started)
  if not waiting.is_empty() {
    names = waiting.map(it => it.1.details.name).join(", ")
    return :refused("A range can be published once follow-up has started for {names}.")
  }

  pool = access.current_pool_for(staff, db, classes, director_ids)
  (marks, rest) = (pool.marks(), pool.rest(db))
  if publishing.objection_to(db, marks, director_ids) is some(reason) {
    // If the rest is the whole year, its refusal would only say the same again.
    if rest.classes.size == classes.size or not rest.is_exposed() { return :refused(reason) }
    return :refused("{reason} There's a second reason. {subtraction.year_refusal(db, rest)}")
  }

  if rest.is_exposed() { return :refused(subtraction.year_refusal(db, rest)) }
  :ready(figures.of_year(classes, giveaways.everyone(marks)) else panic("those results are enough"))
}
