// How a director puts a class's range on the public page, and takes it down.
import calls { Edit, Seen }
import server/backend { ServerZone, Staff, Tx, User }
import server/members { Members }
import ../share/public_figures { Figures }
import ../share/rates { Tally, smallest_group }
import ./access
import ./account
import ./facts
import ./figures
import ./giveaways { Mark }
import ./past_ranges { PastRange }
import ./records { Name, Publication }
import ./state { database, State }
import ./subtraction

// The figures that would be published now, or why there are none.
pub type Offer<T> = ready(T) | refused(reason: Text)

// What a director is looking at when they publish or take down. `on_show` is what visitors see.
pub data Status {
  class_id: Text,
  offer: Offer<Figures>,
  on_show: Figures?,
  is_up_to_date: Bool,     // even if the same figures couldn't be published again
  is_close_to_last: Bool,  // so comparing a new range with the last could give a result away
  warnings: List<Text>,    // about setting the offer beside its year's range
  past: List<PastRange>,   // newest first
}

// A query that takes `db` can't read the accounts.
export query status(staff: Staff, zone: ServerZone, class_id: Text) -> Status {
  Status(database.state(), database.members(), staff, zone, class_id)
}

export mutation publish(
  staff: Staff,
  edit db: State,
  edit tx: Tx,
  zone: ServerZone,
  seen: Seen<Status>,
) {
  // The rules don't know the time zone, so they can't tell which day it is.
  spec number = old db.publications.count_under(seen.value.class_id)
  claim if succeeds {
    db.publications.row((seen.value.class_id, number))?.day == zone.to_local(tx.now).date
  }

  class_id = seen.value.class_id
  seen.check_unchanged(Status(db, tx.members, staff, zone, class_id))
  match offer_for(db, staff, class_id, access.director_ids(tx.members)) {
    :refused(reason) => fail calls.invalid(reason)
    :ready(figures) => {
      day = zone.to_local(tx.now).date
      publication = Publication { figures, author_id: tx.user_id, at: tx.now, day }
      db.publications.insert((class_id, db.publications.count_under(class_id)), publication)
    }
  }
}

export mutation take_down(
  staff: Staff,
  edit db: State,
  edit tx: Tx,
  zone: ServerZone,
  seen: Seen<Status>,
) {
  class_id = seen.value.class_id
  current = Status(db, tx.members, staff, zone, class_id)
  number = past_ranges.number_to_take_down("class", seen, current, it => it.past)
  _ = db.publications.update((class_id, number), it => { it.is_taken_down = true })
}

export mutation rename_school(_: Staff, edit db: State, change: Edit<Name>) -> Name {
  db.school_name = change.over(db.school_name)
  db.school_name
}

fn Status.new(db: State, team: Members, staff: Staff, zone: ServerZone, class_id: Str) -> Status {
  // Each past range is listed under its saved day, whatever the zone is now.
  claim if succeeds {
    every past in result.past {
      db.publications.row((class_id, past.number)) is some(saved)
        and (saved.day is none or saved.day == past.day)
    }
  }

  published = db.publications.all().under(class_id).reversed().to_list()
  prove every (key, saved) in published {
    identical(db.publications.row((class_id, key.1)), some(saved))
  }

  past = published.map(
    ((key, it)) => PastRange(db, key.1, it.figures.range, it.day_shown(zone), it.author_id)
  )

  on_show = db.on_show(class_id)?.figures
  details = access.class(db, User.of_staff(staff), class_id).details
  tally = access.totals(db, User.of_staff(staff), class_id).tally
  is_up_to_date = on_show is not none and on_show == figures.of_class(details, tally)
  is_close_to_last =
    past_ranges.is_close_to_last(tally, published.first().map(((_, it)) => it.figures.basis()))

  offer = offer_for(db, staff, class_id, access.director_ids(team))
  var warnings = List<Text>()
  if offer is :ready(offered)
      and access.saved_pool_with_class_for(staff, db, class_id) is some(pool) {
    warnings = subtraction.class_warnings(db, pool, class_id, offered)
  }

  Status { class_id, offer, on_show, is_up_to_date, is_close_to_last, warnings, past }
}

fn offer_for(db: State, staff: Staff, class_id: Str, director_ids: [Text]) -> Offer<Figures> {
  claim if succeeds and result is :ready(offered) {
    db.classes.get(class_id) is some(saved)
      and saved.is_started
      and figures.of_class(saved.details, access.whole_tally(db, class_id)) == offered
      and not facts.is_too_revealing(facts.marks_in(db, class_id))
      and facts.is_safe_from_tutors(facts.marks_in(db, class_id), director_ids)
      and not facts.would_expose_rest(db, class_id)
  }

  // Nothing else stops a director from publishing.
  claim if succeeds and result is :refused(_) {
    not db.is_started(class_id)
      or facts.is_too_revealing(facts.marks_in(db, class_id))
      or not facts.is_safe_from_tutors(facts.marks_in(db, class_id), director_ids)
      or facts.would_expose_rest(db, class_id)
  }

  class = access.class(db, User.of_staff(staff), class_id)
  if not class.is_started {
    return :refused("A range can be published once follow-up has started.")
  }

  marks = access.marks_for(staff, db, class_id)
  if objection_to(db, marks, director_ids) is some(reason) { return :refused(reason) }
  if access.saved_pool_with_class_for(staff, db, class_id) is some(pool)
      and pool.rest_left_by(db, class_id) is some(rest)
      and rest.is_exposed() {
    return :refused(subtraction.class_refusal(db, rest))
  }

  tally = giveaways.everyone(marks)
  :ready(figures.of_class(class.details, tally) else panic("those results are enough"))
}

// Says what a range of these students would give away by itself, if anything.
pub fn objection_to(db: State, marks: [Mark], director_ids: [Text]) -> Text? {
  claim (result is none)
    == (not facts.is_too_revealing(marks) and facts.is_safe_from_tutors(marks, director_ids))

  tally = giveaways.everyone(marks)
  if tally.known() < smallest_group or tally.passed == 0 {
    return "A range would say too much about each student. {what_is_missing(tally)}"
  }

  tutor = account.name_of(db, try giveaways.tutor_who_could_tell(marks, director_ids))
  "{tutor} could subtract their own students from a range, and learn that every known result among the others is a failure. A pass among those other students would lift this."
}

fn what_is_missing(tally: Tally) -> Text {
  missing = smallest_group - tally.known()
  if missing <= 0 { return "It needs at least one known pass." }

  results = missing.with_noun("more known pass or failure", "more known passes or failures")
  pass = if tally.passed == 0 { ", and at least one pass" } else { "" }
  absences = if tally.absent > 0 { " Absences don't count." } else { "" }
  "It needs {results}{pass}.{absences}"
}
