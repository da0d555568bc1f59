// Each exam's classes, pooled by calendar year. Only directors see these.
import calls { Edit }
import time
import server/backend { Now, ServerZone, Staff }
import ../share/rates { Tally }
import ../share/spelling
import ./access
import ./giveaways
import ./records { Class, Target, YearKey }
import ./state { State }
import ./facts

pub data ClassInYear {
  key id: Text,
  name: Text,
  exam_date: time.Date,
  is_started: Bool,
  tally: Tally,
}

pub data YearSummary {
  year: YearKey,
  exam: Text,
  target: Target?,
  tally: Tally,
  classes: List<ClassInYear>,  // earliest-created first
}

fn YearSummary.new(
  db: State,
  staff: Staff,
  year: YearKey,
  classes: [(Text, Class)],
) -> YearSummary {
  YearSummary {
    year,
    exam: classes[0].1.details.exam,
    target: db.year_targets.get(year),
    tally: giveaways.everyone(access.pooled_marks_for(staff, db, classes)),
    classes: classes.map(((id, class)) => ClassInYear {
      id,
      name: class.details.name,
      exam_date: class.details.exam_date,
      is_started: class.is_started,
      tally: giveaways.everyone(access.marks_for(staff, db, id)),
    }),
  }
}

// The latest year comes first, and then they go by exam name.
export query list(staff: Staff, db: State, now: Now, zone: ServerZone) -> List<YearSummary> {
  var by_year = Map<YearKey, List<(Text, Class)>>()
  for (id, class) in db.classes.all().to_list() {
    year = db.year_counting(id, class, zone.to_local(now).date) else continue
    by_year.get_or_insert(year, []).push((id, class))
  }

  by_year
    .map((year, classes) => YearSummary(db, staff, year, classes))
    .sorted_by(it => (-it.year.0, spelling.sort_key(it.exam)))
}

// `year` comes from the screen's address, which may have been bookmarked long ago.
export query one(
  staff: Staff,
  db: State,
  now: Now,
  zone: ServerZone,
  year: YearKey,
) -> YearSummary {
  spec counted = facts.classes_in(db, records.current_key(year), zone.to_local(now).date)
  claim if succeeds {
    facts.is_count_of(result.tally, facts.marks_across(db, counted), _ => true)
  }

  key = records.current_key(year)
  YearSummary(db, staff, key, classes_of(db, key, zone.to_local(now).date))
}

export mutation set_target(
  _: Staff,
  edit db: State,
  now: Now,
  zone: ServerZone,
  year: YearKey,
  change: Edit<Target?>,
) -> Target? {
  _ = classes_of(db, year, zone.to_local(now).date)
  target = change.over(db.year_targets.get(year))
  if target is some(percent) {
    db.year_targets.put(year, percent)
  } else {
    db.year_targets.remove(year)
  }

  target
}

// A year exists only while it has a class.
pub fn classes_of(db: State, year: YearKey, today: time.Date) -> List<(Text, Class)> {
  classes = db.classes_in(year, today)
  if classes.is_empty() { fail calls.not_found("No class sat that exam in that year.") }
  classes
}
