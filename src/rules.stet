// The rules that every change to the State has to follow, whichever mutation made it. If one is
// broken, nothing is saved. Each `proved require` has the prover show that no mutation can break
// it.
//
// `all_changes` gives a row as it `was` and as it is `now`, or none if it didn't or doesn't exist.
part of state

pub State is saved_state.Stored {
  keeps_members = true
  keeps_jobs = true
  staff_role = Role.director.rank()

  fn rules(before: State, after: State, edit tx: saved_state.Tx) {
    // A new table won't compile until it's listed here. Give it rules too.
    State {
      school_name: _,
      names: _,
      classes: _,
      students: _,
      contacts: _,
      publications: _,
      year_targets: _,
      year_publications: _,
      year_pools: _,
      merged_pools: _,
      regroupings,
    } = after

    name_rules(before, after, edit tx)
    class_rules(before, after, edit tx)
    student_rules(before, after, edit tx)
    contact_rules(before, after, edit tx)
    class_range_rules(before, after, edit tx)

    // The start-up merge moves the years to new keys, so it's excused from just these three groups.
    // Only it changes `regroupings`, and no user's request may.
    if regroupings == before.regroupings {
      year_target_rules(before, after, edit tx)
      year_range_rules(before, after, edit tx)
      saved_pool_rules(before, after, edit tx)
    } else {
      kept_keys = tx.keeps_rule("only the server regroups the years", tx.user_id.is_empty())
      proved require kept_keys
    }
  }

  fn invariants(before: State, after: State, edit checks: saved_state.Checks) {
    State { classes, students, .. } = after
    have_classes =
      students.all_changes(before.students, (key, _, now) => now is none or classes.has(key.0))
    are_emptied = classes.all_changes(
      before.classes,
      (id, _, now) => now is not none or students.count_under(id) == 0,
    )
    checks.guard_rule("every student is in a class that exists", have_classes and are_emptied)
  }
}

// ## Names

fn name_rules(before: State, after: State, edit tx: saved_state.Tx) {
  State { school_name, names, .. } = after

  only_own_name = names.all_changes(before.names, (id, _, _) => id == tx.user_id)
  kept_own_name =
    tx.keeps_rule("only a director names someone else", only_own_name or is_by_director(tx))
  proved require kept_own_name

  is_same_name = school_name == before.school_name
  kept_name =
    tx.keeps_rule("only a director renames the school", is_same_name or is_by_director(tx))
  proved require kept_name
}

// ## Classes

fn class_rules(before: State, after: State, edit tx: saved_state.Tx) {
  State { classes, .. } = after

  same_classes = classes.all_changes(before.classes, (_, _, _) => false)
  kept_classes =
    tx.keeps_rule("only a director sets up classes", same_classes or is_by_director(tx))
  proved require kept_classes

  stay_started = classes.all_changes(before.classes, (_, was, now) => {
    was?.is_started != true or now?.is_started == true
  })

  kept_locks =
    tx.keeps_rule("a class whose follow-up has started isn't unlocked or deleted", stay_started)
  proved require kept_locks

  stay_counted = classes.all_changes(before.classes, (id, was, now) => {
    (some(old_class), some(new_class)) = (was, now) else return true
    year = records.year_of(old_class.details)
    records.year_of(new_class.details) == year or not before.has_counted(year, id)
  })

  kept_counted =
    tx.keeps_rule("a class stays in a published year that has counted it", stay_counted)
  proved require kept_counted

  classes_are_named = classes.all_changes(before.classes, (_, was, now) => {
    is_kept_or_readable(was?.details.name, now?.details.name)
      and is_kept_or_readable(was?.details.exam, now?.details.exam)
  })

  kept_class_names =
    tx.keeps_rule("a new name for a class or an exam has a letter or a digit", classes_are_named)
  proved require kept_class_names
}

// ## Students

fn student_rules(before: State, after: State, edit tx: saved_state.Tx) {
  State { students, .. } = after

  are_own = students.all_changes(before.students, (_, was, now) => {
    was?.owner == tx.user_id and now?.owner == tx.user_id
  })

  kept_tutors = tx.keeps_rule(
    "a tutor changes only their own students, and can't add, remove or hand over one",
    are_own or is_by_director(tx),
  )
  proved require kept_tutors

  all_stay = students.all_changes(before.students, ((class_id, _), _, now) => {
    now is not none or not before.is_started(class_id)
  })

  kept_students = tx.keeps_rule("nobody leaves a class whose follow-up has started", all_stay)
  proved require kept_students

  keep_names = students.all_changes(before.students, (_, was, now) => {
    was is none or now is none or inside(was)?.details.name == inside(now)?.details.name
  })

  kept_names = tx.keeps_rule("a student isn't swapped for someone else", keep_names)
  proved require kept_names

  students_are_named = students.all_changes(before.students, (_, was, now) => {
    is_kept_or_readable(inside(was)?.details.name, inside(now)?.details.name)
  })

  kept_student_names =
    tx.keeps_rule("a new student's name has a letter or a digit", students_are_named)
  proved require kept_student_names
}

// ## Contacts

fn contact_rules(before: State, after: State, edit tx: saved_state.Tx) {
  State { contacts, .. } = after

  are_only_added = contacts.all_old_rows(before.contacts, _ => false)
  kept_history = tx.keeps_rule("what has been recorded is never edited or erased", are_only_added)
  proved require kept_history

  are_allowed = contacts.all_changes(before.contacts, (key, _, now) => {
    (class_id, student_id) = student_of(key)
    before.is_started(class_id)
      and now?.owner == student_id
      and before.students.get(student_of(key)) is some(student)
      and (student.owner == tx.user_id or is_by_director(tx))
  })

  kept_recorders = tx.keeps_rule(
    "only a student's tutor or a director records a contact, once follow-up has started",
    are_allowed,
  )
  proved require kept_recorders

  are_signed = contacts.all_changes(before.contacts, (_, _, now) => {
    contact = inside(now) else return true
    contact.author_id == tx.user_id and contact.at == tx.now
  })

  kept_signatures = tx.keeps_rule("each contact says who recorded it and when", are_signed)
  proved require kept_signatures

  are_explained = contacts.all_changes(before.contacts, (key, _, now) => {
    contact = inside(now) else return true
    not had_known_result(before, student_of(key)) or not contact.note.is_blank()
  })

  kept_reasons = tx.keeps_rule("changing a known result says why", are_explained)
  proved require kept_reasons

  // A student's result is their highest-numbered entry, so that has to be the newest.
  are_last = contacts.all_changes(before.contacts, (key, _, _) => {
    key.2 == before.contacts.count_under(student_of(key))
  })

  kept_order = tx.keeps_rule("a new entry goes at the end of its student's history", are_last)
  proved require kept_order
}

fn had_known_result(before: State, student: StudentKey) -> Bool {
  claim result == (facts.latest_outcome(before, student) is :passed | :failed | :absent)

  records.outcome_of(access.history_at(before, student)).is_known
}

// ## A class's ranges

fn class_range_rules(before: State, after: State, edit tx: saved_state.Tx) {
  State { publications, .. } = after

  same_publications = publications.all_changes(before.publications, (_, _, _) => false)
  kept_publishers =
    tx.keeps_rule("only a director publishes", same_publications or is_by_director(tx))
  proved require kept_publishers

  only_taken_down = publications.all_changes(before.publications, (_, was, now) => {
    published = was else return true
    now == Publication { ..published, is_taken_down: true }
  })

  kept_publications = tx.keeps_rule("a published range can only be taken down", only_taken_down)
  proved require kept_publications

  are_true = publications.all_changes(before.publications, ((class_id, _), was, now) => {
    was is not none
      or (now is some(added) and added.at == tx.now and is_true(before, class_id, added))
  })

  kept_truth = tx.keeps_rule("a published range is what the records gave at that moment", are_true)
  proved require kept_truth

  are_dated = publications.all_changes(before.publications, (_, was, now) => {
    was is not none or (now is some(added) and added.day is not none)
  })

  kept_days = tx.keeps_rule("a new range is saved with its day", are_dated)
  proved require kept_days

  are_broad = publications.all_changes(before.publications, ((class_id, _), was, _) => {
    if was is not none { return true }
    tally = access.whole_tally(before, class_id)
    tally.passed + tally.failed >= 5 and tally.passed > 0
  })

  kept_breadth =
    tx.keeps_rule("a new range rests on 5 known results, of which one is a pass", are_broad)
  proved require kept_breadth

  are_discreet = publications.all_changes(before.publications, ((class_id, _), was, _) => {
    if was is not none { return true }
    marks = access.marks_in(before, class_id)
    giveaways.tutor_who_could_tell(marks, access.director_ids(tx.members)) is none
  })

  kept_secrets = tx.keeps_rule("a new range doesn't leave a tutor with only failures", are_discreet)
  proved require kept_secrets

  leave_rests_hidden = publications.all_changes(before.publications, ((class_id, _), was, _) => {
    was is not none or not exposes_rest(before, class_id)
  })

  kept_hidden =
    tx.keeps_rule("a class's first range doesn't expose its year's rest", leave_rests_hidden)
  proved require kept_hidden

  // Visitors are shown the highest-numbered range, so that has to be the newest.
  are_newest = publications.all_changes(before.publications, ((class_id, number), was, _) => {
    was is not none or number == before.publications.count_under(class_id)
  })

  kept_newest = tx.keeps_rule("a new range comes after its class's earlier ones", are_newest)
  proved require kept_newest
}

fn is_true(db: State, class_id: Str, publication: Publication) -> Bool {
  db.classes.get(class_id) is some(class)
    and class.is_started
    and figures.of_class(class.details, access.whole_tally(db, class_id)) == publication.figures
}

fn exposes_rest(db: State, class_id: Str) -> Bool {
  claim result == facts.would_expose_rest(db, class_id)

  access.saved_pool_with_class(db, class_id) is some(pool)
    and pool.rest_left_by(db, class_id) is some(rest)
    and rest.is_exposed()
}

// ## A year's target

fn year_target_rules(before: State, after: State, edit tx: saved_state.Tx) {
  State { year_targets, .. } = after

  same_targets = year_targets.all_changes(before.year_targets, (_, _, _) => false)
  kept_targets =
    tx.keeps_rule("only a director sets a year's target", same_targets or is_by_director(tx))
  proved require kept_targets
}

// ## A year's ranges

fn year_range_rules(before: State, after: State, edit tx: saved_state.Tx) {
  State { publications, year_publications, .. } = after

  same_years = year_publications.all_changes(before.year_publications, (_, _, _) => false)
  kept_year_publishers =
    tx.keeps_rule("only a director publishes a year", same_years or is_by_director(tx))
  proved require kept_year_publishers

  years_stay = year_publications.all_changes(before.year_publications, (_, was, now) => {
    published = was else return true
    now == YearPublication { ..published, is_taken_down: true }
  })

  kept_years = tx.keeps_rule("a year's range can only be taken down", years_stay)
  proved require kept_years

  years_are_true = year_publications.all_changes(before.year_publications, (key, was, now) => {
    was is not none
      or (now is some(added)
        and added.at == tx.now
        and is_whole_year(before, year_of_range(key), added))
  })

  kept_whole_years =
    tx.keeps_rule("a year's range is what the records of all its classes gave", years_are_true)
  proved require kept_whole_years

  years_are_discreet = year_publications.all_changes(before.year_publications, (key, was, now) => {
    (none, some(added)) = (was, now) else return true
    marks = current_year_pool(before, year_of_range(key), added.day, []).marks()
    tally = giveaways.everyone(marks)
    tally.passed + tally.failed >= 5
      and tally.passed > 0
      and giveaways.tutor_who_could_tell(marks, access.director_ids(tx.members)) is none
  })

  kept_year_secrets =
    tx.keeps_rule("a year's students pass the checks on a class's", years_are_discreet)
  proved require kept_year_secrets

  // A class that went up in the same change would leave a different rest.
  same_publications = publications.all_changes(before.publications, (_, _, _) => false)
  rests_are_hidden = year_publications.all_changes(before.year_publications, (key, was, now) => {
    (none, some(added)) = (was, now) else return true
    pool = current_year_pool(before, year_of_range(key), added.day, access.director_ids(tx.members))
    same_publications and not pool.rest(before).is_exposed()
  })

  kept_rests = tx.keeps_rule("a year's range doesn't expose its rest", rests_are_hidden)
  proved require kept_rests

  years_are_newest = year_publications.all_changes(before.year_publications, (key, was, _) => {
    was is not none or key.2 == before.year_publications.count_under(year_of_range(key))
  })

  kept_year_order =
    tx.keeps_rule("a new range comes after its year's earlier ones", years_are_newest)
  proved require kept_year_order
}

fn is_whole_year(db: State, year: YearKey, publication: YearPublication) -> Bool {
  classes = db.classes_in(year, publication.day)
  tally = giveaways.everyone(access.current_pool(db, classes, []).marks())
  classes.all(it => it.1.is_started)
    and publication.class_ids == classes.map(it => it.0)
    and figures.of_year(classes, tally) == publication.figures
}

fn current_year_pool(db: State, year: YearKey, day: time.Date, director_ids: [Text]) -> Pool {
  access.current_pool(db, db.classes_in(year, day), director_ids)
}

// ## What a year's ranges counted

fn saved_pool_rules(before: State, after: State, edit tx: saved_state.Tx) {
  State { year_publications, year_pools, merged_pools, .. } = after

  pools_are_true = year_publications.all_changes(before.year_publications, (key, was, now) => {
    (none, some(added)) = (was, now) else return true
    inside(year_pools.get(year_of_range(key))) is some(pool)
      and pool.director_ids == access.director_ids(tx.members)
      and pool.classes.map(it => it.id) == added.class_ids
      and pool.classes.all(it => it.marks == access.marks_in(before, it.id))
      and not merged_pools.has(year_of_range(key))
  })

  kept_counts = tx.keeps_rule("a year's range is saved with what it counted", pools_are_true)
  proved require kept_counts

  pools_stay = year_pools.all_changes(before.year_pools, (year, _, _) => {
    year_publications.count_under(year) > before.year_publications.count_under(year)
  })

  kept_pools = tx.keeps_rule("what a year's latest range counted is kept as it was", pools_stay)
  proved require kept_pools

  merged_stay = merged_pools.all_changes(before.merged_pools, (year, _, _) => {
    year_publications.count_under(year) > before.year_publications.count_under(year)
  })

  kept_merged =
    tx.keeps_rule("what merged years counted is kept until they're published as one", merged_stay)
  proved require kept_merged
}

// ## What the rules share

fn is_by_director(tx: saved_state.Tx) -> Bool { roles.is_director(tx.role) }

// An earlier release may have saved a name that has neither.
fn is_kept_or_readable(was: Name?, now: Name?) -> Bool {
  name = now else return true
  was == name or spelling.has_letter_or_digit(name)
}

// This reads anyone's row, so main.stet's claim stops any export from reaching it.
fn inside<T: Copy + Owned>(stored: Private<T>?) -> T? {
  row = try stored
  row.read(private_rows.read_as(row.owner))
}
