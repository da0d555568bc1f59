// A year is saved under the `match_key` of its exam. An earlier release may have matched fewer
// spellings, so before the server takes a request, it moves each year to the key that it has now.
part of state

pub fn regroup_years() {
  saved = database.state()
  years = saved.year_targets.all().keys() + saved.year_pools.all().keys()
  if years.any(year => records.current_key(year) != year) {
    database.change(server_rules.no_caller(), (db, _) => db.regroup())
  }
}

// Years that come to share a key have the ranges of them all, and the highest target.
fn State.regroup(edit self) {
  saved = copy self
  @regroupings += 1
  @year_targets.clear()
  @year_publications.clear()
  @year_pools.clear()
  @merged_pools.clear()

  for (old_year, target) in saved.year_targets.all().to_list() {
    year = records.current_key(old_year)
    @year_targets.put(year, max(target, @year_targets.get(year) else target))
  }

  ranges = saved.year_publications.all().to_list()
  for (key, range) in ranges.sorted_by(row => saved.turn_of(row.0)) {
    old_year = year_of_range(key)
    year = records.current_key(old_year)
    @year_publications.insert((year.0, year.1, @year_publications.count_under(year)), range)
    if saved.latest_key(old_year) == key { @bring_pools(saved, old_year, year) }
  }
}

// The pool that's brought last is the year's own.
fn State.bring_pools(edit self, saved: State, old_year: YearKey, year: YearKey) {
  others = @saved_pools(year) + (saved.merged_pools.get(old_year) else [])
  if not others.is_empty() { @merged_pools.put(year, others) }
  @year_pools.put(year, saved.year_pools.get(old_year) else panic("a range is saved with its pool"))
}

// When the range was published, but never before its year's earlier ones, since a clock can be set
// back.
fn State.turn_of(self, key: YearRangeKey) -> Moment {
  so_far = @year_publications.all().under(year_of_range(key)).through(key)
  so_far.map(row => row.value().at).max() else panic("the range is among them")
}
