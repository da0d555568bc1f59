// What the server saves, and how it's found. rules.stet says how it may change.
part regrouping
part rules

import time
import server/members
import server/private_rows { Private }
import server/rules as server_rules
import server/saved_state
import server/store
import ../share/spelling
import ./access
import ./facts
import ./figures
import ./giveaways
import ./records {
  Class, Contact, Name, Publication, SavedStudent, Target, YearKey, YearPublication,
}
import ./roles
import ./roles { Role }
import ./subtraction { Pool }

// The ids of a class and of a student in it.
pub type StudentKey = (Text, Text)

// A student's key, and the contact's number in their history, from 0.
pub type ContactKey = (Text, Text, Int)

fn student_of(key: ContactKey) -> StudentKey { (key.0, key.1) }

// A year's key, and the number of one of its ranges, from 0.
pub type YearRangeKey = (Int, Text, Int)

pub fn year_of_range(key: YearRangeKey) -> YearKey { (key.0, key.1) }

pub type State {
  pub school_name: Name = "Our school",
  pub names: store.Table<Text, Name> = store.Table(),  // of tutors and directors, by account id
  pub classes: store.Table<Text, Class> = store.Table(),

  // A student's owner is their tutor, or "" if they have none. Only access.stet can read one.
  pub students: store.Table<StudentKey, Private<SavedStudent>, store.InMemory, StudentIndexes> =
    store.Table(),

  // A contact's owner is its student, so it can be read by whoever can read them.
  pub contacts: store.Table<ContactKey, Private<Contact>> = store.Table(),

  // By class id, and then by number from 0.
  pub publications: store.Table<(Text, Int), Publication> = store.Table(),

  pub year_targets: store.Table<YearKey, Target> = store.Table(),
  pub year_publications: store.Table<YearRangeKey, YearPublication> = store.Table(),

  // A year's saved pools are in these two, so go through `saved_pools` and `save_pool`. The first
  // has what its latest range counted. If several published years have become one, the second has
  // what the last range of each of the others counted. Only access.stet can read a pool's results.
  pub readonly year_pools: store.Table<YearKey, Private<Pool>> = store.Table(),
  pub readonly merged_pools: store.Table<YearKey, List<Private<Pool>>> = store.Table(),

  // How often the years have been moved to new keys, which is how the rules tell that change apart.
  regroupings: Int = 0,
}

pub State is store.Tables

pub fn State.is_started(self, class_id: Str) -> Bool {
  claim result == (@classes.row(class_id) is some(class) and class.is_started)

  @classes.get(class_id)?.is_started == true
}

// Visitors see only a class's newest publication, and none if that has been taken down.
pub fn State.on_show(self, class_id: Str) -> Publication? {
  claim every number: Int {
    if facts.is_newest(self, class_id, number)
        and @publications.row((class_id, number)) is some(saved) {
      result == if saved.is_taken_down { none } else { some(saved) }
    }
  }

  claim if result is not none {
    any number: Int { facts.is_newest(self, class_id, number) }
  }

  (key, newest) = try @publications.all().under(class_id).reversed().limit(1).to_list().first()
  prove facts.is_newest(self, class_id, key.1)
  if newest.is_taken_down { none } else { newest }
}

// A range that was taken down counts too, since someone may have read it.
pub fn State.was_published(self, class_id: Str) -> Bool { @publications.count_under(class_id) > 0 }

// Returns none if the class is empty, or its exam is still to come.
pub fn State.year_counting(self, id: Str, class: Class, today: time.Date) -> YearKey? {
  if class.details.exam_date > today or @students.count_under(id) == 0 { return none }
  records.year_of(class.details)
}

// With their ids, so the earliest-created comes first.
pub fn State.classes_in(self, year: YearKey, today: time.Date) -> List<(Text, Class)> {
  claim identical(result, facts.classes_in(self, year, today))

  @classes.all().to_list().filter(((id, class)) => @year_counting(id, class, today) == year)
}

// Its range may have been taken down.
pub fn State.latest_key(self, year: YearKey) -> YearRangeKey? {
  claim if result is some(key) { (key.0, key.1) == year and facts.is_latest(self, key) }
  claim every number: Int {
    if facts.is_latest(self, (year.0, year.1, number)) { result == (year.0, year.1, number) }
  }

  (try @year_publications.all().under(year).reversed().limit(1).to_list().first()).0
}

pub fn State.year_on_show(self, year: YearKey) -> YearPublication? {
  newest = try @year_publications.get(try @latest_key(year))
  if newest.is_taken_down { none } else { newest }
}

// Whether any of the year's ranges has counted the class, even one that was taken down.
pub fn State.has_counted(self, year: YearKey, class_id: Str) -> Bool {
  claim result == any number: Int {
    @year_publications.row((year.0, year.1, number)) is some(saved)
      and saved.class_ids.has(class_id)
  }

  rows = @year_publications.all().under(year).to_list()
  prove every (key, saved) in rows {
    identical(@year_publications.row((year.0, year.1, key.2)), some(saved))
  }

  rows.any(row => row.1.class_ids.has(class_id))
}

// What was counted by each of the year's ranges that a class's is still checked against.
pub fn State.saved_pools(self, year: YearKey) -> List<Private<Pool>> {
  var pools = @merged_pools.get(year) else []
  if @year_pools.get(year) is some(last) { pools.push(last) }
  pools
}

// A new range counts the whole year, so its pool replaces all of those.
pub fn State.save_pool(edit self, year: YearKey, take pool: Pool) {
  @year_pools.put(year, Private("", pool))
  @merged_pools.remove(year)
}

pub data StudentIndexes { id: store.Index<Text>, tutor: store.Index<Text> }

pub StudentIndexes is store.Indexes<StudentKey, Private<SavedStudent>> {
  fn add_keys(edit self, key: StudentKey, stored: Private<SavedStudent>) {
    @id.add_unique(key.1)
    @tutor.add(stored.owner)
  }
}

pub const database = saved_state.Database<State>.new()

// People sign in with an email address that they've shown is theirs. Their session is in a cookie.
pub const store_options: saved_state.Options = saved_state.Options {
  members: members.Options {
    token_transport: :cookie,
    names: :confirmed_emails,
    top_role: Role.director.rank(),  // so that a director who leaves can be removed by another
  },
}
