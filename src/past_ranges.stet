// The ranges that a class or a year has had, and what depends on the last of them.
import calls { Seen }
import time
import ../share/public_figures { Basis }
import ../share/rates { Range, Tally, smallest_group }
import ./account
import ./state { State }

pub data PastRange { key number: Int, range: Range, day: time.Date, author: Text }

pub fn PastRange.new(
  db: State,
  number: Int,
  range: Range,
  day: time.Date,
  author_id: Str,
) -> PastRange {
  PastRange { number, range, day, author: account.name_of(db, author_id) }
}

// A last range that has been taken down counts too, since someone may have read it.
pub fn is_close_to_last(tally: Tally, last: Basis?) -> Bool {
  last is some(basis) and tally.known() - basis.known() < smallest_group
}

// `seen` and `current` are a status as the director saw it and as it is now, and `past_of` gives
// its ranges, newest first. `noun` is "class" or "year".
pub fn number_to_take_down<S: Equal>(
  noun: Str,
  seen: Seen<S>,
  current: S,
  past_of: fn(S) -> List<PastRange>,
) -> Int {
  past = past_of(current)

  // New results don't matter here, but a newer range does.
  if past != past_of(seen.value) { seen.check_unchanged(current) }
  past.first()?.number else fail calls.invalid("This {noun} has never been published.")
}
