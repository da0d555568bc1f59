// The rows that the server saves. A form shows the message that follows each `where`.
import time
import server/backend { ServerZone }
import server/store
import ../share/contact_details
import ../share/outcomes { Outcome }
import ../share/public_figures { Figures, YearFigures }
import ../share/spelling

pub type Name = Text
  where not it.is_blank() and it.char_count() <= 100, "Enter a name of up to 100 characters."

pub type Target = Int where 1 <= it <= 100, "Choose a whole percentage from 1 to 100."

pub data ClassDetails { name: Name, exam: Name, exam_date: time.Date, target: Target }

// A calendar year, and the `match_key` of an exam.
pub type YearKey = (Int, Text)

pub fn year_of(details: ClassDetails) -> YearKey {
  (details.exam_date.year, spelling.match_key(details.exam))
}

// For a key that an earlier release may have made, in a saved row or in a link.
pub fn current_key(year: YearKey) -> YearKey { (year.0, spelling.match_key(year.1)) }

// Starting follow-up locks a class's list, for good.
pub data Class { details: ClassDetails, is_started: Bool = false }

// Both of these may be empty, since a school doesn't always have them.
pub type Phone = Text
  where it.is_empty() or contact_details.is_phone(it), "Enter a phone number, or leave it empty."

pub type Address = Text
  where it.is_empty() or contact_details.is_email(it), "Enter an email address, or leave it empty."

pub data StudentDetails { name: Name, phone: Phone = "", email: Address = "" }

pub data SavedStudent { details: StudentDetails }

pub type Note = Text where it.char_count() <= 500, "Keep the note to 500 characters."

// One try at reaching a student, and what came of it. A confirmed absence says who confirmed it.
pub type Contact {
  pub readonly outcome: Outcome,
  pub readonly note: Note,
  pub readonly author_id: Text,
  pub readonly at: Moment,
  pub readonly next_try: time.Date?,
} where (outcome != :absent or not note.is_blank()) and outcome.is_chased == (next_try is not none)

pub Contact is store.Row

// This is the only way to make one, so every caller has to prove that it asked for the note.
pub fn Contact.new(
  outcome: Outcome,
  take note: Note,
  author_id: Str,
  at: Moment,
  next_try: time.Date?,
) -> Contact {
  proved require outcome != :absent or not note.is_blank()
  proved require outcome.is_chased == (next_try is not none)

  Contact { outcome, note, author_id, at, next_try }
}

// A student's result is whatever was recorded last.
pub fn outcome_of(history: [Contact]) -> Outcome { history.last()?.outcome else :no_answer }

// `day` is the day it was published, or none if an earlier release saved it.
pub data Publication {
  figures: Figures,
  author_id: Text,
  at: Moment,
  is_taken_down: Bool = false,
  day: time.Date? = none,
}

pub fn Publication.day_shown(self, zone: ServerZone) -> time.Date {
  @day else zone.to_local(@at).date
}

// It counted these classes, which are those that had sat the exam by the `day` it was published.
pub data YearPublication {
  figures: YearFigures,
  class_ids: List<Text>,
  day: time.Date,
  author_id: Text,
  at: Moment,
  is_taken_down: Bool = false,
}
