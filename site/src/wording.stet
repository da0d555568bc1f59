// Phrases that several screens use.
import locale
import time
import ../../share/rates { Range }

pub fn exam_line(exam: Str, exam_date: time.Date) -> Text { "{exam} · {locale.date(exam_date)}" }

pub fn range(of: Range) -> Text {
  if of.low == of.high { "{of.low}%" } else { "{of.low}–{of.high}%" }
}
