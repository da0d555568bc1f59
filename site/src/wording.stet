// Phrases that several screens use.
import locale
import time
import ../../share/public_figures { Basis, YearFigures }
import ../../share/rates { Range }
import ../../src/people { Person }

pub fn exam_line(exam: Str, exam_date: time.Date) -> Text { "{exam} · {locale.date(exam_date)}" }

pub fn year(exam: Str, number: Int) -> Text { "{exam} {number}" }

pub fn classes(count: Int) -> Text { count.with_noun("class", "classes") }

// People choose their own names, so it's the address that says who they are.
pub fn who(person: Person) -> Text { "{person.name} ({person.email})" }

pub fn range(of: Range) -> Text {
  if of.low == of.high { "{of.low}%" } else { "{of.low}–{of.high}%" }
}

pub fn basis(counts: Basis) -> Text {
  var text: Text = "We know the results of {counts.known()} of {counts.total} students."
  if counts.absent > 0 { text.add(" Another {counts.absent} didn't sit the exam.") }
  text
}

pub fn year_basis(figures: YearFigures) -> Text {
  "This counts {classes(figures.class_count)}. {basis(figures.basis())}"
}
