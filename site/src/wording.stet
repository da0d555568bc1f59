// Phrases that several screens use.
import locale
import time

pub fn exam_line(exam: Str, exam_date: time.Date) -> Text { "{exam} · {locale.date(exam_date)}" }
