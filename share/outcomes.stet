// What a tutor can learn about a student's exam. `no_answer` is also where every student starts. A
// student whose outcome `is_chased` stays on the follow-up list.
pub table Outcome | label: Str             | is_known: Bool | is_chased: Bool {
  passed          | "Passed"               | true           | false
  failed          | "Failed"               | true           | false
  absent          | "Skipped the exam"     | true           | false
  said_absent     | "Said to have skipped" | false          | true
  refused         | "Won't say"            | false          | false
  no_answer       | "No answer yet"        | false          | true
}

pub const days_between_tries = 3
