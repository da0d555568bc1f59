// What a tutor can learn about a student's exam. `no_answer` is also where every student starts.
pub table Outcome | label: Str {
  passed          | "Passed"
  failed          | "Failed"
  absent          | "Skipped the exam"
  said_absent     | "Said to have skipped"
  refused         | "Won't say"
  no_answer       | "No answer yet"
}
