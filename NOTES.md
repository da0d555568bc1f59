# Notes

## Rules that must always hold
Who sees what:
- A visitor sees the school's name and the published ranges, and never a student's name or result.
- A tutor sees only their own students. They record what those say, and correct their phone
  and email.
- The totals that a tutor is given count only their own students. In a shared class they get no
  verdict on the target, and no range of the whole class but the published one. Of a year, they get
  only what a visitor does.
- A director sees every student, and can do all that a tutor can. Only a director sets up classes
  and targets, lists students, chooses their tutors, publishes, and invites people.

A class's list:
- Once follow-up has started, no student is removed from a class or moved to another, and the class
  isn't deleted. Someone who is on it by mistake stays, and counts as unknown.
- A student's name is never edited, or one could be swapped for another on a locked list.
- A class never gains a second student of the same name unless a director has said that they're
  different people.
- These never make two names differ, whether they're students' or exams': case, with i, ı, İ and I as
  one letter; spaces, even ones left out; invisible characters; and the kind of apostrophe or dash.
  A name is still shown as it was typed.
- A new student, and a new name for a class or an exam, has a visible letter or digit, in any script.

The record:
- Nothing is recorded about a student before their class's follow-up has started.
- What has been recorded is never edited or erased. A correction is a new entry, each entry says who
  made it and when, and a student's result is whatever was recorded last.
- A confirmed absence says how it was confirmed, and changing a known result says why.
- Nobody's entry replaces a result that was recorded while their form was open, unless they've been
  stopped and told. What they typed is kept, and they can then record it.
- "Mark as passed" marks only students who were ticked and named in its confirmation, and they're
  saved together, once each, or not at all. It never overturns a failure or a confirmed absence: the
  confirmation names such a student, and the rest are marked.

The range, of a class or of a year:
- It counts every student but the confirmed absentees. An unknown result is a failure at the low end
  and a pass at the high end. A refusal to say is unknown, and so is an absence that isn't confirmed.
- Whatever the unknown results turn out to be, the true pass rate is inside the range that's shown.
  So the low end is rounded down, and the high end up.
- A target is supported only when the low end reaches it. "More passes needed" is the fewest
  unknown results that would have to be passes for that.
- A year is all the classes with one exam name and an exam date in one calendar year, up to today
  in the server's time zone. Empty classes are ignored, and someone in two classes counts in each.

Publishing:
- A published range is what the records gave at the moment of publishing, and has that day's date.
  Nobody types it in, and it can only be replaced by a newer one, or taken down. It keeps its date
  if the server's time zone is changed, with the one exception that README.md gives.
- A year isn't published while one of its classes hasn't started follow-up. Once a published year
  has counted a class, the class never moves to another exam or year.
- No range, taken by itself as it's published, rests on fewer than 5 known passes and failures, or
  on failures alone. Absences don't count toward the 5.
- *The check on tutors:* a range is refused if, for some tutor with a student in it, the students who
  aren't theirs include a known failure and no known pass. A tutor who is a director isn't checked,
  unless they're disabled. A year's students are checked as one class.
- In whichever order a year and its classes are published from the same records, subtraction leaves
  no visitor or tutor with a group of other people's students whose known results are all failures.
- So a year's range is refused if its rest is exposed. Its *rest* is its classes that have never been
  published, and a range that was taken down counts as published. The rest is *exposed* if its
  students have a known failure and no known pass, or, taken as one class, fail the check on tutors.
- A class's first range is refused if it would expose the rest of its year's latest range, even one
  taken down. That goes by the classes, results, tutors and directors as they were when that was
  published, so it neither stops nor warns about a class that it didn't count. In a merged year, it
  goes by the last range of the spelling that counted the class, until the year is published as one.
  After that, the spellings' old ranges hold no class back.

## Other rules that a user would notice
People:
- Nobody joins by themselves. Directors can demote or disable each other, but not themselves.
- People choose their own names, and two may have the same. So a director is shown the email address
  too, in a student's history and when choosing a tutor. A tutor sees only the name.
- A student who changes tutor takes their history along, and the old tutor no longer sees them.
- A disabled tutor keeps their students until a director hands them on. Team warns of the students
  still to chase who have no tutor, a disabled one, or one who hasn't accepted their invitation.
- An invitation can't be withdrawn while its person has students.

Adding students:
- Follow-up can't start before the day of the exam, and the exam can't then be moved to the future.
  A student who was left out can still be added afterward.
- If a pasted name is already in the class, or is twice in the paste, nobody is added until the
  director confirms the students who are shown. They're asked again if anyone with that name has
  been added or had their details corrected since. The same name, phone and email is refused
  outright, unless there's no phone and no email.
- A pasted line with nothing visible is skipped. One is refused if its name is a heading such as
  "Student name", or has 5 or more digits.

Following up:
- An absence is confirmed when the student or the exam board says so, and the tutor writes down
  which. The director doesn't countersign. Hearsay is recorded as "said to have skipped".
- A student who hasn't been reached is due again in 3 days, unless the tutor picks another day,
  which can't be in the past or over a year away. Someone who refuses to say isn't chased again.
- A note or a pasted list isn't kept on the device, so closing its dialog discards it.

Ticks on a class's list:
- Until follow-up starts, only a director has tick boxes, and a search or a filter clears them, so
  that "Remove" never takes someone whom it hides. Starting it clears them too. From then on tutors
  have them as well, and they last through searching, filtering, sorting and paging.
- Acting on the ticked students clears the ticks. Cancelling, or being refused, keeps them.
- "Change tutor" is for all the students who were ticked when it was opened, even if follow-up starts
  meanwhile. If it can't move them all, it moves nobody and says why.
- "Mark as passed" needs no note, and neither marks nor counts someone who has already passed.
- It marks nobody if a ticked student has left the user's list, or if there are more ticks than fit
  in the server's 2 MB request, which is about 17,000. Nor does it if anything is recorded about any
  ticked student while the confirmation is open, and the user is then told whose record changed.

Years:
- A year's exam is spelled as in the earliest-created of the classes that it counts.
- A year has no target until a director gives it one, and emptying the field removes it. The target
  belongs to the exam and year, so it doesn't follow a class that's moved.
- Years that were saved under two spellings of one exam are one year, with the ranges of both and the
  higher target. The range that was published last is its latest, so if that was taken down, visitors
  see neither.

Publishing:
- Visitors see only the newest range of each year and class. Years come above classes, latest first
  and then by exam name, and a year names no class.
- A range that's up can stay up or be taken down, even if it would be refused now.
- A refusal to publish says what would lift it. It names the tutor that it's about, and one over the
  rest names its classes and every tutor concerned.
- A director is warned before confirming, but never refused, in these cases. A range that was taken
  down counts in each.
  - A class's or a year's known passes and failures have grown by fewer than 5 since its last range,
    or not at all.
  - Otherwise, a year has more known failures than its last range counted, and no more known passes.
  - A year's range, or a class's first, leaves a rest with 1 to 4 known passes and failures.
  - A class's latest range and its year's would have different figures for that class, fewer than 5
    known passes and failures apart in either direction. The figures are the range and the three
    counts, and not the names or the date.
