# Notes

## Open questions for the owner
1. **Should the ranges that two spellings had still hold a class back once they've been published as
   one year?** Here they don't, just as a year's earlier ranges don't when a class has joined it. Say
   one spelling had A (5 passes) and B (5 failures), and the other had C (5 passes). A is refused
   until the merged year is published. Then it's offered, and whoever read the old 50% can tell that
   all of B failed.

## Rules that must always hold
Who sees what:
- A visitor sees the school's name and the published ranges, and never a student's name or result.
- A tutor sees only their own students. They record what those say, and correct their phone
  and email.
- The totals that a tutor is given count only their own students. In a shared class they get no
  verdict on the target, and no range of the whole class but the published one.
- No range, taken by itself as it's published, rests on fewer than 5 known passes and failures, or
  on failures alone. Absences don't count toward the 5.
- Nor does one leave a tutor with a group of other people's students whose known results are all
  failures. So it's refused if, for some tutor with a student in the class, the students who aren't
  theirs include a known failure and no known pass. A tutor who is a director isn't checked, unless
  they're disabled. A year's pooled students are checked as one class.
- In whichever order a year and its classes are published from the same records, subtraction leaves
  no visitor or tutor with a group of other people's students whose known results are all failures.
- Of a year, a tutor gets only what a visitor does.
- A director sees every student, and can do all that a tutor can. Only a director sets up classes
  and targets, lists students, chooses their tutors, publishes, and invites people.

The range:
- An unknown result counts as a failure at the low end, and as a pass at the high end. A refusal to
  say is unknown, and so is an absence that isn't confirmed.
- Only confirmed absentees leave the total. Once follow-up has started, no student is removed from
  a class or moved to another, and the class isn't deleted.
- A class never gains a second student of the same name unless a director has said that they're
  different people.
- These never make two names differ, whether they're students' or exams': case, with i, ı, İ and I as
  one letter; spaces, even ones left out; invisible characters; and the kind of apostrophe or dash.
  A name is still shown as it was typed.
- A new student, and a new name for a class or an exam, has a visible letter or digit, in any script.
  One that was saved without stays as it is, and that student still counts.
- Someone who is on a locked list by mistake stays on it, and counts as unknown.
- A student's name is never edited, or one could be swapped for another on a locked list.
- Whatever the unknown results turn out to be, the true pass rate is inside the range that's shown.
  So the low end is rounded down, and the high end up.
- A target is supported only when the low end reaches it. "More passes needed" is the fewest
  unknown results that would have to be passes for that.

Years:
- A year is all the classes with one exam name and an exam date in one calendar year, up to today.
  Exam names are compared as students' names are. Empty classes are ignored.
- A year's range counts every student of every class in it, except confirmed absentees, and their
  true pass rate lies inside it. Someone in two classes counts in each.
- A year isn't published while one of its classes hasn't started follow-up.
- A year's *rest* is its classes that have never been published, and a range that was taken down
  counts as published. The rest is *exposed* if its students have a known failure and no known pass,
  or, taken as one class, fail the check on tutors.
- A year's range is refused if its rest is exposed. A class's first range is refused if it would
  expose the rest of its year's latest range, even one taken down, going by the classes, results and
  tutors as they were when that was published.
- Once a published year has counted a class, the class never moves to another exam or year.

The record:
- Nothing is recorded about a student before their class's follow-up has started.
- What has been recorded is never edited or erased. A correction is a new entry, and each entry says
  who made it and when.
- A confirmed absence says how it was confirmed, and changing a known result says why.
- Nobody's entry replaces a result that was recorded while their form was open, unless they've been
  stopped and told. What they typed is kept, and they can then record it.
- "Mark as passed" marks nobody who wasn't ticked and named in its confirmation.
- "Mark as passed" never overturns a failure or a confirmed absence. Such a student is left as they
  are, the confirmation says so by name, and the rest are marked.
- The passes in one confirmation are saved together, once each, or not at all.

Publishing:
- A published range is what the records gave at the moment of publishing, and has that day's date.
  Nobody types it in, and it never changes. It can only be replaced by a newer one, or taken down.
- A range keeps its date if the server's time zone is changed. README.md gives the one exception.

## Other rules that a user would notice
- Nobody joins by themselves. Directors can demote or disable each other, but not themselves.
- People choose their own names, and two may have the same. So a director is shown the email address
  too, in a student's history and when choosing a tutor. A tutor sees only the name.
- Follow-up can't start before the day of the exam, and the exam can't then be moved to the future.
- A student who was left out can still be added after follow-up has started.
- If a pasted name is already in the class, or is twice in the paste, nobody is added until the
  director confirms that these are different people. The same name, phone and email is refused
  outright, unless there's no phone and no email.
- A confirmation covers only the students who were shown. If anyone with that name has been added or
  had their details corrected since, the director is asked again.
- A pasted line with nothing visible is skipped.
- A pasted line is refused if its name is a heading such as "Student name", or has 5 or more digits.
  Other headings aren't recognized, so the form shows the first and last names that it would add.
- An absence is confirmed when the student or the exam board says so, and the tutor writes down
  which. The director doesn't countersign. Hearsay is recorded as "said to have skipped".
- A student's result is whatever was recorded last.
- Once follow-up has started, a director or a tutor can tick students in a class's list and mark them
  as passed, with no note. Only passes are recorded this way, and only for students whose result is
  unknown. Someone who has already passed is left as they are, and isn't counted.
- If anything is recorded about a ticked student while the confirmation is open, even about one who
  was being left as they are, nobody is marked, and the user is told whose record changed.
- Nobody is marked either if a ticked student has left the user's list, or if there are more ticks
  than fit in the server's 2 MB request, which is about 17,000.
- Marking clears the ticks. Cancelling, or being refused, keeps them.
- Once follow-up has started, ticks last through searching, filtering, sorting and paging, and
  "Change tutor" acts on all of them too. Until then only a director has tick boxes, and a search or
  a filter clears them, so that "Remove" never takes someone whom it hides.
- "Change tutor" is for the students who were ticked when it was opened, even if follow-up starts
  meanwhile. If it can't move them all, it moves nobody and says why.
- A student who hasn't been reached is due again in 3 days, unless the tutor picks another day,
  which can't be in the past or over a year away. Someone who refuses to say isn't chased again.
- A note or a pasted list isn't kept on the device, so closing its dialog discards it.
- A student who changes tutor takes their history along, and the old tutor no longer sees them.
- A disabled tutor keeps their students until a director hands them on. Team warns of the students
  still to chase who have no tutor, a disabled one, or one who hasn't accepted their invitation.
- Disabling a director doesn't withdraw the invitations that they sent.
- An invitation can't be withdrawn while its person has students.
- Visitors see only a class's newest range. If a correction or a late student puts the class
  outside it, the director is warned, and it stays up under its date until they act.
- A refusal to publish says what's missing. If it's because of a tutor, it names them, and says that
  a pass among the other students would lift it.
- A director is trusted not to move students about to get round the check on tutors.
- If a class has been published before, even if that was taken down, and its known passes and
  failures have grown by fewer than 5 since its last range, the director is warned before confirming
  that the two could be compared. That includes no growth at all. It's never a reason to refuse.
- A range that's already up stays up, and can be taken down, even if it would be refused now.
- A year's exam is spelled as in the earliest-created of the classes that it counts.
- Years that were saved under two spellings of one exam are one year, with the ranges of both and the
  higher target. The range that was published last is its latest, so if that was taken down, visitors
  see neither.
- Until such a year is published again, a class's first range is checked against the last range of
  the spelling that counted it, for refusals and warnings alike.
- A year has no target until a director gives it one, and emptying the field removes it. The target
  belongs to the exam and year, so it doesn't follow a class that's moved.
- Visitors see years above classes, latest year first, then by exam name. A year names no class.
- A refusal over the rest names its classes, every tutor concerned, and what would lift it.
- "Tutors as they were" includes who was a director then, so a later change of role doesn't change
  whether a class's first range would expose the rest.
- A class that its year's latest range didn't count can't be subtracted from that range, so it's
  neither refused nor warned about because of that one.
- The warning about comparing applies between a year's ranges as between a class's.
- Where that warning doesn't show, a director is warned if a year has more known failures than its
  last range counted, even one taken down, and no more known passes. It's never a reason to refuse,
  and a class has no such warning.
- A director is warned if a year's range, or a class's first, leaves a rest with 1 to 4 known passes
  and failures.
- A director is warned if publishing leaves a class's latest range and its year's latest, even ones
  taken down, with different figures for that class, fewer than 5 known passes and failures apart in
  either direction. The figures are the range and the three counts, and not the names or the date.
- "Today" is the day in the server's time zone.
