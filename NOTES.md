# Notes

## Open questions for the owner
1. **What makes an absence "confirmed"?** Here it's confirmed when the student or the exam board
   says so, and the tutor writes down which. Hearsay is recorded as "said to have skipped", and
   counts as unknown. The director doesn't have to countersign.
2. **How much may a total give away?** A range for a tiny class is as good as a list of results. So
   a class needs 5 students in its total to be published, and can't be published if all of them are
   known to have failed. A class in which everyone passed can be, though that tells anyone who knows
   a student how they did. Someone who compares two published ranges can tell that a result came
   in, but not whose.
   A tutor can subtract their own students from a published range, so the same goes for what's
   left: once any result among a tutor's *other* students is known, there must be 5 of those in the
   total, and not all known to have failed. So a class in which one tutor has all but 1 to 4 can't
   be published, unless everyone listed passed, until that tutor is given the rest. A director who
   tutors counts as a tutor here. **Is that too strict?** These still get through:
   - If 5 or more others all passed, a tutor learns that, as a visitor would of a whole class.
   - The check is of who tutors whom at that moment. It doesn't know what a tutor remembers of a
     student who was moved, or what two tutors tell each other, and it takes no range down later.
3. **May tutors see a whole class's totals?** Here they may only if all of its students are theirs.
   Otherwise they get the totals of their own, no verdict on the target, and the published range.
   Live totals of a shared class would show each colleague's result as it came in, and a tutor
   often knows whose it must be, as when they've handed over the last student to be reached.
4. **What if a student is put on a locked list by mistake?** They stay, and count as unknown. Any
   way to remove them would also be a way to remove someone who has gone quiet.

## Rules that must always hold
Who sees what:
- A visitor sees the school's name and the published ranges, and never a student's name or result.
- A tutor sees only their own students. They record what those say, and correct their phone
  and email.
- The totals that a tutor is given count only their own students.
- No range, taken by itself as it's published, singles out to a tutor a failure by a student who
  isn't theirs. Question 2 says just what that takes.
- A director sees every student, and can do all that a tutor can. Only a director sets up classes
  and targets, lists students, chooses their tutors, publishes, and invites people.

The range:
- An unknown result counts as a failure at the low end, and as a pass at the high end. A refusal to
  say is unknown, and so is an absence that isn't confirmed.
- Only confirmed absentees leave the total. Once follow-up has started, no student is removed from
  a class or moved to another, and the class isn't deleted.
- A student's name is never edited, or one could be swapped for another on a locked list.
- Whatever the unknown results turn out to be, the true pass rate is inside the range that's shown.
  So the low end is rounded down, and the high end up.
- A target is supported only when the low end reaches it. "More passes needed" is the fewest
  unknown results that would have to be passes for that.

The record:
- Nothing is recorded about a student before their class's follow-up has started.
- What has been recorded is never edited or erased. A correction is a new entry, and each entry says
  who made it and when.
- A confirmed absence says how it was confirmed, and changing a known result says why.

Publishing:
- A published range is what the records gave at the moment of publishing, and has that day's date.
  Nobody types it in, and it never changes. It can only be replaced by a newer one, or taken down.

## Other rules that a user would notice
- Nobody joins by themselves. Directors can demote or disable each other, but not themselves.
- People choose their own names, and two may have the same. So a director is shown the email address
  too, in a student's history and when choosing a tutor. A tutor sees only the name.
- Follow-up can't start before the day of the exam, and the exam can't then be moved to the future.
- A student who was left out can still be added after follow-up has started.
- A student isn't added to a class that has someone with the same name, phone and email.
- A pasted line is refused if its name is a heading such as "Student name", or has 5 or more digits.
  Other headings aren't recognized, so the form shows the first and last names that it would add.
- A student's result is whatever was recorded last.
- A student who hasn't been reached is due again in 3 days, unless the tutor picks another day,
  which can't be in the past or over a year away. Someone who refuses to say isn't chased again.
- A student who changes tutor takes their history along, and the old tutor no longer sees them.
- A disabled tutor keeps their students until a director hands them on, and Team warns of that.
- An invitation can't be withdrawn while its person has students.
- Visitors see only a class's newest range. If a correction or a late student puts the class
  outside it, the director is warned, and it stays up under its date until they act.
- "Today" is the day in the server's time zone.
