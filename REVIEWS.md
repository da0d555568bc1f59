# Reviews

## 2027-01-09, at 70e676e

### What was tried
- **In scenes:** pasted lists with odd text, the page's arithmetic at its edges, changes made while a confirmation is open, Back and Escape during one, lost replies, an outage, a restart, two directors removing each other at once, and the gaps that README.md and NOTES.md name.
- **On the built server, in Chromium:** a class of 3,000 from paste to publishing, ticks through searching, paging and Shift, killing the server with a confirmation open, markup and punctuation in names, and the same calls replayed by a stranger.

The arithmetic, who may see which student, and "Mark as passed" all held. Nothing was lost or slow.

### Bugs, worst first
**1. Two spellings of one name are taken for two names, so a student is counted twice, or a year leaves a class out.** NOTES.md says that case and spacing don't make names differ, for students or exams. But each of these pairs does:

| They differ in | A student | An exam |
|-|-|-|
| case, in Turkish | `Ayşe Yılmaz`, `AYŞE YILMAZ` | `İngilizce`, `İNGİLİZCE` |
| spacing | `山田 太郎`, `山田太郎` | `簿記 2級`, `簿記2級` |
| the apostrophe, which phones and word processors curl | `Sean O'Brien`, `Sean O’Brien` | `Driver's test`, `Driver’s test` |

NOTES.md doesn't mention apostrophes, but a reader can hardly tell those two apart.
- *Input, for a student:* follow-up has started in a class of 5 who have all passed. One has the first spelling, with `555 0101` and `s@example.com`. The director pastes the second spelling, with the same phone and email.
  - *Right:* it's refused, as `SAM  LEE` is after `Sam Lee`, or at least the director is asked.
  - *Seen:* they're added with no question, and 100% becomes 83–100%. They can never be removed. Before follow-up, a paste with both spellings is accepted too, and so is one in which a name is repeated between invisible direction marks (U+202A and U+202C).
- *Input, for an exam:* two classes sat it on 2026-06-01. One has the first spelling, with 9 passed and 1 failed. The other has the second, with 2 passed and 8 failed. The director publishes the first spelling's year.
  - *Right:* one year, of 55%, as with `Bar exam` and `BAR  EXAM`.
  - *Seen:* Years lists two. With no warning, visitors are shown "All classes", 90%, "This counts 1 class".

**2. A class's published date changes if the server's time zone is corrected.**
- *Input:* with `TZ=UTC0`, publish a class and its year at about 01:55 UTC on 2027-01-09. Restart with `TZ=America/New_York`, as an owner would who had left it unset at first.
- *Right:* both still say January 9. NOTES.md says that a published range has that day's date, and never changes.
- *Seen:* the class says "As of January 8, 2027", and the year still says January 9.

**3. A tutor can't search for a student who shares their name.**
- *Input:* Ann tutors `Ann Lee` and 40 others, `Student 0` to `Student 39`. She searches the class's list for `Ann`.
- *Right:* just Ann Lee, since no other row shows that word. Her list has no Tutor column on show.
- *Seen:* all 41 match, and she's offered "Select all 41". The search on Follow-up doesn't narrow either.

**4. A refusal leaves a tutor's name blank.**
- *Input:* one year has class A (5 passed, no tutor), B (2 passed, whose tutor Cy hasn't accepted their invitation), C (3 failed, Ann's) and D (1 unknown, Ann's). Publish the year, give Cy's students to Ann, and withdraw Cy's invitation. Then look at publishing A.
- *Right:* NOTES.md says that a refusal names every tutor concerned, and what would lift it.
- *Seen:* "… would leave B, C, D.  could subtract their own students too … with a known pass there by a student who isn't 's." It named Cy until the withdrawal.

### For the owner to decide
README.md or NOTES.md allows each of these, or leaves it open. Each was tried, and could hurt someone.

Results that can be worked out, though SPEC.md says that visitors never see one:
1. **Five failures, by comparing, with no warning.** A class is published with 5 passed and 5 unknown, and those 5 then fail. Neither its next range nor its year's first (50%) brings a warning, though either says that all 5 failed.
2. **A whole class's failures, through an earlier range of its year.** A has 5 passes and B has 5 failures. Their year is published as 50%, so A is refused. A class of 5 passes joins, and the year is published again. A is now offered as 100% with no warning, and whoever read the 50% can tell that all of B failed.
3. **A colleague's failures, to a tutor.** A published year gains 4 failures of Bo's and 1 pass of Ann's. There's no warning, and Ann can tell that those 4 failed. Likewise, Ann has 4 passes in a published class, and Bo has a pass and a failure. If Bo's pass is then handed to Ann, she can tell that his other student failed, and the range stays up.
4. **One student's failure, after only a warning.** 5 passed and 1 unknown is published. The sixth fails, and 83–84% can be published too.
5. **Passes.** "100%" of 5 needs no warning. Nor does a range from which Ann can tell that Bo's only student passed. A year whose rest is one student who passed needs only a warning.

What visitors are told:

6. **A bad class can be dropped from its year.** With classes of 5 passed in 6 and 1 in 10, the director renames the second's exam "Bar exam resit" before the year is published. The year goes up as "All classes", 83–84%, where the two together are 37–38%. That works even if the second class is on the public page under "Bar exam".
7. **A range that's no longer true stays up.** After 3 of 5 passes are corrected to failures, visitors still read 100% for the class and its year. Classes flags the class, but Years shows no flag for the year until it's opened.

Accounts and lists:

8. **A director who is removed can come back.** Eve invites a second address of her own as a director, and is then disabled. She accepts the invitation, and disables the director who removed her.
9. **Two real namesakes with no phone or email can't both be listed.** `Wei Li` twice is refused outright, so the director has to invent a difference, or leave one out of the total.
10. **A paste can add what isn't a student, or a phone.** A heading `Candidate` and a last line `Total: 2` are added as students, with only the preview to say so, and can't be removed once follow-up starts. A birth date (`12/05/2001`) or a candidate number (`20270011`) is saved as the phone, which the preview doesn't show.
11. **Some ordinary lines are refused,** and have to be retyped: `Robert "Bob" Smith`, and a phone number with no-break spaces or direction marks in it.

## 2027-01-09, a second review, at cac9ab8

### What was tried
This looked where the review above didn't, and doesn't repeat its findings.
- **Accounts:** inviting an address again, invitations that are withdrawn, disabled or expired, a change of password, and demoting or disabling someone whose screen is open. Then Back, Escape, printing, and another tutor signing in on that browser.
- **Forms:** signing in again under each open confirmation, a colleague's change during "Change tutor" and "Remove", odd targets and dates, more pasted text, the tables' filters and orders, and a phone 320 pixels wide.
- **On the built server:** 30,000 students in 150 classes with 60 tutors, a year of 24,000 published, a restart, a misspelled TZ, and no mail settings.

Nobody was shown a student who isn't theirs, and no list was locked, range published or pass list marked after an unseen change. At that size, each call that was timed took under 0.3 seconds.

### Bugs, worst first
**1. A missed call can overturn a pass that a colleague has just recorded, with no warning.**
- *Input:* Ann opens Tia, chooses "No answer yet", and types the note `Left a message`. Her session ends, as it does if she changes her password on another device. The director records that Tia passed. Ann signs in again in the dialog that's offered, and presses Record.
- *Or, with no sign-in:* after typing the note, Ann corrects Tia's phone, and presses Save while her connection is down for a few seconds. The director records the pass meanwhile. Once the phone is saved, Ann presses Record.
- *Right:* she's stopped with "this has changed since you opened it", as she is when neither interruption happens. NOTES.md says that changing a known result says why, and her note was written before there was one.
- *Seen, both ways, in scenes and in Chromium:* it's saved at the first press. Tia goes from passed back to unknown, with `Left a message` as the reason. The only signs beforehand are two changed labels, and the pass in the history below the button.

**2. A pasted line that looks empty becomes a student with no visible name.**
- *Input:* follow-up has started in a class of 5 who have all passed. The director pastes three lines: `Sam Lee`, a line with only a direction mark (U+200E), and `Tia Wu`. Text that's copied from a chat or a right-to-left document can have such marks. U+200F and a soft hyphen are read as names too.
- *Right:* 2 students are added, for 71–100%, as when that line is empty or has a zero-width space. Or the line is refused.
- *Seen:* 3 are added, for 62–100%. The preview counts 3, but names only Sam and Tia. The third can never be removed or named, and the link that opens them in the class's list has no width.

**3. "Change tutor" can close as if it had worked, and change nobody.**
- *Input:* before follow-up, a director ticks 3 of Ann's students, chooses "Change tutor" and picks Bo. Another director starts the follow-up. The first presses Assign.
- *Right:* the 3 go to Bo, or the director is told that they didn't.
- *Seen:* the heading changes to "Choose a tutor for 0 students", and Assign closes the dialog with no message. All 3 are still Ann's, so she goes on seeing them and Bo doesn't.

**4. Students with no tutor can't be searched or filtered for, and nor can those who haven't been tried.**
- *Input:* a class has students of Ann's and one with no tutor, and none has been tried. Team tells the director to choose a tutor on the class's screen. There they search for `No tutor`, and then for `Not tried`, which are the words in the rows.
- *Right:* each finds the rows that show it, as `Ann` and `Won't` do.
- *Seen:* neither finds any. The Tutor filter has no choice for them either, on that screen or on Follow-up. And a search for the student `Ye` finds everyone who hasn't been tried.

**5. On a phone, a long email address pushes a student's form off the screen.**
- *Input:* open a student whose address is `alexandra.konstantinidou@student.example.ac.uk`, on a screen 360 pixels wide.
- *Right:* the panel fits, as the app's screens do at 320.
- *Seen:* it's 420 wide. Edit, the note and three of the six results are cut off until it's scrolled sideways. It overflows at 390 too.

### For the owner to decide
README.md or NOTES.md allows each of these, or leaves it open. Each was tried, and could hurt someone.

Results that can be worked out, though SPEC.md says that visitors never see one:
1. **A class's only pass learns that all the others failed.** 1 passed and 4 failed is offered as 20%, with no warning, and so is 1 and 19 as 5%. That student is a visitor who knows their own result and their classmates. README.md's limits don't mention students.
2. **One student's absence.** A class is published with no absentees, and its year's only other class is one student who skipped. The year is offered with 1 absentee and no warning. Likewise, a class's range tells Ann that Bo's only student skipped.

What the figures say:

3. **A tutor can turn 50% into 100% unnoticed.** In a class of 5 passes and 5 failures, Ann corrects each failure to "Skipped the exam", with the note `.`. The director is offered 100% with no warning that those absences were failures.
4. **A class that's entered twice counts twice in its year.** Nothing asks about a second class with the same name, exam, date and students, and once it's started it can't be deleted. With 5 passes entered twice, beside a class of 1 in 5, the year is published as 73–74%, where it's 60%.
5. **Late students rewrite "How the range has moved".** A class is published as 83–100% on March 1, and 6 students are added on March 3. The same screen then gives March 1 as both 41–100% and 83–100%, and shows no move on March 3.

Lists:

6. **A tutor can't tell two classes of one name apart.** A student is in `Evening` for one exam in 2026, and in `Evening` for another in 2027. Follow-up shows two identical rows, and their panel and the drafted email name no exam or date. So a result can go to the wrong exam.
7. **Nor can a director tell two tutors of one name apart in a class's list.** The Tutor filter has one `Ann`, which finds the students of both. So selecting all that it finds, to hand on one Ann's students, takes the other's too.
8. **Several students can be pasted as one.** Names that are separated by semicolons, or by a word processor's line breaks (U+000B, U+2028), make one student, with only the preview to say so. A numbered line, `1. Sam Lee`, keeps its number, and isn't asked about when `Sam Lee` is already listed.
9. **"Take down" is refused once after any new result.** If a tutor records one while the director has the class open, the director confirms, is told that it wasn't saved, and has to start again. The range stays up meanwhile.
