# The Pass Rate We Know

Students who fail an exam are the least likely to tell their school, so a pass rate that's taken from the replies flatters it. This app helps tutors chase every former student, and shows the range that each class's true pass rate must lie in, with how many more passes would support the director's target. The director can publish a dated range for visitors, of one class or of an exam's whole year. NOTES.md has the rules.

## Trying it

    ADMIN_EMAIL=you@example.com ADMIN_PASSWORD=a-long-password stet run --watch

That needs Node 22.15 or later. Open http://127.0.0.1:8081, choose "For staff", and sign in with that address and password. You're now the director.

1. Under Classes, choose "New class". Call it `Winter evening`, with the exam `Bar exam`, the date June 1, 2026, and a target of `75`.
2. Choose "Add students", paste this list, and add it with no tutor.

   ```
   Amara Okafor, 555 0101, amara@example.com
   Ben Marsh, 555 0102
   Chloe Duarte, chloe@example.com
   Dev Patel, 555 0104
   Elif Yilmaz, 555 0105
   Femi Nguyen, 555 0106
   Grace Lee, 555 0107
   Hugo Roy, 555 0108
   ```
3. Choose "Start follow-up", and then "Lock and start". Nothing is known yet, so the range is 0–100%.
4. Tick Amara, Ben, Chloe and Dev, choose "Mark as passed", and confirm.
5. Open Elif, and record "Failed". Open Femi, and record "Skipped the exam" with the note `Femi told me`.
6. The range is now **57–86%**, and **2 more passes would support 75%**. Femi has left the total, and of the other 7, at least 4 passed and at most 6.
7. Choose "Publish 57–86%", confirm, and open "Public page". Visitors see 57–86% under today's date, with "We know the results of 5 of 7 students. Another 1 didn't sit the exam."

In a real school, you'd first invite the tutors under Team, and give each their students, whom they work through under Follow-up. `stet run` prints the invitations' mail. Years pools each exam's classes by calendar year, and a year can have its own target and be published too. The school's name is in the settings, behind your own name.

## What to watch for
- A search matches parts of words, whatever their case or accents. It also matches the tutor's name where that's hidden, so a tutor called Ann finds all her students by `Ann`.
- A search misses `No tutor` and `Not tried`, and the Tutor filter has no choice for having none. An untried student matches "No answer yet" instead, so `Ye` finds them all.
- A paste can take a heading such as `Candidate`, or `Total: 2`, for a student. Names with semicolons or a word processor's line breaks between them become one student, `1. Sam Lee` keeps its number, and a birth date or a candidate number is saved as the phone. Check the list before you lock it.
- A paste refuses `Robert "Bob" Smith`, and a phone number with no-break spaces or direction marks in it, so retype those.
- Accents, word order, misspellings, full-width characters and a missing apostrophe or dash all make two names differ. So `Jose Ruiz` and `José Ruiz` are both added with no question, and such a difference in an exam's name splits its year in two.
- A class that's entered twice counts twice in its year. Nothing asks about it, and once it's started it can't be deleted.
- Follow-up doesn't tell two classes of one name apart, and the Tutor filter doesn't tell two tutors of one name apart.
- A tutor can correct failures to absences with any note at all, which raises the range. The director isn't warned.
- A student who is added late counts as unknown on every earlier day of "How the range has moved".
- A range that the records no longer back stays up until a director acts. Classes flags such a class, but a year is only flagged once it's opened.
- If a result comes in while a director has the class open, "Take down" is refused once, and has to be pressed again.
- A refusal to publish leaves a tutor's name blank if their invitation has since been withdrawn.
- Disabling a director doesn't withdraw the invitations that they sent, so they could come back under another address. Check Team for any.
- On a phone, a very long email address makes a student's panel scroll sideways.

## What a range can still give away
A range has no names, and needs 5 known passes and failures, of which one is a pass. These limits remain, for someone who knows the students:
- 100% says that each student passed. A class's only pass can work out that every other known result is a failure, and there's no warning of that.
- A tutor can subtract their own students, and learn of a colleague's passes or absences.
- Two ranges can be compared. "100% of 5" and then "83–84% of 6" says that the sixth student failed. The director is warned if fewer than 5 results have been added, but isn't stopped. For a class, there's no warning at 5 or more, even if all of those are failures. A year also warns if it has more known failures than its last range counted, and no more known passes.
- The check on tutors knows only who tutors whom at that moment, so a director is trusted not to move students to get round it. It doesn't know what a tutor remembers or what two tell each other, and it takes no range down later.

Anyone can subtract classes' ranges from their year's. That leaves *the rest*, its classes that have never been published, and a range is refused if it would leave a visitor or a tutor with only failures there. These limits remain:
- A small rest can reveal passes or an absence. The director is warned if it has 1 to 4 known passes and failures, but isn't stopped.
- Ranges from different moments can be compared, whether they're two of a year's, or a year's and a class's. The difference may be all failures. Between a year's range and a class's, there's a warning only if they're fewer than 5 known results apart. A year's new range is compared only with its last, and as a whole, so one more pass spares the warning about failures even if it's a tutor's own student's.
- When two spellings of an exam have become one year, the ranges that each had before can be compared with later ones in the same way. A class is checked against the range that counted it only until the whole year is published.
- Directors are trusted to name and date exams truthfully. A class under another name or date is in another year, and it can be moved until a published year has counted it.

## What's proved
`stet prove` shows that these hold for any records and any request.

- **The range is right.** It counts each of a class's students once, by their latest entry, and a year's own screen counts all its classes. However the unknown students really did, the true rate is inside it. A target is called supported only if the low end reaches it, the passes needed are the fewest that would do, and a published range is called backed just when every rate that's still possible is inside it.
- **Lists are kept whole.** Once follow-up has started, nobody leaves a class, and it's never unlocked or deleted. A student's name is never edited, and a new name for a student, a class or an exam passes the test for a letter or a digit. A paste adds a namesake only if the director confirmed just those students.
- **Only the right people change things.** Only a director sets up classes and targets, adds, removes or reassigns students, and publishes. Only a student's tutor or a director changes their details or records a contact, and nothing is recorded before follow-up starts.
- **The record is never edited or erased.** A new entry comes last, and has the result and the note that were sent, the account that sent them, and the true time. A confirmed absence and a change to a known result each have a note.
- **A pass list marks just the students who were sent.** Each whose result was unknown gets one pass, and the number that's reported is the number saved. It's refused if anything has been recorded about one of them since the user saw them.
- **A published range is what the records gave** at that moment, and can only be replaced or taken down. A year's counts all its classes, needs each to have started follow-up, and keeps them from moving to another year. Visitors and a class's list of past ranges get the day that it was published, though a class's range from before the app saved that day follows TZ.
- **A new range passes the checks above.** It has 5 known results with a pass, leaves no tutor with only other people's failures, and doesn't expose its year's rest. Once follow-up has started, nothing else stops it from being offered. If a year and its classes pass on the same results and tutors, no adding or subtracting of their ranges leaves a visitor or a tutor with only other people's failures.
- **Tutors get only their own students.** A class's list, a student's file and the follow-up list have just the user's students, or all for a director, as they're saved. The lists leave none of those out, though Follow-up waits for their class to start. A tutor is sent just the classes that they have a student in, with totals of their own students, which are marked as the whole class's only if it has no others.
- **Visitors get each class's and each year's newest range,** unless it's been taken down, and no others. What they're sent comes from the published figures alone, and never from the students' records.

The proofs are about the arithmetic, and what the server saves and sends. They take the store and sign-in on trust, and don't cover a request that panics or rows that an earlier build saved. Most compare the code with src/facts.stet, so read that to see just what they say. Those about what's sent cover only the queries and fields that they name. The start-up merge of years that were saved under two spellings is excused from the rules about years, and it's proved that no signed-in user's request can make it.

## What's only tested
`stet test --scripts` runs these, and opens the built server's page in Chromium.

- Everything on the page is only tested, including the example above, the ticks and what each form sends. So are all the warnings, and whom a refusal names.
- Which spellings are one name, which characters are letters or digits, what a paste is read as, and what the start-up merge keeps are only tested.
- Apart from recording results and publishing, it's only tested that a change does what was asked, such as adding students, choosing their tutor or taking a range down. That a fair request isn't refused is only tested too, apart from opening a class or its list and being offered a range.
- It's only tested that tutors can't open the directors' figures, that visitors can open nothing of the staff's, and that the checks on a rest cover every order of publishing and know which tutors are directors.
- The list of all years, a year's past ranges, the timeline, the team's figures, who is due when, and the name that's shown for an entry's author are only tested.
- Accounts, races, lost replies and crashes are only tested. So is refusing the very same student twice, and stopping someone who acts on a screen that's out of date, apart from a pass list.

That every student is in a class that exists is checked on every change. Nothing can check that a tutor records the truth, or that the director listed everyone.

## The code
src/ is the server, site/src/ is the page, and share/ has what both use. AGENTS.md says where to begin. The page uses Stet's look, data table, dialogs, tabs, menus and toasts. A search clears the data table's own tick boxes, so once follow-up has started a class's list draws its own. A tutor is picked from a plain select and not a combobox, since a team is small. A year's classes are a plain list of links, with no columns for a data table to sort. Stet has no part for charts, so the range's bar is drawn here.

## Putting it online
Stet's pages are experimental, and `stet doc KNOWN.pages` lists their known bugs.

For a hosting service, run `stet release --verify --target x86_64-linux-gnu` and then `stet deploy docker`, which adds a Dockerfile and out/backup. Ship everything in out/, and give it these settings. `stet doc DEPLOY BACKUPS` has the rest.
- HOST=0.0.0.0 serves other machines, and PORT is 8080 by default. HOSTS lists the names that people call it by, separated by commas, such as notes.example.com or a router's nas.lan or nas.fritz.box. The server refuses any other, apart from an address or a local name such as localhost.
- STET_BEHIND_PROXY=https says that a proxy in front of it handles TLS. With no proxy, as on a local network, set it to `none`. Passwords and cookies then travel unencrypted.
- DATA is the folder that it saves in, which has to be on a disk that lasts. After the first start, set DATA_THERE=1, so that it won't start empty if that disk is missing. Back it up with `out/backup --from FOLDER --to NEW_FOLDER`, and never with cp.
- Back it up before an upgrade too. A release may change the saved data as it starts, and an earlier one then won't open it.
- ADMIN_EMAIL and ADMIN_PASSWORD add a director. Use an address that's yours, since its mail can reset the password. If no director can sign in, a new address adds another. Any director can demote or disable the others.
- TZ is the school's time zone, such as Europe/London. It decides who is due today, and the date that a range gets when it's published.
- SMTP is the mail relay's HOST:PORT, and SMTP_LOGIN is user:password@HOST if it needs a login. MAIL_FROM is the sender's address, and SITE_URL is where a mail's links lead.
