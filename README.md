# The Pass Rate We Know

Students who fail an exam are the least likely to tell their school. This app helps tutors chase every former student, and shows the range that each class's true pass rate must lie in, with how many more passes would support the director's target. The director can publish a dated range for visitors, of one class or of an exam's whole year. NOTES.md has the rules.

## Starting it

    ADMIN_EMAIL=you@example.com ADMIN_PASSWORD=a-long-password stet run --watch

That needs Node 22.15 or later. The public page is at http://127.0.0.1:8081, and "For staff" signs you in as the director. Without those two settings it starts too, but nobody can sign in.

1. Under Team, invite the tutors. `stet run` prints their mail.
2. Under Classes, add a class and paste its students. After the exam, start its follow-up, which locks the list.
3. Tutors work through Follow-up, and the range narrows. With an exam board's pass list, tick the students on the class's screen and choose "Mark as passed".
4. Publish it from the class's screen. The school's name is in the settings, behind your own name.
5. Under Years, each exam's classes are pooled by calendar year. Open one to give it a target or publish it.

## What a range can still give away
A range has no names, and needs 5 known passes and failures, of which one is a pass. These limits remain, for someone who knows the students:
- 100% says that each student passed.
- A tutor can subtract their own students, and learn of a colleague's passes.
- Two ranges can be compared. "100% of 5" and then "83–84% of 6" says that the sixth student failed. The director is warned if fewer than 5 results have been added, but isn't stopped. For a class, there's no warning at 5 or more, even if all of those are failures. A year also warns if it has more known failures than its last range counted, and no more known passes.
- The check on tutors knows only who tutors whom at that moment. It doesn't know what a tutor remembers or what two tell each other, and it takes no range down later.

Anyone can subtract classes' ranges from their year's. That leaves *the rest*, its classes that have never been published, and a range is refused if it would leave a visitor or a tutor with only failures there. These limits remain:
- A small rest can reveal passes. The director is warned if it has 1 to 4 known passes and failures, but isn't stopped.
- Ranges from different moments can be compared, whether they're two of a year's, or a year's and a class's. The difference may be all failures. Between a year's range and a class's, there's a warning only if they're fewer than 5 known results apart. A year's new range is compared only with its last, and as a whole, so one more pass spares the warning about failures even if it's a tutor's own student's.
- When two spellings of an exam have become one year, the ranges that each had before can be compared with later ones in the same way. A class is checked against the range that counted it only until the whole year is published.
- Directors are trusted to name and date exams truthfully. A class under another name or date is in another year, and it can be moved until a published year has counted it.

## What's proved
The arithmetic, for any list of results (share/rates.stet):
- Each kind of result is counted, and only confirmed absentees leave the total. The low end counts unknown results as failures and rounds down, and the high end counts them as passes and rounds up.
- However the unknown students really did, even if some never sat the exam, the true rate is in the range.
- A target is called supported only if the low end reaches it, and otherwise the number of passes that's asked for is the fewest that would do.
- A published range is called backed just when the lowest and highest rates that are now possible are both inside it.

The count (src/access.stet, src/years.stet):
- A class's count has every listed student once, with the result in their latest entry, or as unknown if they have none.
- The count on a year's own screen adds up every class that has sat that exam so far in that year. The list of all years is only tested.

Classes and records, whatever request is sent (src/rules.stet):
- Nobody leaves a class once its follow-up has started, and that class is never unlocked or deleted. A student's name is never edited.
- A new student's name, and a new name for a class or an exam, passes the test for a visible letter or digit. Which characters pass it is only tested.
- Only a director sets up classes and targets, adds, removes or reassigns students, and publishes. Only a student's tutor or a director changes their details or records a contact, and no contact is recorded before follow-up starts.
- What has been recorded is never edited or erased, and has the account that recorded it and the true time. A new entry comes after the student's earlier ones, and has the result and the note that were sent (src/contacts.stet).
- A confirmed absence (src/records.stet) and a change to a known result each have a note that isn't blank.

Marking a pass list (src/contacts.stet):
- A list is refused if anything has been recorded about one of its students since the user saw them.
- If it's accepted, each student whose result was unknown gets one pass, and nothing else is recorded. The number that's reported is the number that were saved.
- That the page sends just the ticked students, and names just those who will be marked, is only tested. So is that a refusal or a crash saves none of them.

Adding students (src/roster.stet, src/namesakes.stet):
- A paste that would give a class two students of one name is accepted only if the director has confirmed just those students as different people.

Publishing, whatever request is sent (src/rules.stet):
- A published range is what the records gave at that moment, and so are its numbers of students, unknown results and absentees, and its class's name, exam and exam date. None of those changes afterward, though the range can be replaced or taken down.
- A year's range counts all its classes as of that day, says how many there are, and needs each to have started follow-up. A class that it has counted never moves to another exam or year.
- A range is saved with the day that it's published, in the server's time zone, and that never changes. Visitors are sent that day, and so is a class's list of past ranges (src/publishing.stet, src/year_publishing.stet, src/public_page.stet). A year's list is only tested.
- The exception is a class's range that was published before the app saved that day. Its date goes on following TZ.

What a new range gives away (src/rules.stet, src/giveaways.stet, src/subtraction.stet):
- It rests on at least 5 known passes and failures, of which at least one is a pass.
- A tutor who subtracts their own students is never left with known failures and no known pass. Directors aren't checked, since they see every result.
- A year's range is refused if its rest would leave a visitor or a tutor with failures and no pass. So is a class's first range, going by the results and tutors as they were when its year was last published. In a merged year that hasn't been published since, it goes by the last range of the spelling that counted the class.
- If a year and its classes pass those checks on the same results and tutors, no adding or subtracting of their ranges leaves a visitor or a tutor with a group of other people's students whose known results are all failures. That the checks cover every order of publishing is only tested (src/public_page.tests). Ranges from different moments aren't covered at all, and the limits above say what they can reveal.
- Once follow-up has started, only these checks stop a director from being offered a range (src/publishing.stet, src/year_publishing.stet).

Who sees what:
- A class's list, a student's file and the follow-up list have only the user's own students, or any for a director, with the details and results that are saved. A class's list leaves none of those out, and nor does the follow-up list once their class has started.
- A tutor is sent just the classes that they have a student in. The totals there count just their own students, and are marked as the whole class's only if it has no others.
- The public page is sent each class's and each year's newest range unless it's been taken down, and no others. It gets those from the published figures alone, and never from the students' records (src/public_page.stet).
- That tutors can't open the directors' figures (years, the timeline, publishing and the team), and that visitors can open nothing of the staff's, is only tested.

Where the proofs stop:
- **Which spellings are one name is only tested,** for students and for exams. Case, spaces, invisible characters and the kind of apostrophe or dash make no difference (share/spelling.stet). Accents, word order and misspellings still do, and so do full-width letters and digits, and an apostrophe or a dash that's left out. So `Jose Ruiz` and `José Ruiz` are added with no question, and such a difference in an exam's name splits its year in two.
- As the server starts, it merges years that were saved under two spellings (src/regrouping.stet). That change isn't held to the rules about years, and what it keeps is only tested. It's proved that no signed-in user's request can make it. Two spellings of a student that were already listed both stay.
- The proofs are about the arithmetic, and what the server saves and sends. What a screen shows, its warnings, and what its forms send are only tested.
- Most say what can't happen. That a change does what was asked is proved for recording results and publishing a year. For the others, such as adding students, choosing their tutor or taking a range down, it's only tested. That a request isn't wrongly refused is proved only for opening a class and its list, and for being offered a range.
- They take the store and sign-in on trust, and finding which tutors are directors is only tested. They don't cover a request that panics, or rows that were saved before this build.
- Claims about rows compare the code with src/facts.stet, so read that to see just what they say. Those about what's sent cover the fields and queries that they name, so a new one needs its own. The compiler does check that any code reads students and their history only through src/access.stet or the rules.

## What's only checked or tested
That every student is in a class that exists is checked at run time, on every change.

Besides the gaps above, these are only tested: whether a student is due now or later, the name and address that are shown for an entry's author, the order of years, whom a refusal names, that ticks last through a search, that "Change tutor" moves just those whom it was opened for, that a tutor is stopped by an entry that came while their form was open, the timeline and the team's figures, the warnings about comparing two ranges, about a year's new failures, about a small rest and about students whom nobody can chase, pasted lists and refusing the very same student twice, that a director locks the list that they saw, accounts, races, lost replies and crashes. src/access.tests checks that no reply, even a refusal, gives away the secrets in its scenes, and src/routes.tests compares the server with a plain list of students. Nothing can check that a tutor records the truth, or that the director listed everyone.

    stet test --scripts    # also opens the built server's page in Chromium
    stet prove
    stet accept            # after changing a saved type

## The code
src/ is the server, and begins at state.stet, rules.stet and access.stet. site/src/ is the page, and share/ has what both use. It uses Stet's look, data table, dialogs, tabs, menus and toasts. The data table's own tick boxes are cleared by a search, so once follow-up has started a class's list draws its own, on the table's `selection` rules (site/src/ticks.stet). A tutor is picked from a plain select and not a combobox, since a team is small. A year's classes are a plain list of links, with no columns for a data table to sort. Stet has no part for charts, so the range's bar is drawn here.

## Putting it online
Stet's pages are experimental, and `stet doc KNOWN.pages` lists their known bugs.

For a hosting service, run `stet release --verify --target x86_64-linux-gnu` and then `stet deploy docker`, which adds a Dockerfile and out/backup. Ship everything in out/, and give it these settings. `stet doc DEPLOY BACKUPS` has the rest.
- HOST=0.0.0.0 serves other machines, and PORT is 8080 by default. HOSTS lists the names that people call it by, separated by commas, such as notes.example.com or a router's nas.lan or nas.fritz.box. The server refuses any other, apart from an address or a local name such as localhost.
- STET_BEHIND_PROXY=https says that a proxy in front of it handles TLS. With no proxy, as on a local network, set it to `none`. Passwords and cookies then travel unencrypted.
- DATA is the folder that it saves in, which has to be on a disk that lasts. After the first start, set DATA_THERE=1, so that it won't start empty if that disk is missing. Back it up with `out/backup --from FOLDER --to NEW_FOLDER`, and never with cp.
- Back it up before an upgrade too. A release may change the saved data as it starts, and an earlier one then won't open it.
- ADMIN_EMAIL and ADMIN_PASSWORD add a director. Use an address that's yours, since its mail can reset the password. If no director can sign in, a new address adds another. Any director can demote or disable the others.
- TZ is the school's time zone, such as Europe/London. It decides who is due today, and the date that a range gets when it's published.
- SMTP is the mail relay's HOST:PORT, and SMTP_LOGIN is user:password@HOST if it needs a login. MAIL_FROM is the sender's address, and SITE_URL is where a mail's links lead.
