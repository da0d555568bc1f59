# The Pass Rate We Know

Students who fail an exam are the least likely to tell their school. This app helps tutors chase every former student, and shows the range that each class's true pass rate must lie in, with how many more passes would support the director's target. The director can publish a dated range for visitors, of one class or of an exam's whole year. NOTES.md has the rules, and the open questions.

## Starting it

    ADMIN_EMAIL=you@example.com ADMIN_PASSWORD=a-long-password stet run --watch

That needs Node 22.15 or later. The public page is at http://127.0.0.1:8081, and "For staff" signs you in as the director. Without those two settings it starts too, but nobody can sign in.

1. Under Team, invite the tutors. `stet run` prints their mail.
2. Under Classes, add a class and paste its students. After the exam, start its follow-up, which locks the list.
3. Tutors work through Follow-up, and the range narrows. With an exam board's pass list, tick the students on the class's screen and choose "Mark as passed".
4. Publish it from the class's screen. The school's name is in the settings, behind your own name.
5. Under Years, each exam's classes are pooled by calendar year. Open one to give it a target or publish it.

## What a range can still give away
A range has no names, and needs 5 known passes and failures, of which one is a pass. These limits remain, for someone who knows the students:
- 100% says that each student passed.
- A tutor can subtract their own students, and learn of a colleague's passes.
- Two ranges can be compared. "100% of 5" and then "83–84% of 6" says that the sixth student failed. The director is warned if fewer than 5 results have been added, but isn't stopped. For a class, there's no warning at 5 or more, even if all of those are failures. A year also warns if it has more known failures than its last range counted, and no more known passes.
- The check on tutors knows only who tutors whom at that moment. It doesn't know what a tutor remembers or what two tell each other, and it takes no range down later.

Anyone can subtract classes' ranges from their year's. That leaves *the rest*, its classes that have never been published, and a range is refused if it would leave a visitor or a tutor with only failures there. These limits remain:
- A small rest can reveal passes. The director is warned if it has 1 to 4 known passes and failures, but isn't stopped.
- Ranges from different moments can be compared, whether they're two of a year's, or a year's and a class's. The difference may be all failures. Between a year's range and a class's, there's a warning only if they're fewer than 5 known results apart. A year's new range is compared only with its last, and as a whole, so one more pass spares the warning about failures even if it's a tutor's own student's.
- Directors are trusted to name and date exams truthfully. A class under another name or date is in another year, and it can be moved until a published year has counted it.

## What's proved
The arithmetic, for any list of results (share/rates.stet):
- Each kind of result is counted, and only confirmed absentees leave the total. The low end counts unknown results as failures and rounds down, and the high end counts them as passes and rounds up.
- However the unknown students really did, even if some never sat the exam, the true rate is in the range.
- A target is called supported only if the low end reaches it, and otherwise the number of passes that's asked for is the fewest that would do.
- A published range is called backed just when it still holds both the worst case and the best. That the page then warns the director is only tested.

The count (src/access.stet):
- A class's count has every listed student once, with the result in their latest entry, or as unknown if they have none.
- The count on a year's own screen pools those of every class that has its exam, a date in that year up to today, and a student (src/years.stet). Which spellings are one exam is only tested, and so is the list of all years.

Every change that the server can make (src/rules.stet):
- Nobody leaves a class once its follow-up has started, and that class is never unlocked or deleted. A student's name is never edited.
- Only a director sets up classes, adds, removes or reassigns students, and publishes. Only a student's tutor or a director changes their details or records a contact, and no contact is recorded before follow-up starts.
- What has been recorded is never edited or erased, and has the account that recorded it and the true time. The name and address that are shown for that account are only tested. A new entry is numbered after the student's earlier ones, and has the result and the note that were sent (src/contacts.stet).
- A confirmed absence (src/records.stet) and a change to a known result each have a note that isn't blank.
- A new range rests on at least 5 known passes and failures, of which at least one is a pass.
- A published range, its three counts, and its class's name, exam and exam date are what the records gave at that moment. It can only be taken down.
- Only a director sets a year's target or publishes it. Its range, its three counts and its number of classes are what the records of all its classes gave that day, and each of those has started follow-up. Its students pass the checks on a class's, and it can only be taken down.
- A class that one of its year's ranges has counted never moves to another exam or year.
- A year's range never exposes its rest, and is saved with the classes, results and tutors that it counted. Going by those, a class's first range never exposes the rest of its year's latest.

Marking a pass list (src/contacts.stet):
- A request is accepted only if each of its students has the name, the result and the number of entries that it says.
- Each of those whose result was unknown then gets a pass as their next entry, nothing else is recorded, and the reply is the number of entries that were added.
- That the page sends just the ticked students, and names just those who will be marked, is only tested. So is that a refusal or a crash saves none of them.

Subtraction (src/subtraction.stet):
- Suppose that a year's published classes passed their checks on the same records as the year, and its rest isn't exposed. Then take any of those classes, with or without the rest. If that group has a failure by a student who isn't the reader's own, it has a pass by one too.
- The rest that's checked for a class's first range is the one that's left once it's up. That these steps add up over a whole run of publishing is tested, in generated orders (src/public_page.tests).

Adding students (src/roster.stet, src/namesakes.stet):
- A paste that repeats a name, from the class or from itself, is accepted only with a confirmation that lists just the students who would have that name. Which spellings are one name is only tested, and so is that the form sends only what the director saw and ticked.

Who sees what:
- A class's list, a student's file and the follow-up list have only the user's own students, or any for a director, with the details and results that are saved. A class's list and the follow-up list leave none of those out. A tutor is sent just the classes that they have a student in.
- The totals that a tutor is sent count just their own students, and are marked as the whole class's only if it has no others.
- A range isn't published if, for some tutor with a student in the class, the students who aren't theirs include a known failure and no known pass. Directors aren't checked, and finding who is a director is only tested. Once follow-up has started and there are enough results, a director is offered a range in every other case, unless it would expose a rest (src/publishing.stet, src/year_publishing.stet).
- So if a new range counts a failure by a student who isn't a tutor's own, another who isn't theirs is known to have passed (src/giveaways.stet). That's about one range at a time, within the limits above.
- Visitors are sent each class's and each year's newest range unless it's been taken down, and no others. What they're sent doesn't depend on the saved students or contacts, or on the results that are kept with a year (src/public_page.stet).

Where the proofs stop:
- They take the store and sign-in on trust, and are about calls that don't panic. Most say what a call does if it's accepted. That it isn't wrongly refused is proved for opening a class and its list, and otherwise tested. The rules cover this build's changes, and not rows that were saved before it.
- Claims about rows compare the code with src/facts.stet, so read that to see just what they say.
- The claims about what's sent cover the fields and queries that they name, so a new one needs its own. The compiler does check that any code reads students and their history only through src/access.stet or the rules.

## What's only checked or tested
That every student is in a class that exists is checked at run time, on every change.

The rest is tested: every screen and its wording, whether a student is due now or later, the date on a class's published range, the order of years, whom a refusal names, that ticks last through a search, the timeline and the team's figures, which calls are only for directors, the warnings about comparing two ranges, about a year's new failures, about a small rest and about students whom nobody can chase, pasted lists and refusing the very same student twice, that a director locks the list that they saw, accounts, races, lost replies and crashes. src/access.tests checks that no reply, even a refusal, gives away the secrets in its scenes, and src/routes.tests compares the server with a plain list of students. Nothing can check that a tutor records the truth, or that the director listed everyone.

    stet test --scripts    # also opens the built server's page in Chromium
    stet prove
    stet accept            # after changing a saved type

## The code
src/ is the server, and begins at state.stet, rules.stet and access.stet. site/src/ is the page, and share/ has what both use. It uses Stet's look, data table, dialogs, tabs, menus and toasts. The data table's own tick boxes are cleared by a search, so once follow-up has started a class's list draws its own, on the table's `selection` rules (site/src/ticks.stet). A tutor is picked from a plain select and not a combobox, since a team is small. A year's classes are a plain list of links, with no columns for a data table to sort. Stet has no part for charts, so the range's bar is drawn here.

## Putting it online
Stet's pages are experimental, and `stet doc KNOWN.pages` lists their known bugs.

For a hosting service, run `stet release --verify --target x86_64-linux-gnu` and then `stet deploy docker`, which adds a Dockerfile and out/backup. Ship everything in out/, and give it these settings. `stet doc DEPLOY BACKUPS` has the rest.
- HOST=0.0.0.0 serves other machines, and PORT is 8080 by default. HOSTS lists the names that people call it by, separated by commas, such as notes.example.com or a router's nas.lan or nas.fritz.box. The server refuses any other, apart from an address or a local name such as localhost.
- STET_BEHIND_PROXY=https says that a proxy in front of it handles TLS. With no proxy, as on a local network, set it to `none`. Passwords and cookies then travel unencrypted.
- DATA is the folder that it saves in, which has to be on a disk that lasts. After the first start, set DATA_THERE=1, so that it won't start empty if that disk is missing. Back it up with `out/backup --from FOLDER --to NEW_FOLDER`, and never with cp.
- ADMIN_EMAIL and ADMIN_PASSWORD add a director. Use an address that's yours, since its mail can reset the password. If no director can sign in, a new address adds another. Any director can demote or disable the others.
- TZ is the school's time zone, such as Europe/London. It decides who is due today, and the date on a published range.
- SMTP is the mail relay's HOST:PORT, and SMTP_LOGIN is user:password@HOST if it needs a login. MAIL_FROM is the sender's address, and SITE_URL is where a mail's links lead.
