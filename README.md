# The Pass Rate We Know

Students who fail an exam are the least likely to tell their school. This app helps tutors chase every former student, and shows the range that each class's true pass rate must lie in, with how many more passes would support the director's target. The director can publish a dated range for visitors. NOTES.md has the rules, and the open questions.

## Starting it

    ADMIN_EMAIL=you@example.com ADMIN_PASSWORD=a-long-password stet run --watch

That needs Node 22.15 or later. The public page is at http://127.0.0.1:8081, and "For staff" signs you in as the director. Without those two settings it starts too, but nobody can sign in.

1. Under Team, invite the tutors. `stet run` prints their mail.
2. Under Classes, add a class and paste its students. After the exam, start its follow-up, which locks the list.
3. Tutors work through Follow-up, and the range narrows.
4. Publish it from the class's screen. The school's name is in the settings, behind your own name.

## What's proved
The arithmetic, for any list of results (share/rates.stet):
- Only confirmed absentees leave the total. The low end counts unknown results as failures and rounds down, and the high end counts them as passes and rounds up.
- However the unknown students really did, even if some never sat the exam, the true rate is in the range.
- A target is called supported only if the low end reaches it, and otherwise the number of passes that's asked for is the fewest that would do.

Every change that the server can make (src/rules.stet):
- Nobody leaves a class once its follow-up has started, and that class is never unlocked or deleted.
- Only a director sets up classes, adds, removes or reassigns students, and publishes. Only a student's tutor or a director changes their details or records a contact.
- What has been recorded is never edited or erased, and has its true author and time.
- A published range is the one that the class's count gave at that moment, and can only be taken down. Making that count from each student's latest entry is only tested.

Who sees what:
- The function that opens a student's row opens it only for their tutor or a director (src/access.stet). The compiler checks that nothing else reads a student or their history, apart from the rules and the class totals. What the queries then send is only tested.
- The ranges that visitors are sent don't depend on the saved students or contacts, but only on what has been published (src/public_page.stet). A class with under 5 in its total, or in which all failed, has no figures to publish (src/figures.stet).

## What's only checked or tested
These are checked on every change: a student's name isn't edited, a confirmed absence and a correction each have a note, and every student is in a class that exists.

The rest is tested: every screen and its figures, who is due when, which totals a tutor gets, that only the newest range is shown, pasted lists, accounts, races, lost replies and crashes. Nothing can check that a tutor records the truth, or that the director listed everyone.

    stet test --scripts    # also opens the built server's page in Chromium
    stet prove
    stet accept            # after changing a saved type

## The code
src/ is the server, and begins at state.stet, rules.stet and access.stet. site/src/ is the page, and share/ has what both use. It uses Stet's look, data table, dialogs, tabs, menus and toasts. A tutor is picked from a plain select and not a combobox, since a team is small. Stet has no part for charts, so the range's bar is drawn here.

## Putting it online
Stet's pages are experimental, and `stet doc KNOWN.pages` lists their known bugs.

For a hosting service, run `stet release --verify --target x86_64-linux-gnu` and then `stet deploy docker`, which adds a Dockerfile and out/backup. Ship everything in out/, and give it these settings. `stet doc DEPLOY BACKUPS` has the rest.
- HOST=0.0.0.0 serves other machines, and PORT is 8080 by default. HOSTS lists the names that people call it by, separated by commas, such as notes.example.com or a router's nas.lan or nas.fritz.box. The server refuses any other, apart from an address or a local name such as localhost.
- STET_BEHIND_PROXY=https says that a proxy in front of it handles TLS. With no proxy, as on a local network, set it to `none`. Passwords and cookies then travel unencrypted.
- DATA is the folder that it saves in, which has to be on a disk that lasts. After the first start, set DATA_THERE=1, so that it won't start empty if that disk is missing. Back it up with `out/backup --from FOLDER --to NEW_FOLDER`, and never with cp.
- ADMIN_EMAIL and ADMIN_PASSWORD add a director. Use an address that's yours, since its mail can reset the password. If no director can sign in, a new address adds another. Any director can demote or disable the others.
- TZ is the school's time zone, such as Europe/London. It decides who is due today, and the date on a published range.
- SMTP is the mail relay's HOST:PORT, and SMTP_LOGIN is user:password@HOST if it needs a login. MAIL_FROM is the sender's address, and SITE_URL is where a mail's links lead.
