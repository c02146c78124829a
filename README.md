# Ready for the Board

A web app for math exercise classes. Students earn credit by ticking the problems that they could present, and the app chooses who has to make good on a tick.

A tutor starts a course, gives out its code and sets a sheet each week. In class they take attendance, lock the sheet, get a presenter for each problem, and record whether each held up. Students see their share of the problems and how many more they need. Once a sheet is locked they also see how many of the class ticked each problem, unless that figure would give a classmate's tick away. An absence earns nothing, and an excused sheet doesn't count. The tutor sees where everyone stands, and can download that as a spreadsheet.

    stet run --watch    # serves it at http://127.0.0.1:8081, and needs Node 22.15 or later
    stet prove          # proves the claims
    stet test           # runs the tests, a few of which need Chromium. With --scripts, it needs Python too

Anyone may sign up and join a course by its code, but only staff, admins and the people whom they've approved may start one. So a new server needs an admin before it can have a tutor. To try it locally:

    ADMIN_EMAIL=admin@example.com ADMIN_PASSWORD=chalk-and-slate stet run --watch

Sign in with those, and you can start a course yourself. To make someone else the first tutor, have them create an account, and press Approve beside their name under Your account, People. `stet run` prints their code in place of mail, as a built server does with SMTP=log. To be a student too, join from another browser. Staff and admins can't see into other people's courses, and any admin can demote or disable another.

NOTES.md has the rules, and the questions that the brief left open.

## What's proved, and what's only tested
The proofs take the store's library on trust, and are about calls that return, so they don't rule out a panic. Nothing about the page is proved.

| Rule | How we know |
|-|-|
| Nobody starts a course without being staff, an admin or approved. Only staff and admins change approval, and starting a course doesn't | Proved for every mutation. So is that approval is saved as it was asked for, and that only a tutor can have it without staff's say. That an earlier release's tutors do have it is only tested |
| Ticks and their marks can't change after the sheet is locked, and a locked sheet is never unlocked, edited or deleted | Proved for every mutation |
| A tick or an untick that's accepted is saved as it was asked for, and leaves the student's other ticks on that sheet alone | Proved of the mutation |
| Each change to a problem's text gives it a new revision, and no other edit does, apart from taking it off. A tick or a confirmation is marked just if it names an older revision, and can't name a later one | Proved of the function that applies an edit, and of the tick, as far as the list that the student is sent. No mutation can change a text without raising its revision, lower one, or save a tick for a later one, which is proved too. That the page names the revision that it showed, the tutor's view of the marks and the course screen's notice are only tested |
| Nobody ticks, confirms or unticks for someone else, though deleting an open sheet deletes its ticks | Proved for every mutation |
| Only a course's tutor changes it and its sheets, removes or restores students, changes attendance, and calls or judges presenters. Nobody is called on an open sheet | Proved for every mutation |
| Only the tutor sees other people's ticks and attendance | Proved of the function that reads them, and the compiler checks that queries have no other way in, apart from the figures below. That nothing else gives a tick, a verdict or an absence away, such as another count or whether a student has an entry at all, is only tested: on open, locked and finished sheets, against a classmate, and a removed student for ticks or an admin for attendance. A student's own turns do depend on what others ticked, and on who came |
| A figure such as "9 of 12 ticked" counts the course's current students and their ticks, credited or not. It goes only to a student of that course, and never for an open sheet | Proved, from the saved data to the sheet screen's query. That the page shows it as it was sent is only tested |
| A figure is sent only if the student has no classmates, or if two who were in the class at locking differ on that problem. In that case each classmate who had joined by then is in the course just if they were at locking | Proved, as far as that query. That every such figure is given is proved of the function that counts, and only tested from there. That this is enough to keep a classmate's tick secret, through a removal, a return or a later arrival, is only tested. NOTES.md says what a missing figure gives away |
| Who was in the class when a sheet was locked never changes | Proved for every mutation. Earlier releases didn't save it, so their sheets go by the class at the upgrade |
| A presenter ticked that problem and is present, and nobody is called once their ticks are canceled | Proved of every call and verdict, at the one function that makes a turn. Each entry is also checked as it's built, which covers any other code |
| A change of attendance is only accepted if the tutor's screen showed what was saved. It's saved as it was asked for, and leaves someone who is away with no turn and no credit on that sheet. It changes no tick or verdict, and nobody else's attendance, credit or excused problems, and takes no problem from anyone else | Proved of the mutation. That the page sends the attendance that it showed is only tested |
| Someone who is marked present again has the credit that their ticks earn on that sheet, and none of it comes off their term | Proved of the mutation. That their required number is then what it was is only tested |
| Nobody is called or judged for a problem that isn't on the sheet | Proved for every mutation. An earlier release could save such a turn, and NOTES.md says what becomes of it |
| A problem has one presenter at a time, a removed student is never called, and nobody is left waiting in a finished class | Proved to stay true through every mutation. Data that another build saved is checked when the server starts |
| A lock that's accepted locks its sheet and finishes the classes that it was given. It changes no other sheet's stage or turns, and no verdict | Proved of the mutation. Which classes the confirmation names, that they're finished before the draw, and that a refusal finishes nothing are only tested |
| A draw fills each vacant problem that someone could present, and none of the others who could has fewer turns in the course, leaving that problem aside | Proved of the draw, of finding its candidates and counting their turns in the saved data, and of saving it. That there's a draw whenever a problem falls vacant, that no other lineup would be more even, how ties are settled, and that the choosing ends are only tested |
| Being found unprepared takes that student's credit for that sheet to zero, and holding up leaves it alone. A verdict or its undoing changes no other sheet, no other verdict and nobody else's credit. An undo of "held up" never removes "unprepared", nor the reverse | Proved of the two mutations |
| Only an undo removes or replaces a verdict | Proved of every other caller of the function that saves an entry, and the compiler checks that nothing else makes such a row. It wouldn't cover code that copied one saved row over another |
| A locked sheet earns one credit for each ticked problem that's on it, or none if the student was absent, excused or found unprepared on it. A student's total is the sum over the course's sheets, and their excused problems are those on the locked sheets that they were excused from | Proved, from the saved data to a report's two totals and each line's credit. That no line is missing, and that a screen asks for the right student's report, are only tested |
| The share is never overstated, "required" is the fewest problems that reach the pass mark, and "more needed" is exactly enough, all with excused problems left out. Passed, on track, behind, out of reach and not assessed are each given just when NOTES.md says. Nobody passes without being present on a locked sheet | Proved of the sums. Giving them the course's settings and its counts of problems, counting absences, and copying the answers to the roster and the spreadsheet are only tested |

Everything else is only tested, including that an outsider can't see a course or join it without its code, which students are shown with an address or as removed, how formulas are typeset, and that a valid request is accepted. src/term_model.tests plays drawn terms against a plain model of the rules, and compares every refusal, proposal, verdict, mark, figure, total and required number. src/fairness.tests compares draws with every possible lineup, and test/long_course.py times the built server on 300 sheets. src/upgrade.tests starts on data that three earlier releases saved. Other tests run the real page and server for several people, with stale screens, races, lost replies and crashes.

## Reading the code
- src/state.stet has the saved data, src/rules.stet what every change has to obey, src/invariants.stet what's always true of the turns, and src/access.stet who may see what.
- src/entry.stet is one student's ticks, attendance and turns, src/attendance.stet changes their attendance, src/tally.stet counts turns, src/fairness.stet chooses presenters, src/lineup.stet applies that to a sheet, src/standing.stet adds up credit, and src/figures.stet decides which of the class's counts a student sees.
- src/lineup_specs.stet and src/verdicts.stet are only for the proofs.
- The files that src/routes.stet lists export what the screens in site/src/ call. share/ has the types that both sides use.

The page uses Stet's look, data tables, dialogs, menus, tabs, toasts, avatars and icons. It leaves out two parts that might have fit. A course's sections are links and not `tabs`, since each has its own address. Another presenter is picked from a menu and not a `combobox`, since the list is short and its order matters. This copy of Stet has no part for formulas, so site/src/tex.stet reads a subset of TeX.

## Putting it online
Stet's pages are experimental, and `stet doc KNOWN.pages` lists their known bugs.

For a hosting service, run `stet release --verify --target x86_64-linux-gnu` and then `stet deploy docker`, which adds a Dockerfile and out/backup. Ship everything in out/, and give it these settings. `stet doc DEPLOY BACKUPS` has the rest.
- HOST=0.0.0.0 serves other machines, and PORT is 8080 by default. HOSTS lists the names that people call it by, separated by commas, such as notes.example.com or a router's nas.lan or nas.fritz.box. The server refuses any other, apart from an address or a local name such as localhost.
- STET_BEHIND_PROXY=https says that a proxy in front of it handles TLS. With no proxy, as on a local network, set it to `none`. Passwords and cookies then travel unencrypted.
- DATA is the folder that it saves in, which has to be on a disk that lasts. After the first start, set DATA_THERE=1, so that it won't start empty if that disk is missing. Back it up with `out/backup --from FOLDER --to NEW_FOLDER`, and never with cp.
- ADMIN_EMAIL and ADMIN_PASSWORD add an admin, who approves the first tutor on People. Use an address that's yours, since its mail can reset the password. If no admin can sign in, a new address adds another.
- SMTP is the mail relay's HOST:PORT, and SMTP_LOGIN is user:password@HOST if it needs a login. MAIL_FROM is the sender's address, and SITE_URL is where a mail's links lead.
