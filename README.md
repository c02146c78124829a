# Ready for the Board

Ready for the Board is a web app for math exercise classes. Students earn credit by ticking the problems that they could present, and the app chooses who has to make good on a tick.

A tutor starts a course, gives out its code and sets a sheet each week. In class they take attendance, lock the sheet, get a presenter for each problem, and record whether each held up. Students see their share of the problems, and how many more they need to pass. Once a sheet is locked they also see how many of the class ticked each problem, unless that would give a classmate's tick away. The tutor sees where everyone stands, and can download that as a spreadsheet.

NOTES.md has the rules in full.

## Trying it
You need Stet, and Node 22.15 or later. Run this in the project's folder to start an empty server, with one admin:

    ADMIN_EMAIL=admin@example.com ADMIN_PASSWORD=chalk-and-slate stet run --watch

It saves everything in the folder data/, so delete that if you want to start again. Open http://127.0.0.1:8081 in two browsers, or in an ordinary window and a private one. The first is the tutor's, and the second belongs to a student, Ann.

1. As the tutor, sign in as `admin@example.com`, with the password `chalk-and-slate`.
2. Press **Start a course**. Give it the title `Analysis I`, leave the pass mark at 60, and change **Problems this term** to `10`. Press **Start the course**, and note the course code that appears.
3. Press **New sheet**. The form offers Sheet 1, with five problems, so just press **Open it for ticking**.
4. As Ann, press **Create an account**. Enter `ann@example.com`, the name `Ann Lee` and the password `ready-to-present`, and press **Join**. This server prints its mail in your terminal, so copy the code from there into **Code**, and press **Join** again.
5. Enter the code from step 2 in **Course code**, and press **Join** and then **Join this course**. Open **Sheet 1**, and tick problems 1, 2, 3 and 4.
6. As the tutor, press **Lock the sheet** and then **Lock it**. Ann is the only student, so the app calls her for all four problems.
7. Press **Held up** beside problem 1. Then press **Finish class** and **Finish**, which lets her off the other three.
8. As Ann, press **Analysis I** to go back to the course. Her screen says **80%** credited so far, which is **4 of 5 on locked sheets**. She is **On track**, and needs **2** more, since passing takes 6 of the term's 10 problems.

If the tutor had pressed **Unprepared** in step 7, Ann would have lost all four of that sheet's ticks.

Anyone may sign up and join a course, but only staff, admins and the people whom they've approved may start one. To make someone else a tutor, have them create an account. Then sign in as the admin, open **Your account** and **People**, and press **Approve** beside their name. An admin can also demote or disable any other admin there.

## Limits that a tutor may meet
- A student whose account has been disabled is still called and credited, and nothing tells the tutor. Remove them from the course as well.
- No screen changes a name, so a typo at sign-up stays in the results. The first admin's name is always "Admin".
- A name that begins with a space sorts first, and the space doesn't show.
- Students who share a name are shown with their addresses on the tutor's sheet screen. But letters that only look alike, such as a Latin A and a Cyrillic А, count as different, so two such names get no address.
- A phone cuts long names short in "Who ticked what", so two that begin alike can look the same there.
- A problem loses its indentation, which matters if it has a program in it.

## What's proved, and what's only tested
A rule is *proved* if Stet has shown that it holds for every request that anyone could send. It's *only tested* if it has been tried on many examples, which could still miss a mistake.

    stet prove             # checks the proofs
    stet test --scripts    # runs the tests, which need Chromium and Python

Every proof has these limits:
- It's about the server. That a screen asks for the right thing, shows what it was sent, and sends back what it showed is only tested.
- It says what's true when a request succeeds. That a valid request is accepted, and doesn't crash or hang, is only tested.
- It takes the library that stores the data on trust.

### Who may do what
These are proved:
- Only staff, admins and those who are approved can start a course.
- Only staff and admins change approval, and it's saved as they asked. Starting a course doesn't change it, and nobody but an existing tutor is approved without their say.
- Only a course's tutor changes the course or its sheets, removes or restores students, changes attendance, and calls or judges presenters.
- The function that reads a student's ticks and attendance gives them only to that student and their tutor. The compiler checks that the figures, below, are the only other way to them.

It's only tested that tutors from before approval came in are approved, and that nothing else gives away a tick, a verdict or an absence. A student can infer some of those from their own turns, and from a missing figure.

### Ticks
These are proved:
- Nobody ticks, confirms or unticks for someone else, though deleting an open sheet deletes its ticks.
- A tick or an untick is saved as it was asked for, and leaves the student's other ticks on that sheet alone.
- Ticks and their "Changed" marks can't change after locking, and a locked sheet is never unlocked, edited or deleted.
- A student's list of problems marks a tick "Changed" just if its problem was reworded, or taken off and put back, since the text that they ticked or confirmed. A new number or link doesn't count. This proof covers the function that applies an edit, ticking, and that list.

The tutor's view of those marks is only tested, and so is the notice on the student's course screen.

### Figures, such as "9 of 12 ticked"
These are proved:
- A figure counts the course's current students and their ticks, whether or not those earned credit.
- A student is sent figures only for their own course, and never for an open sheet.
- A student who has classmates gets a figure only if, of the others who were in the class at locking, one ticked the problem and one didn't. They get none while a classmate who was there at locking is removed, or one who was removed at locking is back.
- The function that counts gives a student every other figure on a locked sheet.

The last two go by the app's record of who was in the class at locking. It's proved that this record never changes, but only tested that it's right. That the figures reach the student's screen is only tested too.

These rules are meant to ensure that no figure gives away a classmate's tick, but that itself is only tested. It can fail on a sheet that was locked before figures came in, and a missing figure can give ticks away too. NOTES.md says how.

### Presenting
These are proved:
- The one function that calls or judges a presenter only takes someone who ticked that problem and is present, and never calls someone whose ticks are canceled. That's also checked whenever a student's record changes.
- Nobody is called on an open sheet, or called or judged for a problem that isn't on the sheet. An earlier release could do the second, and NOTES.md says what becomes of such a turn.
- A problem has one presenter at a time, a removed student is never called, and nobody is left waiting in a finished class. Data that another build saved is checked for these when the server starts.
- A draw fills each vacant problem that someone could present. Leaving that problem aside, nobody else who could present it has had fewer turns in the course. This proof runs from reading the saved data to saving the draw's choice.
- Locking a sheet finishes the classes that the tutor chose. It changes no verdict, and no other sheet's stage or turns.
- Only an undo removes or replaces a verdict. This proof covers all the code that saves a student's record, but it wouldn't cover new code that copied one saved record over another.
- An undo of "held up" never removes "unprepared", nor the reverse.

It's only tested that there's a draw whenever a problem falls vacant, that no other choice of presenters would be more even, and how ties are settled. For a lock, it's only tested which classes the tutor is offered, that they're finished before the draw, and that a refused lock finishes none.

### Attendance
These are proved:
- A change is saved as it was asked for, and is refused if the student's attendance is no longer what the tutor's screen showed.
- Someone who is absent or excused has no turn and no credit on that sheet.
- A change leaves ticks and verdicts alone, and everyone else's attendance, credit and excused problems. It takes no problem from another presenter.
- Someone who is marked present again has the credit that their ticks earn, and that sheet counts toward their term.

It's only tested that the number which such a student needs to pass is then what it was before.

### Credit
These are proved:
- A locked sheet earns one credit for each ticked problem that's on it, or none if the student was absent, excused or found unprepared.
- Being found unprepared takes the student's credit for that sheet to zero, and holding up leaves it alone.
- A verdict or its undoing changes no other sheet, no other verdict and nobody else's credit.
- A student's report adds up their credit over the course's sheets, and also the problems on the locked sheets that they were excused from. Each of its lines has their credit on that sheet.
- The arithmetic never overstates a student's share. The number that it requires is the fewest problems that reach the pass mark, and "More needed to pass" is exactly enough. All three leave out excused problems.
- The arithmetic gives "Enough to pass", "On track", "Behind", "Out of reach" and "Not assessed" just when NOTES.md says. It passes nobody who wasn't present on a locked sheet.

It's only tested that the arithmetic is given the right pass mark, plan and numbers of problems, and that a report has a line for every sheet.

### Everything else is only tested
That includes the tutor's list of students, the spreadsheet, the counts of absences, and which students are shown with an address or as removed. It also includes how formulas are typeset and laid out, that reading or copying a problem leaves its tick alone, and that an outsider can't see a course or join it without its code. The page is only tested in Chromium and a simulated browser.

- src/term_model.tests plays random terms against a plain model of the rules, and compares every refusal, proposal, verdict, "Changed" mark, figure, total and required number.
- src/fairness.tests compares draws with every possible choice of presenters.
- src/access.tests looks for leaks on open, locked and finished sheets. It tries a classmate, and also a removed student for ticks and an admin for attendance.
- site/src/tex.tests tries TeX's special characters in each part of a formula, and src/typesetting.tests measures formulas on the screen, from a phone's width up.
- src/upgrade.tests starts on data that four earlier releases saved, and test/long_course.py times the built server on 300 sheets.
- src/first_class.tests plays the example under "Trying it".
- Other tests run the real page and server for several people, with stale screens, races, lost replies and crashes.

## Reading the code
The server is in src/, the page is in site/src/, and share/ has the types that both use.
- src/state.stet has the saved data, and src/rules.stet has what every change must obey. src/invariants.stet says what's always true of the turns, and src/access.stet says who may see what.
- The files that src/routes.stet lists export what the screens call. Of those, src/class.stet locks, finishes and resumes a class, and its part src/class_presenters.stet calls presenters and records their verdicts.
- src/entry.stet holds one student's ticks, attendance and turns on one sheet. src/tally.stet counts turns, src/fairness.stet chooses presenters, and src/lineup.stet applies that choice to a sheet.
- src/standing.stet adds up credit, src/figures.stet decides which of the class's counts a student sees, and src/names.stet says which names are the same.
- src/changes.stet, src/verdicts.stet, src/credit.stet and src/lineup_specs.stet have the words that the proofs use, and never run.
- site/src/pieces.stet finds the formulas in a problem's text, and site/src/tex.stet reads each, with the commands in site/src/tex_commands.stet.

The page uses Stet's look, data tables, dialogs, menus, tabs, toasts, avatars and icons. It leaves out two parts that might have fit. A course's sections are links and not `tabs`, since each has its own address. Another presenter is picked from a menu and not a `combobox`, since the list is short and its order matters. This copy of Stet has no part for formulas, so site/src/tex.stet reads a subset of TeX.

## Putting it online
Stet's pages are experimental, and `stet doc KNOWN.pages` lists their known bugs.

For a hosting service, run `stet release --verify --target x86_64-linux-gnu` and then `stet deploy docker`, which adds a Dockerfile and out/backup. Ship everything in out/, and give it these settings. `stet doc DEPLOY BACKUPS` has the rest.
- HOST=0.0.0.0 serves other machines, and PORT is 8080 by default. HOSTS lists the names that people call it by, separated by commas, such as notes.example.com or a router's nas.lan or nas.fritz.box. The server refuses any other, apart from an address or a local name such as localhost.
- STET_BEHIND_PROXY=https says that a proxy in front of it handles TLS. With no proxy, as on a local network, set it to `none`. Passwords and cookies then travel unencrypted.
- DATA is the folder that it saves in, which has to be on a disk that lasts. After the first start, set DATA_THERE=1, so that it won't start empty if that disk is missing. Back it up with `out/backup --from FOLDER --to NEW_FOLDER`, and never with cp.
- ADMIN_EMAIL and ADMIN_PASSWORD add an admin, who approves the first tutor on People. Use an address that's yours, since its mail can reset the password. If no admin can sign in, a new address adds another.
- SMTP is the mail relay's HOST:PORT, and SMTP_LOGIN is user:password@HOST if it needs a login. With SMTP=log, the server prints its mail instead. MAIL_FROM is the sender's address, and SITE_URL is where a mail's links lead.
