# Ready for the Board

A web app for math exercise classes. Students earn credit by ticking the problems that they could present, and the app chooses who has to make good on a tick.

A tutor starts a course, gives out its code and sets a sheet each week. In class they take attendance, lock the sheet, get a presenter for each problem, and record whether each held up. Students see their share of the problems and how many more they need. Once a sheet is locked they also see how many of the class ticked each problem. That figure is left out if their classmates were all alike, or one has been removed or let back in since. An absence earns nothing, and an excused sheet doesn't count. The tutor sees where everyone stands, and can download that as a spreadsheet.

    stet run --watch    # serves it at http://127.0.0.1:8081, and needs Node 22.15 or later
    stet prove          # proves the claims
    stet test           # runs the tests, a few of which need Chromium. With --scripts, it needs Python too

Anyone may sign up and join a course by its code, but only staff, admins and the people whom they've approved may start one. So a new server needs an admin before it can have a tutor. To try it locally:

    ADMIN_EMAIL=admin@example.com ADMIN_PASSWORD=chalk-and-slate stet run --watch

Sign in with those, and you can start a course yourself. To make someone else the first tutor, have them create an account, and press Approve beside their name under Your account, People. `stet run` prints their code in place of mail, as a built server does with SMTP=log. To be a student too, join from another browser. Staff and admins can't see into other people's courses, and any admin can demote or disable another.

NOTES.md has the rules.

## Limits that a tutor may meet
- A student whose account has been disabled is still called and credited, and nothing tells the tutor. Remove them from the course as well.
- No screen changes a name, so a typo at sign-up stays in the results. The first admin's name is always "Admin".
- A name that begins with a space sorts first, and the space doesn't show.
- Students who share a name are shown with their addresses on the tutor's sheet screen. But letters that only look alike, such as a Latin A and a Cyrillic А, count as different, so two such names get no address.
- A phone cuts long names short in "Who ticked what", so two that begin alike can look the same there.
- A problem loses its indentation, which matters if it has a program in it.

## What's proved, and what's only tested
These limits apply to every rule below:
- The proofs are about the server. That a screen asks for the right thing, shows what it was sent, and sends back what it showed is only tested.
- They say what's true when a request succeeds. That a valid request is accepted, and doesn't crash or hang, is only tested.
- They take the library that stores the data on trust.

"Proved" by itself means that no request can break the rule.

### Who may do what
| Rule | How we know |
|-|-|
| Only staff, admins and those who are approved start a course | Proved. That tutors from before approval came in have it is only tested |
| Only staff and admins change approval, and it's saved as they asked. Starting a course doesn't change it | Proved. So is that nobody but an existing tutor is approved without their say |
| Only a course's tutor changes it or its sheets, removes or restores students, changes attendance, and calls or judges presenters | Proved |
| Only the tutor sees other people's ticks and attendance | Proved of the function that reads them. The compiler checks that the figures below are the only other way in. That nothing else gives away a tick, a verdict or an absence is only tested. A student can infer some from their own turns and from a missing figure |

### Ticks
| Rule | How we know |
|-|-|
| Nobody ticks, confirms or unticks for someone else, though deleting an open sheet deletes its ticks | Proved |
| A tick or an untick is saved as it was asked for, and leaves the student's other ticks on that sheet alone | Proved |
| Ticks and their "Changed" marks can't change after locking. A locked sheet is never unlocked, edited or deleted | Proved |
| A tick is marked "Changed" just if its problem was reworded, or taken off and put back, since the text that the student ticked or confirmed. A new number or link doesn't count | Proved of the function that applies an edit, of ticking, and of the student's list of problems. The tutor's view of the marks and the course screen's notice are only tested |

### Figures, such as "9 of 12 ticked"
| Rule | How we know |
|-|-|
| A figure counts the course's current students and their ticks, credited or not | Proved |
| A student is sent figures only for their own course, and never for an open sheet | Proved |
| No figure gives away a classmate's tick | Only tested. What's proved is the next two rules, which are meant to ensure it. It can fail on a sheet that was locked before figures came in, and a missing figure can give ticks away too. NOTES.md says how |
| A student who has classmates gets a figure only if, of the others who were in the class at locking, one ticked the problem and one didn't | Proved, going by the app's record of who was in the class at locking. It's proved that this record never changes, but only tested that it's right |
| Such a student gets none while a classmate who was there at locking is removed, or one who was removed at locking is back | Proved, going by the same record |
| A student gets every other figure on a locked sheet | Proved of the function that counts. That it reaches their screen is only tested |

### Presenting
| Rule | How we know |
|-|-|
| A presenter ticked that problem and is present. Nobody is called once their ticks are canceled | Proved of the one function that calls or judges someone. It's also checked whenever a student's record changes |
| Nobody is called on an open sheet, or called or judged for a problem that isn't on the sheet | Proved. An earlier release could do the second, and NOTES.md says what becomes of such a turn |
| A problem has one presenter at a time, a removed student is never called, and nobody is left waiting in a finished class | Proved. Data that another build saved is checked when the server starts |
| A draw fills each vacant problem that someone could present. Leaving that problem aside, nobody else who could present it has had fewer turns in the course | Proved of the draw, from reading the saved data to saving its choice. That there's a draw whenever a problem falls vacant, that no other lineup would be more even, and how ties are settled are only tested |
| Locking a sheet finishes the classes that the tutor chose. It changes no verdict, and no other sheet's stage or turns | Proved. Which classes the tutor is offered, that they're finished before the draw, and that a refused lock finishes none are only tested |
| Only an undo removes or replaces a verdict | Proved of all the code that saves a student's record. It wouldn't cover new code that copied one saved record over another |
| An undo of "held up" never removes "unprepared", nor the reverse | Proved |

### Attendance
| Rule | How we know |
|-|-|
| A change is saved as it was asked for, and is refused if the student's attendance is no longer what the tutor's screen showed | Proved |
| Someone who is absent or excused has no turn and no credit on that sheet | Proved |
| A change leaves ticks and verdicts alone, and everyone else's attendance, credit and excused problems. It takes no problem from another presenter | Proved |
| Someone who is marked present again has the credit that their ticks earn, and that sheet counts toward their term | Proved. That their required number is then what it was is only tested |

### Credit
| Rule | How we know |
|-|-|
| A locked sheet earns one credit for each ticked problem that's on it, or none if the student was absent, excused or found unprepared | Proved |
| Being found unprepared takes the student's credit for that sheet to zero, and holding up leaves it alone | Proved |
| A verdict or its undoing changes no other sheet, no other verdict and nobody else's credit | Proved |
| A student's report adds up their credit over the course's sheets, and the problems on the locked sheets that they were excused from | Proved of both totals, and of each line's credit. That no line is missing is only tested |
| The share is never overstated, "required" is the fewest problems that reach the pass mark, and "more needed" is exactly enough. All three leave out excused problems | Proved of the arithmetic. That it's given the right pass mark, plan and numbers of problems is only tested |
| Passed, on track, behind, out of reach and not assessed are each given just when NOTES.md says. Nobody passes without being present on a locked sheet | Proved of the arithmetic, as above |

### Everything else is only tested
That includes the tutor's list of students, the spreadsheet, the counts of absences, that an outsider can't see a course or join it without its code, which students are shown with an address or as removed, how formulas are typeset and laid out, and that reading or copying a problem leaves its tick alone. The page is only tested in Chromium and a simulated browser.

- src/term_model.tests plays random terms against a plain model of the rules, and compares every refusal, proposal, verdict, mark, figure, total and required number.
- src/fairness.tests compares draws with every possible lineup.
- src/access.tests looks for leaks on open, locked and finished sheets. It tries a classmate, and also a removed student for ticks and an admin for attendance.
- site/src/tex.tests tries TeX's special characters in each part of a formula, and src/typesetting.tests measures formulas on the screen, from a phone's width up.
- src/upgrade.tests starts on data that four earlier releases saved, and test/long_course.py times the built server on 300 sheets.
- Other tests run the real page and server for several people, with stale screens, races, lost replies and crashes.

## Reading the code
- src/state.stet has the saved data, src/rules.stet what every change has to obey, src/invariants.stet what's always true of the turns, and src/access.stet who may see what.
- src/entry.stet is one student's ticks, attendance and turns, src/attendance.stet changes their attendance, src/tally.stet counts turns, src/fairness.stet chooses presenters, src/lineup.stet applies that to a sheet, src/standing.stet adds up credit, src/names.stet says which names are the same, and src/figures.stet decides which of the class's counts a student sees.
- src/lineup_specs.stet and src/verdicts.stet are only for the proofs.
- The files that src/routes.stet lists export what the screens in site/src/ call. share/ has the types that both sides use.

The page uses Stet's look, data tables, dialogs, menus, tabs, toasts, avatars and icons. It leaves out two parts that might have fit. A course's sections are links and not `tabs`, since each has its own address. Another presenter is picked from a menu and not a `combobox`, since the list is short and its order matters. This copy of Stet has no part for formulas, so site/src/tex.stet reads a subset of TeX.

## Putting it online
Stet's pages are experimental, and `stet doc KNOWN.pages` lists their known bugs.

For a hosting service, run `stet release --verify --target x86_64-linux-gnu` and then `stet deploy docker`, which adds a Dockerfile and out/backup. Ship everything in out/, and give it these settings. `stet doc DEPLOY BACKUPS` has the rest.
- HOST=0.0.0.0 serves other machines, and PORT is 8080 by default. HOSTS lists the names that people call it by, separated by commas, such as notes.example.com or a router's nas.lan or nas.fritz.box. The server refuses any other, apart from an address or a local name such as localhost.
- STET_BEHIND_PROXY=https says that a proxy in front of it handles TLS. With no proxy, as on a local network, set it to `none`. Passwords and cookies then travel unencrypted.
- DATA is the folder that it saves in, which has to be on a disk that lasts. After the first start, set DATA_THERE=1, so that it won't start empty if that disk is missing. Back it up with `out/backup --from FOLDER --to NEW_FOLDER`, and never with cp.
- ADMIN_EMAIL and ADMIN_PASSWORD add an admin, who approves the first tutor on People. Use an address that's yours, since its mail can reset the password. If no admin can sign in, a new address adds another.
- SMTP is the mail relay's HOST:PORT, and SMTP_LOGIN is user:password@HOST if it needs a login. MAIL_FROM is the sender's address, and SITE_URL is where a mail's links lead.
