# Notes

## Open questions
There are none.

## Rules that always hold

### Who may see and do what
- **A visitor** can only join, sign in or reset a password.
- **Anyone who is signed in** can join a course with its code. Without the code they learn nothing of a course.
- **Only staff, admins and those who are approved** can start a course. Approval gives no view into anyone else's.
- **A student** sees their course's sheets, their own ticks, attendance, turns and standing, and the figures below. They tick and untick for themselves.
- **A tutor** sees everything in their own course. Only they change it, set and lock its sheets, take attendance, call presenters, record how each did, and remove students. They can't be a student in it.
- **Staff and admins** look after accounts, and only they change approval. That gives them no view into any course.

### Problems
- A formula is shown either with the signs that TeX would show, or as it was typed. It never gains a sign or silently loses a part.

### Ticks
- Nobody ticks or unticks for someone else, not even the tutor.
- Reading or copying a problem never changes a tick.
- Ticks can't change after the sheet is locked.
- A locked sheet is never unlocked, edited or deleted.
- Only the tutor sees other people's ticks.
- A tick is never shown as unchanged if its problem's text has changed since the one that its student ticked or confirmed. Only that student and their tutor see the mark, and it's fixed at locking.

### Figures
A figure, such as "9 of 12 ticked", tells a student how many of the class ticked a problem.
- A figure that a student is shown is true. Both numbers count the course's current students, including that one, as the tutor's do.
- No student is sent a figure for a sheet that's still open.
- No figure tells a student whether a classmate ticked a problem, by itself or beside one that they saw earlier. That someone who joined after locking has no tick is no secret.
- Figures change nobody's credit, turns or chance of being called.

### Attendance
- Only a course's tutor changes attendance, and only they and that student see it.
- Nobody who is absent or excused on a sheet is waiting, has a verdict or earns credit on it.
- Attendance never changes a tick, a verdict, or anyone else's credit or required number. Marking someone present again restores exactly the credit and required number they would have had.
- A change is refused if the student's attendance is no longer what the tutor's screen showed.

### Presenting
- A presenter is always someone who ticked that problem.
- A turn is for a problem that's on the sheet.
- Nobody is called to the board before the sheet is locked.
- A problem has one presenter at a time.
- The app never proposes someone while another student who could present that problem has fewer turns, counting the draw's other problems.
- Nobody whose ticks are canceled is called to the board on that sheet.
- A removed student is never called, and nobody is left waiting in a finished class.

### Credit
- Each tick on a locked sheet earns one problem's credit if its student was present, whether or not they were called.
- Being found unprepared cancels that student's ticks for that sheet alone.
- A verdict or its undoing changes no other sheet, and nobody else's credit.
- Only an undo takes a verdict away, and it's refused if the verdict isn't the one that the tutor's screen showed.
- A student who earns as many more as they're told they need has reached the pass mark, and one fewer wouldn't do.
- Someone whose term total comes to 0 is "Not assessed", and never passed.

## Other rules
- Someone who may not start a course is told to ask the staff. Withdrawing approval only stops new courses.
- Staff can approve any account, including their own and one that's only invited. Those who were already tutors when approval came in start out approved. Starting a course as staff doesn't make someone approved, so they can't start another once they're demoted.
- A course has one tutor, and can't be handed over or deleted. There's no quota on what a tutor stores.
- A course's code works in either case, and with spaces or hyphens. Replacing it doesn't affect those who have joined. There's no limit on guessing codes.
- A sheet has 1 to 30 problems, which count equally. Students see it as soon as it's set.
- A sheet that's half written stays on the tutor's device, for their account, until it's saved or discarded.
- A sheet stays open until the tutor locks it, even after its date.
- A student ticks by pressing a problem's box or the row that its heading is in, or by the keyboard. Clicking, tapping, selecting or scrolling its text does nothing to the tick.
- While a sheet is open, a reworded or renumbered problem keeps its ticks, and a removed one's stop counting. Deleting the sheet deletes its ticks and attendance.
- A tick is marked "Changed since you ticked it" after any change to its problem's text, even one that's reversed, and if it was made or confirmed from a screen that showed an older text. Taking a problem off and putting it back counts as such a change. Nothing else about the sheet does. Ticks that were saved before marks came in start unmarked.
- While the sheet is open, the student's course screen links to it, and they clear the mark by confirming the tick or by unticking. Confirming is ticking again, so it also restores a tick that they've removed on another device.
- The tutor sees the mark, as "Changed since they ticked it", beside a presenter and in "Someone else". It affects neither credit nor the draw.
- A student's sheet screen has a figure beside each problem of a locked or finished sheet, whether or not they ticked it. A tick counts even if it's marked, canceled or from someone who was away. Where there's no figure, nothing says why.
- A student gets no figure for a problem unless, of the others who were in the class at locking, at least one ticked it and one didn't. A course's only student gets every figure. What a student can infer from a missing figure is accepted: that the others were all alike, and which way if their own turns or the class tell them.
- A sheet has no figures while someone who was in its class at locking is removed, since "9 of 12" turning into "8 of 11" shows what they ticked. Nor has it any for the others while someone who was removed at locking is back.
- Someone who joins after a sheet is locked adds one to its figures' second number, and sees them too. For a sheet that was locked before figures came in, the class at that upgrade stands for the class at locking. So a student who knows who had joined in between could learn from such a sheet's figure that all of the rest ticked a problem.
- TeX between dollar signs is typeset, and `\$` is a plain dollar sign. That includes `pmatrix`, `bmatrix`, `vmatrix`, `cases`, `\overline`, `\pmod`, `\sqrt[n]`, `\vdots` and `\ddots`. A formula with a command that the app doesn't know, or a matrix with no matching `\end` or with `\\*` or a row spacing such as `\\[2pt]`, is shown as it was typed.
- Anywhere in a formula `~` is a space, and outside one it stays as typed. `\%`, `\#`, `\&` and `\_` are those signs. A formula with a bare `%` or `#` is shown as it was typed, and so is one whose `\text` or `\operatorname` holds anything but plain characters, such signs and spaces.
- A formula between double dollar signs has a line of its own, even if it's shown as it was typed. Spaces and line breaks beside it add no blank line, however many there are. One between single dollar signs stays in its sentence.
- A formula that's too wide for its text is framed and scrolls sideways by itself, and has "Scroll sideways for the whole formula" under it. One that fits has neither, and the page never scrolls sideways.
- Turns are counted within one course, and include those that a student is still waiting for. A draw gives out its problems together, so as to leave the turns as even as the ticks allow. Someone who is far behind may get several problems in one class. A tie goes to whoever is getting fewer in the same draw, and is then settled by lot.
- Each sheet has its own draw, which a later one doesn't revisit. Removing a student redraws one sheet at a time, in the order of their classes.
- Students see only their own turns. What they can infer from those, or from a projected screen, is accepted.
- Where current students of a course share a name, ignoring case, extra spaces and characters that show nothing, the tutor's sheet screen shows each one's address wherever it names them. It shows nobody else's, since it may be projected. A removed student who is still named there, beside a verdict, is labeled "removed" and gets no address.
- That screen leaves out of a name any character that reorders text, such as U+202E, since it could disguise the name or garble the address.
- The tutor can replace a proposed presenter with anyone else who is present and whose tick stands.
- On each sheet, each student is present, absent or excused, and starts present. The tutor changes that at any stage, even for someone who joined later or ticked nothing, on the sheet's Attendance tab or the student's page. The tab lists and counts the current students, in name order. A removed student's can still be changed on their page.
- "Not here", beside a waiting presenter, marks them absent. Someone who has a verdict on the sheet can't be marked absent or excused until it's undone, which in a finished class means resuming it first.
- Marking a waiting presenter absent or excused lets them off all that they were waiting for on that sheet, and isn't a turn. The app proposes others, and everyone else keeps their problems. Someone who is marked present again in a running class can be proposed for a problem that has nobody, and displaces no one. In a finished class nobody is called.
- Students see their own attendance on the sheet and the course screen, with what it means for their credit. They can tick an open sheet whatever it is.
- Being found unprepared is a turn.
- When someone is found unprepared, the app proposes others for that problem and any more that they were waiting for. They lose even a problem that held up earlier on that sheet.
- The tutor can undo a verdict, which gives back the ticks that it canceled. The student is called for that problem again, unless someone else has presented it since.
- Finishing a class lets off those who were still waiting. They keep their credit, and it isn't a turn. Resuming it proposes presenters again, and doesn't unlock the ticks.
- If other classes of the course have someone waiting, a lock's confirmation names them. The tutor can finish them and lock, lock and leave them running, or cancel. Finishing comes before the new draw, covers only the classes that were named, and skips one that has been finished meanwhile. If the lock is refused, nothing is finished. The store refuses one that would finish over 64 MB of sheets, which is about 280 of the very longest.
- A turn that an earlier release saved for a problem that had been taken off the sheet stays, and still counts. If it's waiting, it can't be judged, and finishing the class clears it. If it has a verdict, only a direct call of `class/undo` removes that. Until then they can't be marked absent or excused, and their report shows a cancellation that their sheet's screen doesn't.
- Credit counts from the moment of locking, so it can still be lost during that class. So does attendance: on an open sheet it changes no total.
- An absent student's ticks earn nothing, and the sheet's problems still count against them. An excused student's earn nothing either, but the sheet's problems come off both the locked problems that their share is out of and their own term total. Their screen says how many were excused.
- There's no least number of problems that a student is assessed on, since the tutor decides whom to excuse.
- There's no warning when excusing someone costs them a pass, since that pass rested on a class that they missed.
- A student's share is out of the problems on locked sheets, including any from before they joined, and is rounded down.
- A student's term total is the planned problems, or all that have been set if that's more, less those that were excused. The pass mark is a share of that, and is rounded up. So setting more problems than planned raises the number required, even for a student who was told "enough to pass". If the term ends with fewer than were planned, the tutor has to lower the plan. Nobody has to present in order to pass.
- A student has passed once they have the required number of problems. Until then they're "on track" while their share is at least the pass mark, "behind" below it, and "out of reach" once all the remaining problems wouldn't be enough.
- The list of students and the spreadsheet count the locked sheets that each was absent or excused from. The spreadsheet's Share is the whole percentage on the student's screen, or empty if there's none. A locked sheet's cell reads "absent", "excused" or, if they were found unprepared, "canceled", in place of 0. For "Not assessed", Required is empty and Has enough is "no".
- A removed student can't see the course or rejoin with its code, isn't called, and is left out of the counts and the spreadsheet. The tutor can let them back in, with their ticks and attendance.
