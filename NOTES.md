# Notes

These are the program's rules, by subject. Those under "Always" must hold whatever else changes. Those under "Also" are the other rules that a user would notice, and that neither SPEC.md nor README.md gives.

## Who may see and do what
Always:
- A visitor can only join, sign in or reset a password.
- Anyone who is signed in can join a course with its code. Without the code they learn nothing of a course.
- Only staff, admins and those who are approved can start a course.
- Staff and admins look after accounts, and only they change approval. Neither those roles nor approval gives a view into anyone else's course.
- A student sees their course's sheets, their own ticks, attendance, turns and standing, and the figures. Only the tutor sees other people's.
- A tutor sees everything in their own course. Only they change it, set and lock its sheets, take attendance, call presenters, record how each did, and remove students. They can't be a student in it.

Also:
- Someone who may not start a course is told to ask the staff. Withdrawing approval only stops new courses.
- Staff can approve any account, including their own and one that's only invited. Those who were already tutors when approval came in start out approved. Starting a course as staff doesn't make someone approved, so they can't start another once they're demoted.

## Courses and their students
- A course has one tutor, and can't be handed over or deleted. There's no quota on what a tutor stores.
- A course's code works in either case, with spaces or hyphens, and after any number of wrong guesses. Replacing it doesn't affect those who have joined.
- A removed student can't see the course or rejoin with its code, and is left out of the counts and the spreadsheet. The tutor can let them back in, with their ticks and attendance.
- Where current students share a name, ignoring case, extra spaces and characters that show nothing, the tutor's sheet screen shows each one's address wherever it names them. It shows nobody else's, since it may be projected. A removed student who is still named there, beside a verdict, is labeled "removed" and gets no address.
- That screen leaves out of a name any character that reorders text, such as U+202E, since it could disguise the name or garble the address.

## Sheets
Always:
- A locked sheet is never unlocked, edited or deleted.

Also:
- A sheet has 1 to 30 problems, which count equally. Students see it as soon as it's set, and it stays open until the tutor locks it, even after its date.
- A sheet that's half written stays on the tutor's device, for their account, until it's saved or discarded.
- While a sheet is open, a reworded or renumbered problem keeps its ticks, and a removed one's stop counting. Deleting the sheet deletes its ticks and attendance.

## Formulas
Always:
- A formula is shown either with the signs that TeX would show, or as it was typed. It never gains a sign or silently loses a part.

Also:
- TeX between dollar signs is typeset, and `\$` is a plain dollar sign. That includes `pmatrix`, `bmatrix`, `vmatrix`, `cases`, `\overline`, `\pmod`, `\sqrt[n]`, `\vdots` and `\ddots`. Anywhere in a formula `~` is a space, and `\%`, `\#`, `\&` and `\_` are those signs.
- A formula is shown as it was typed if it has a command that the app doesn't know, or a bare `%` or `#`. So is one whose `\text` or `\operatorname` holds anything but plain characters, such signs and spaces, and a matrix with no matching `\end`, or with `\\*` or a row spacing such as `\\[2pt]`.
- A formula between single dollar signs stays in its sentence. One between double dollar signs has a line of its own, even if it's shown as it was typed, and no number of spaces or line breaks beside it adds a blank line.
- A formula that's too wide for its text is framed and scrolls sideways by itself, and has "Scroll sideways for the whole formula" under it. One that fits has neither, and the page never scrolls sideways.

## Ticks
Always:
- Students tick and untick for themselves. Nobody does so for someone else, not even the tutor.
- Ticks can't change after the sheet is locked.
- Reading or copying a problem never changes a tick, whether by clicking, tapping, selecting or scrolling its text.

Also:
- A student ticks by pressing a problem's box or the row that its heading is in, or by the keyboard.

## The "Changed" mark
Always:
- A tick is never shown as unchanged if its problem's text has changed since the one that its student ticked or confirmed.
- Only that student and their tutor see the mark, and it's fixed at locking.

Also:
- Any change to the text brings the mark, even one that's reversed, or one that the student's screen hadn't yet shown. Taking a problem off and putting it back counts as such a change, and nothing else about the sheet does. Ticks that were saved before marks came in start unmarked.
- The student reads "Changed since you ticked it". While the sheet is open, their course screen links to it, and they clear the mark by confirming the tick or by unticking. Confirming is ticking again, so it also restores a tick that they've removed on another device.
- The tutor reads "Changed since they ticked it", beside a presenter and in "Someone else". The mark affects neither credit nor the draw.

## Figures
A figure, such as "9 of 12 ticked", tells a student how many of the class ticked a problem.

Always:
- A figure that a student is shown is true. Both numbers count the course's current students, including that one, as the tutor's do.
- No student is sent a figure for a sheet that's still open.
- No figure tells a student whether a classmate ticked a problem, by itself or beside one that they saw earlier. That someone who joined after locking has no tick is no secret.
- Figures change nobody's credit, turns or chance of being called.

Also:
- A student's sheet screen has a figure beside each problem of a locked or finished sheet, whether or not they ticked it. A tick counts even if it's marked "Changed", canceled or from someone who was away. Someone who joins after locking adds one to the second number, and sees the figures too.
- A course's only student gets every figure. Anyone else gets none, and isn't told why, in these cases:
  - For a problem, if the others who were in the class at locking all ticked it, or none of them did.
  - For a whole sheet, while a classmate who was in its class at locking is removed, or one who was removed at locking is back. "9 of 12" turning into "8 of 11" would show what they ticked.
- What a student can infer from a missing figure is accepted: that the others were all alike, and which way if their own turns or the class tell them.
- For a sheet that was locked before figures came in, the class at that upgrade stands for the class at locking. So a student who knows who had joined in between could learn from such a sheet's figure that all of the rest ticked a problem.

## Presenting
Always:
- A presenter is always someone who ticked that problem, and a problem has one presenter at a time.
- A turn is for a problem that's on the sheet.
- Nobody is called to the board before the sheet is locked, once their ticks on it are canceled, or while they're removed. Nobody is left waiting in a finished class.
- The app never proposes someone while another student who could present that problem has fewer turns, counting the draw's other problems.
- Only an undo takes a verdict away, and it's refused if the verdict isn't the one that the tutor's screen showed.

Also:
- Turns are counted within one course. They include those that a student is still waiting for, and those in which they were found unprepared. What a student can infer from their own turns, or from a projected screen, is accepted.
- A draw gives out its problems together, so as to leave the turns as even as the ticks allow. Someone who is far behind may get several problems in one class. A tie goes to whoever is getting fewer in the same draw, and is then settled by lot.
- Each sheet has its own draw, which a later one doesn't revisit. Removing a student redraws one sheet at a time, in the order of their classes.
- The tutor can replace a proposed presenter with anyone else who is present and whose tick stands.
- When someone is found unprepared, the app proposes others for that problem and any more that they were waiting for.
- Undoing a verdict gives back the ticks that it canceled. The student is called for that problem again, unless someone else has presented it since.
- Finishing a class lets off those who were still waiting. They keep their credit, and it isn't a turn. Resuming it proposes presenters again.
- If other classes of the course have someone waiting, a lock's confirmation names them. The tutor can finish them and lock, lock and leave them running, or cancel. Finishing comes before the new draw, covers only the classes that were named, and skips one that has been finished meanwhile. If the lock is refused, nothing is finished. The store refuses one that would finish over 64 MB of sheets, which is about 280 of the very longest.
- A turn that an earlier release saved for a problem that had been taken off the sheet stays, and still counts. If it's waiting, it can't be judged, and finishing the class clears it. If it has a verdict, only a direct call of `class/undo` removes that. Until then they can't be marked absent or excused, and their report shows a cancellation that their sheet's screen doesn't.

## Attendance
Always:
- Nobody who is absent or excused on a sheet is waiting, has a verdict or earns credit on it.
- Attendance never changes a tick, a verdict, or anyone else's credit or required number. Marking someone present again restores exactly the credit and required number they would have had.
- A change is refused if the student's attendance is no longer what the tutor's screen showed.

Also:
- On each sheet, each student is present, absent or excused, and starts present. The tutor changes that at any stage, even for someone who joined later or ticked nothing, on the sheet's Attendance tab or the student's page. The tab lists and counts the current students, in name order. A removed student's can still be changed on their page.
- An absent student still has the sheet's problems counted against them. For an excused student they come off both the locked problems that their share is out of and their own term total, and their screen says how many. Neither changes a total until the sheet is locked.
- Someone who has a verdict on the sheet can't be marked absent or excused until it's undone, which in a finished class means resuming it first.
- "Not here", beside a waiting presenter, marks them absent. Marking one absent or excused lets them off all that they were waiting for on that sheet, and isn't a turn. The app proposes others, and everyone else keeps their problems.
- Someone who is marked present again in a running class can be proposed for a problem that has nobody, and displaces no one.
- Students see their attendance on the sheet and the course screen, with what it means for their credit. They can tick an open sheet whatever it is.

## Credit
Always:
- Each tick on a locked sheet earns one problem's credit if its student was present, whether or not they were called.
- Being found unprepared cancels all of that student's ticks on that sheet, even one that held up earlier. Neither a verdict nor its undoing changes another sheet, or anyone else's credit.
- A student who earns as many more as they're told they need has reached the pass mark, and one fewer wouldn't do.
- Someone whose term total comes to 0 is "Not assessed", and never passed.

Also:
- Credit counts from the moment of locking, so it can still be lost during that class.
- A student's share is out of the problems on locked sheets, including any from before they joined, and is rounded down.
- A student's term total is the planned problems, or all that have been set if that's more, less those that were excused. The number required is the pass mark's share of that, rounded up. So setting more problems than planned raises it, even for a student who was told "Enough to pass". If the term ends with fewer than were planned, the tutor has to lower the plan.
- A student has passed once they have the required number, even if they've never presented. Until then they're "On track" while their share is at least the pass mark, "Behind" below it, and "Out of reach" once all the remaining problems wouldn't be enough.
- The list of students and the spreadsheet count the locked sheets that each was absent or excused from. The spreadsheet's Share is the whole percentage on the student's screen, or empty if there's none. A locked sheet's cell reads "absent", "excused" or, if they were found unprepared, "canceled", in place of 0. For "Not assessed", Required is empty and Has enough is "no".
