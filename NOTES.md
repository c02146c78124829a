# Notes

## Open questions
The brief is silent on these. Each says what the app does for now.

- **Who may be a tutor?** Anyone with an account may start a course, and is the tutor of that course alone.
- **What does it take to pass?** The tutor sets a percentage, and says how many problems the term will have. Nobody has to present in order to pass.
- **Does being found unprepared count as having presented?** Yes. It was a turn at the board.
- **May students see who else is presenting?** No, since that would show them someone else's tick. They do see their own turns, from which they might guess that few others ticked that problem.
- **What if a presenter is absent?** The tutor decides, and either calls someone else at no cost to them, or records them as unprepared.

## Rules that always hold

### Who may see and do what
- **A visitor** can only join, sign in or reset a password.
- **Anyone who is signed in** can start a course, or join one with its code. Without the code they learn nothing of a course.
- **A student** sees their course's sheets, and their own ticks, turns and standing. They tick and untick for themselves.
- **A tutor** sees everything in their own course. Only they change it, set and lock its sheets, call presenters, record how each did, and remove students. They can't be a student in it.
- **Staff and admins** look after accounts. That gives them no view into any course.

### Ticks
- Nobody ticks or unticks for someone else, not even the tutor.
- Ticks can't change after the sheet is locked.
- A locked sheet is never unlocked, edited or deleted.
- Only the tutor sees other people's ticks.

### Presenting
- A presenter is always someone who ticked that problem.
- Nobody is called to the board before the sheet is locked.
- A problem has one presenter at a time.
- The app never proposes someone while another student who could present that problem has had fewer turns.
- Nobody whose ticks are canceled is called to the board on that sheet.

### Credit
- Each tick on a locked sheet earns one problem's credit, whether or not the student was called.
- Being found unprepared cancels that student's ticks for that sheet alone.
- A student who earns as many more as they're told they need has reached the pass mark, and one fewer wouldn't do.

## Other rules
None yet.
