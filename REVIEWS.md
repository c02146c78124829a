# Reviews

## 2027-01-08, of c908557

I found two bugs, both in how formulas are shown. I found none in ticks, credit, the draw or access, apart from the gaps that NOTES.md already names.

### Bugs
Both were seen on a student's sheet screen in Chromium.

1. **A `~` in a formula is drawn as a math sign, which can change the problem.**
   - Input: the problem `Is $\forall x~\exists y~(x<y)$ true in $\mathbb N$?`
   - Right answer: "∀x ∃y (x < y)", since `~` is TeX's ordinary no-break space. NOTES.md allows one other: the formula as it was typed.
   - What it did: it typeset "∀x∼∃y∼(x < y)". In logic ∼ means "not", so a true statement reads as a false one, and nothing shows the student that it's garbled. Likewise `$x \equiv 3~(\text{mod}~7)$` gives "x ≡ 3∼(mod∼7)".
2. **`\operatorname` and `\text` can put stray signs in a typeset formula.**
   - Input: `$\operatorname*{argmax}_x f(x)$`, `$\operatorname{arg\,max} f$` and `$\text{50\% of \$8}$`.
   - Right answer: an upright "argmax", "arg max f" and "50% of $8", or else each formula as it was typed. NOTES.md also says that `\$` is a plain dollar sign.
   - What it did: the first is "∗" and then the italic letters a r g m a x. The others read `arg\,max f` and `50\% of \$8`.

### For the owner to decide
I saw each of these. All but the last are named in NOTES.md.

1. **A missing figure tells a student that every classmate ticked.** All twelve tick problem 1, and the tutor locks the sheet. Bo gets no figure, so the other eleven were alike. He isn't called, so one of them ticked it, and therefore all did. His own screen is enough, and this will happen on most easy problems. So leaving out "12 of 12" keeps little secret, while it costs the figure that the ticket most wanted, for a problem that nobody could do.
2. **An older sheet's figure can show one classmate's tick.** On the last release, Ann and Bo are the class, only Bo ticks problem 2, the sheet is locked, and then Cy joins. After the upgrade Ann sees "1 of 3 ticked". If she knows that Cy came late, she knows that the tick is Bo's, which the spec rules out.
3. **One dropout takes the figures off every earlier sheet.** With "9 of 12 ticked" on a finished sheet, the tutor removes a student, and the figure goes. Nothing tells the tutor or the class why.
4. **A tick can end up on a different problem with no mark.** On a sheet that only links to a PDF, a problem is known by its number alone. Ann ticks problem 2, and the tutor changes its number to 7 and replaces the link. After locking she's "up for problem 7", with no "Changed" mark, and could lose the sheet's credit over it.
5. **A wrong plan gives a wrong pass or fail, with no warning.** With 6 of 10 planned and a 60% mark, Ann has "Enough to pass". The tutor sets five more, and she needs three more. If the plan is left at its default of 60 and only 10 are set, the spreadsheet says "no" for a student who has all 10.
6. **A late joiner can be "Out of reach" on arrival.** Zed joins after 5 of the term's 10 problems were locked, with a 60% mark. The tutor has to notice, and excuse him from each earlier sheet.
7. **A course's results are out of reach once its tutor leaves.** An admin can't download them or hand the course over.
8. **A projected sheet shows ticks.** "Someone else" lists by name the others who ticked that problem, and the Problems tab shows "40 of 40 ticked".
9. **On a phone, a long formula looks as if it ends early.** At 390 pixels, `Prove that $1^3+2^3+3^3+4^3+5^3+6^3+7^3+\dots+n^3=(1+2+\dots+n)^2$ holds.` reads "Prove that 1³ + 2³ + 3³ + 4³ + 5³ + 6³ + 7³ holds." It scrolls sideways, but the screenshot had no scrollbar or other hint.

Two more named gaps seem harmless. Guessing codes has no limit (5,000 tries took under a second), but there are 850 billion codes. An early release's verdict for a problem that was taken off does what NOTES.md says, and it took a direct call to save one.

### What I tried
- **The built server:** a visitor, an outsider and a student on the tutor's calls; 400 students ticking six sheets of 30 problems, 16 at a time; `kill -9` and a restart; and data from two earlier builds. The counts and the spreadsheet stayed right, and a lock took 30 ms.
- **Odd input:** the years 0 and 9999, broken links, names and titles that look like spreadsheet formulas, namesakes that differ in how an accent is typed, the longest edit, and formulas nested 900 deep.
- **The draw:** 1,200 random sheets, in which six like students each got 755 to 802 turns.
- **The page:** double presses on "Not here" and "Remove row", a presenter replaced under an open dialog, late and offline ticks, a tick that races the lock, a lost reply, an edit from two devices, a draft picked up the next day, a code typed with spaces, about 60 formulas, and a class of 40 on a phone.
- **The proofs:** I read each rule in README.md against its claims. In a scratch copy I made `membership_at_locking` count late joiners as there at locking, which would let a figure give ticks away. The proofs of the figures, the rules, joining and removing still passed, so README.md now calls that part only tested.

## 2027-01-08, second review, of 06270db

The code is the same as above, so that review's bugs still stand. I looked where it didn't, and found three more: one in formulas, and two small ones in names. I found none in credit, the draw, access or accounts.

### Bugs
Each was seen in Chromium, against the built server.

1. **Two displayed formulas on one line run together, and read as a different equation.**
   - Input: the problem `Solve the system $$x+y=1$$ $$2x-y=3$$`.
   - Right answer: two equations that can be told apart. In TeX, each `$$…$$` gets a line of its own. NOTES.md allows one other: the formulas as they were typed.
   - What it did: the student's sheet reads "x + y = 1 2x − y = 3", where the gap between 1 and 2 is no wider than those around the signs. With no space typed between the two, it reads "x + y = 12x − y = 3". Likewise `$$f(x)=x^2$$ $$g(x)=x+1$$` reads "f(x) = x² g(x) = x + 1". It's right if the tutor types a line break between them.
2. **Two students can be shown under the same name with no address.**
   - Input: one student signs up as `Ann Lee`, and another as `Ann Lee` followed by a zero-width space (U+200B), pasted into the form. Both join the course and tick.
   - Right answer: each is shown with her address, as NOTES.md says of students who share a name, ignoring extra spaces. The app itself takes that character for a space, since it refuses a name that has nothing else.
   - What it did: the presenters, "Who ticked what" and Attendance all show "Ann Lee" twice, with no address. So the tutor can judge the wrong one, or mark her absent, and any student can bring that about on purpose.
3. **A name that begins with a space is out of order.**
   - Input: a student types ` Zoe Young` in the sign-up form, and joins Ann Lee's course.
   - Right answer: Zoe comes after Ann. NOTES.md says that the Attendance tab is in name order.
   - What it did: Zoe is first on Attendance, "Who ticked what" and Students, and the space doesn't show. Nobody can correct her name.

### For the owner to decide
I saw each of these. NOTES.md names the first three.

1. **A late joiner gets nearly the whole sheet.** Twelve students tick everything on ten sheets of six, and Zed then joins and ticks all of the next. He's called for five of its six problems, and one slip cancels them all.
2. **A sheet that the tutor forgets to lock gives credit for ticks made after its class.** A student ticks both problems five weeks after the class's date. The tutor locks and finishes it, and she has both credited. The tutor is shown nothing of when she ticked.
3. **Two prices garble a problem.** `A ticket costs $5 and a book costs $12.` reads "A ticket costs 5andabookcosts12." The form says that TeX goes between dollar signs, but not that `\$` is a plain one.
4. **Selecting a problem's text can remove its tick.** On an open sheet, a student triple-clicks a ticked problem's text to copy it. That selects it, and also unticks it and saves that. The box does clear, but if she misses that until locking, the credit is gone. Dragging and double-clicking leave the tick alone.
5. **A student whose account is disabled is still in the class.** An admin disables someone who has ticked, and the tutor locks the sheet. They're called for both problems and credited, and nothing tells the tutor. Presumably they should be told, so that they can remove that student.
6. **No screen changes a name.** A typo at sign-up goes into the results for good. The first admin is always "Admin", so that's the tutor's name in any course that they start as README.md suggests.
7. **On a phone, "Who ticked what" can't tell long names apart.** At 390 pixels, Maria Fernanda Lopez and Maria Fernanda Ruiz are both "Maria Fernan…".
8. **A problem loses its indentation.** Every line of a short Python function is shown flush left, which can change what it does.

### What I tried
- **Accounts:** an invitation from its mail to signing in, signing up with an invited or taken address, a wrong code, a short password, a change of password with another session open, disabling and enabling someone whose sheet is open, Back after signing out, and ADMIN_EMAIL set to a student's address.
- **Forms:** two devices that add the same number, a removal against a rewording, a draft after a sign-out or after someone else's edit, and odd links, pass marks and plans.
- **In class:** double clicks on the verdicts, Undo, "Someone else", Finish, Resume and the People buttons; the keyboard; attendance on a slow network; a tick while the server is down; and time zones from −11 to +14.
- **Size:** 300 students and 14 sheets in the tutor's browser, where a lock and a verdict each took under 0.1 s. Scrolling and printing reached all 122 rows of Students and Attendance. I also looked at the tutor's screens at 360 pixels.
- **Running it:** plain HTTP under a local name, nine tabs at once, a second server on the same data, and a data file cut in half. It refused to start in the last two, and said why. Over plain HTTP, calls stalled for up to 20 s with seven or more tabs all in view, but not when the others were hidden.
