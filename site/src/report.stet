// One student's term so far. They and their tutor see the same numbers.
import ../../src/attendance { ShownAttendance }
import ../../src/reports { Report, SheetResult }
import ../../src/standing { Standing }
import ./attendance_buttons { AttendanceButtons }
import ./attendance_notice
import ./badges { AttendanceBadge, OutlookBadge }
import ./sheet_row { SheetRow }
import ./squares { ProblemSquare, SquareLegend }

// The tutor's screen gives `student_id`, and gets buttons for that student's attendance.
pub view TermReport(shown: Report, student_id: Text? = none) {
  <StandingBoard shown={shown}/>
  <h2>"Sheets"</h2>
  if shown.results.is_empty() {
    <p class="empty">"No sheet has been set yet."</p>
  } else {
    <ul class="list">
      for item in shown.results.reversed() key item.sheet.id {
        <ResultRow item={item} student_id={student_id}/>
      }
    </ul>
    <SquareLegend/>
  }
}

view StandingBoard(shown: Report) {
  live now = shown.standing

  <div class="chalkboard dark stack">
    <dl class="key-numbers">
      <div>
        <dt>"Credited so far"</dt>
        <dd class="key-number">
          if @now.percent is some(percent) { "{percent}%" } else { "–" }
        </dd>
        <dd>"{@now.credited} of {@now.locked} on locked sheets"</dd>
      </div>
      <div>
        <dt>"More needed to pass"</dt>
        <dd class="key-number">
          if @now.still_needed is some(more) { "{more}" } else { "–" }
        </dd>
        <dd>"with {@now.term_total - @now.locked} still to come"</dd>
      </div>
      <div>
        <dt>"Turns at the board"</dt>
        <dd class="key-number">"{shown.turn_count}"</dd>
      </div>
    </dl>
    if @now.required is some(required) { <TermBar now={@now} required={required}/> }
    <div class="row">
      <OutlookBadge outlook={@now.outlook}/>
      <p>
        if @now.required is some(required) {
          "Passing takes {shown.pass_percent}%, which is {required} of the term's {@now.term_total} problems."
        } else {
          "None of the term's problems is left to count, so there's no pass or fail."
        }
      </p>
    </div>
    if @now.excused > 0 {
      <p>
        "{@now.excused.with_noun("problem was", "problems were")} excused, and left out of these figures."
      </p>
    }
  </div>
}

// The bar's length is the whole term, and the line is the pass mark.
view TermBar(now: Standing, required: Int) {
  live scale = 100.0 / F64(now.term_total)
  live missed = now.locked - now.credited

  <div
    class="bar"
    role="img"
    aria-label="{now.credited} credited and {@missed} missed, of {now.term_total}"
  >
    <div class="credited" style.width="{F64(now.credited) * @scale}%"></div>
    <div class="missed" style.width="{F64(@missed) * @scale}%"></div>
    <div class="pass-line" style.inset-inline-start="{F64(required) * @scale}%">
      <span>"pass"</span>
    </div>
    if @missed > 0 { <span class="missed-label">"{@missed} missed"</span> }
  </div>
}

view ResultRow(item: SheetResult, student_id: Text?) {
  <SheetRow sheet={item.sheet}>
    <span class="squares">
      for (label, square) in item.squares key label {
        <ProblemSquare label={label} square={square}/>
      }
    </span>
    <span class="outcome" class.danger={item.is_canceled}>
      if item.is_canceled {
        "Ticks canceled"
      } else if item.sheet.stage is :open {
        "{item.ticked} of {item.sheet.problem_count} ticked"
      } else if item.attendance is :excused {
        "Not counted"
      } else {
        "{item.credited} of {item.sheet.problem_count} credited"
      }
    </span>
    if student_id is some(id) {
      <AttendanceButtons
        shown={ShownAttendance {
          sheet_id: item.sheet.id,
          student_id: id,
          attendance: item.attendance,
        }}
        about={item.sheet.title}
      />
    } else {
      <span class="own-attendance"><AttendanceBadge kind={item.attendance}/></span>
    }
    if item.attendance != :present {
      <small class="muted meaning">
        {attendance_notice.meaning(item.attendance, item.sheet.stage)}
      </small>
    }
  </SheetRow>
}
