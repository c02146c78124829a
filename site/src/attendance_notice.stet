// What a student's attendance on a sheet means for their credit.
import ../../share/progress { Attendance, Stage }

// The student and their tutor both read this.
pub fn meaning(kind: Attendance, stage: Stage) -> Text {
  start = if stage == :open { "Once this sheet is locked, its" } else { "This sheet's" }
  match kind {
    :present => "{start} ticks earn credit, unless they're canceled."
    :absent => "{start} ticks earn nothing, and its problems still count as missed."
    :excused =>
      "{start} ticks earn nothing, and its problems come off the share and the term's total."
  }
}

pub view AttendanceNotice(kind: Attendance, stage: Stage) {
  <div class="attendance-notice {if kind == :present { "muted" } else { "alert warning" }}">
    <p><strong>"You're marked {kind.name}."</strong>" {meaning(kind, stage)}"</p>
  </div>
}
