import icons { Icon }
import ../../share/progress { Attendance, Stage, Turn }
import ../../src/standing { Outlook }

pub view StageBadge(stage: Stage) {
  match stage {
    :open => <span class="badge primary">"Open"</span>
    :locked => <span class="badge warning"><Icon name={icons.lock}/>"Locked"</span>
    :finished => <span class="badge">"Finished"</span>
  }
}

pub view AttendanceBadge(kind: Attendance) {
  match kind {
    :present => <span class="badge">"Present"</span>
    :absent => <span class="badge danger">"Absent"</span>
    :excused => <span class="badge warning">"Excused"</span>
  }
}

pub view TurnBadge(turn: Turn) {
  match turn {
    :called => <span class="badge warning">"You're up"</span>
    :held_up => <span class="badge success">"Held up"</span>
    :unprepared => <span class="badge danger">"Unprepared"</span>
  }
}

pub view OutlookBadge(outlook: Outlook) {
  match outlook {
    :passed => <span class="badge success"><Icon name={icons.check}/>"Enough to pass"</span>
    :on_track => <span class="badge primary">"On track"</span>
    :behind => <span class="badge warning">"Behind"</span>
    :out_of_reach => <span class="badge danger">"Out of reach"</span>
    :not_assessed => <span class="badge">"Not assessed"</span>
  }
}
