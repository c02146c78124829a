import icons { Icon }
import ../../share/progress { Stage, Turn }

pub view StageBadge(stage: Stage) {
  match stage {
    :open => <span class="badge primary">"Open"</span>
    :locked => <span class="badge warning"><Icon name={icons.lock}/>"Locked"</span>
    :finished => <span class="badge">"Finished"</span>
  }
}

pub view TurnBadge(turn: Turn) {
  match turn {
    :called => <span class="badge warning">"You're up"</span>
    :held_up => <span class="badge success">"Held up"</span>
    :unprepared => <span class="badge danger">"Unprepared"</span>
  }
}
