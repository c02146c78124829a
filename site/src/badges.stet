import icons { Icon }
import ../../share/progress { Stage }

pub view StageBadge(stage: Stage) {
  match stage {
    :open => <span class="badge primary">"Open"</span>
    :locked => <span class="badge warning"><Icon name={icons.lock}/>"Locked"</span>
  }
}
