// The small squares that show what became of a student's tick.
import icons { Icon }
import ../../share/progress { Mark }

table describe(mark: Mark) -> Str {
  :blank      => "not ticked"
  :ticked     => "ticked"
  :called     => "called to the board"
  :held_up    => "held up"
  :unprepared => "unprepared"
  :canceled   => "canceled"
}

pub view MarkBox(label: Str, mark: Mark) {
  <Square mark={mark} role="img" aria-label="Problem {label}: {describe(mark)}"/>
}

pub view MarkLegend() {
  <p class="legend muted" aria-hidden="true">
    for mark in Mark.all if mark != :blank {
      <span><Square mark={mark}/>{describe(mark)}</span>
    }
  </p>
}

view Square(mark: Mark, ...span) {
  <span class="mark mark-{mark.name}" ...>
    match mark {
      :blank => {}
      :ticked => <Icon name={icons.check}/>
      :called => <Icon name={icons.presentation}/>
      :held_up => <Icon name={icons.star}/>
      :unprepared => <Icon name={icons.x}/>
      :canceled => <Icon name={icons.minus}/>
    }
  </span>
}
