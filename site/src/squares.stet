// The small squares that show what became of a student's tick.
import icons { Icon }
import ../../share/progress { Square }

table describe(square: Square) -> Str {
  :blank      => "not ticked"
  :ticked     => "ticked"
  :called     => "called to the board"
  :held_up    => "held up"
  :unprepared => "unprepared"
  :canceled   => "canceled"
}

pub view ProblemSquare(label: Str, square: Square) {
  <Box square={square} role="img" aria-label="Problem {label}: {describe(square)}"/>
}

pub view SquareLegend() {
  <p class="legend muted" aria-hidden="true">
    for square in Square.all if square != :blank {
      <span><Box square={square}/>{describe(square)}</span>
    }
  </p>
}

view Box(square: Square, ...span) {
  <span class="square square-{square.name}" ...>
    match square {
      :blank => {}
      :ticked => <Icon name={icons.check}/>
      :called => <Icon name={icons.presentation}/>
      :held_up => <Icon name={icons.star}/>
      :unprepared => <Icon name={icons.x}/>
      :canceled => <Icon name={icons.minus}/>
    }
  </span>
}
