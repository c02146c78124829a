// A sheet as a student sees it.
import browser
import locale
import ../../share/progress { Stage }
import ../../src/ticks { OwnProblem }
import ./badges { TurnBadge }
import ./math_text { MathText }
import ./problem_text { ProblemHeading }

pub view TickList(sheet_id: Text, stage: Stage, problems: List<OwnProblem>) {
  live is_canceled = problems.any(own => own.turn is some(:unprepared))

  if @is_canceled {
    <div class="alert danger">
      <p>
        <strong>"Your ticks on this sheet are canceled."</strong>
        " You were found unprepared at the board. Your other sheets aren't affected."
      </p>
    </div>
  } else {
    <TickCount stage={stage} problems={problems}/>
  }
  <div class="stack ticks" class.canceled={@is_canceled}>
    for own in problems key own.problem.id {
      <TickRow sheet_id={sheet_id} stage={stage} own={own}/>
    }
  </div>
}

view TickCount(stage: Stage, problems: List<OwnProblem>) {
  live ticked = problems.count(own => own.is_ticked)
  live is_saving = not Server.ticks.set.pending.is_empty()
  live called_for =
    problems.filter(own => own.turn is some(:called)).map(own => "problem {own.problem.label}")

  <div class="alert" class.warning={not @called_for.is_empty()}>
    <p>
      <strong class="tick-count" role="status">
        if @is_saving { "Saving…" } else { "You've ticked {@ticked} of {problems.size}." }
      </strong>
      if stage is :open {
        "Tick only what you could solve at the board. If you're called and found unprepared, "
        "you lose every tick on this sheet."
      } else if not @called_for.is_empty() {
        "The sheet is locked, and you're up for {locale.list(@called_for)}."
      } else {
        "The sheet is locked, so that can't change."
      }
    </p>
  </div>
}

view TickRow(sheet_id: Text, stage: Stage, own: OwnProblem) {
  live id = own.problem.id
  live saving = Server.ticks.set.pending.last_where(
    call => call.args.sheet_id == sheet_id and call.args.problem_id == @id
  )

  // The box shows what's being saved. If the server refuses, it goes back.
  live is_ticked = @saving?.args.is_ticked else own.is_ticked
  live is_changed = if @saving is some(call) {
    @is_ticked and call.args.revision != own.revision
  } else {
    own.is_changed
  }

  <div>
    <div class="card tick" class.ticked={@is_ticked}>
      // The text stays outside the label, so that reading or copying it can't change the tick.
      <label>
        <input
          type="checkbox"
          aria-label="Problem {own.problem.label}"
          checked={@is_ticked}
          disabled={stage != :open}
          on.change={Server.ticks.set(sheet_id, @id, checked, own.revision)}
        />
        <ProblemHeading problem={own.problem}/>
      </label>
      if not own.problem.statement.is_blank() {
        // A phone gives a tap to the nearest thing that listens, which would be the label.
        <div class="statement" on.mount={element.on_click(_ => {})}>
          <MathText text={own.problem.statement}/>
        </div>
      }
      if own.figure is some(figure) {
        <small class="class-ticks muted">"{figure.ticked} of {figure.class_size} ticked"</small>
      }
      if own.turn is some(turn) { <span class="turn"><TurnBadge turn={turn}/></span> }
    </div>
    if @is_changed {
      <div class="row changed">
        <span class="badge warning">"Changed since you ticked it"</span>
        if stage is :open {
          <button
            class="small"
            aria-label="Confirm problem {own.problem.label}"
            on.click={Server.ticks.set(sheet_id, @id, true, own.revision)}
          >
            "Confirm"
          </button>
        }
      </div>
    }
  </div>
}
