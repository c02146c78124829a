// A sheet as a student sees it.
import ../../share/progress { Stage }
import ../../src/ticks { OwnProblem }
import ./problem_text { ProblemText }

pub view TickList(sheet_id: Text, stage: Stage, problems: List<OwnProblem>) {
  live ticked = problems.count(own => own.is_ticked)

  <div class="alert">
    <p>
      <strong class="tick-count" role="status">
        if Server.ticks.set.pending.is_empty() {
          "You've ticked {@ticked} of {problems.size}."
        } else {
          "Saving…"
        }
      </strong>
      if stage is :open {
        " Tick only what you could solve at the board. If you're called and found unprepared, "
        "you lose every tick on this sheet."
      } else {
        " The sheet is locked, so that can't change."
      }
    </p>
  </div>
  <div class="stack ticks">
    for own in problems key own.problem.id {
      <TickRow sheet_id={sheet_id} stage={stage} own={own}/>
    }
  </div>
}

view TickRow(sheet_id: Text, stage: Stage, own: OwnProblem) {
  live id = own.problem.id
  live saving = Server.ticks.set.pending.last_where(
    call => call.args.sheet_id == sheet_id and call.args.problem_id == @id
  )

  // The box shows what's being saved. If the server refuses, it goes back.
  live is_ticked = @saving?.args.is_ticked else own.is_ticked

  <label class="card tick" class.ticked={@is_ticked}>
    <input
      type="checkbox"
      aria-label="Problem {own.problem.label}"
      checked={@is_ticked}
      disabled={stage != :open}
      on.change={Server.ticks.set(sheet_id, @id, checked)}
    />
    <ProblemText problem={own.problem}/>
  </label>
}
