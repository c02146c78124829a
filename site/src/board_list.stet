// A sheet's problems as the tutor sees them, each with its presenter.
import avatar { Avatar }
import icons { Icon }
import widgets/dialog
import widgets/menus
import ../../src/attendance { ShownAttendance }
import ../../src/board { Board, BoardProblem, Presenter }
import ../../src/class { Slot }
import ../../src/sheets { ShownSheet }
import ./badges { TurnBadge }
import ./problem_text { ProblemText }
import ./student_name { full_name }

pub view BoardList(sheet: ShownSheet, shown: Board) {
  <ul class="board">
    for item in shown.problems key item.problem.id {
      <li class="card">
        <div class="question">
          <ProblemText problem={item.problem}/>
          <div class="tally">
            <small class="muted">"{item.tick_count} of {shown.students.size} ticked"</small>
            <progress
              aria-hidden="true"
              value={item.tick_count}
              max={max(1, shown.students.size)}
            ></progress>
          </div>
        </div>
        if sheet.stage != :open { <Presenters sheet={sheet} item={item}/> }
      </li>
    }
  </ul>
}

view Presenters(sheet: ShownSheet, item: BoardProblem) {
  for presenter in item.presenters key presenter.student.id {
    <PresenterRow sheet={sheet} item={item} presenter={presenter}/>
  }
  if item.presenters.all(presenter => presenter.turn == :unprepared) {
    <p class="presenter muted">
      if sheet.stage is :finished {
        "Not presented."
      } else {
        "There's nobody to call, so this one is yours to show."
      }
    </p>
  }
}

view PresenterRow(sheet: ShownSheet, item: BoardProblem, presenter: Presenter) {
  live student = presenter.student
  live slot = Slot { sheet_id: sheet.id, problem_id: item.problem.id, student_id: @student.id }
  live about = "{full_name(@student)}, problem {item.problem.label}"

  fn record_unprepared() {
    if await dialog.confirm(
      "Was {full_name(@student)} unprepared?",
      detail: "That cancels all their ticks on {sheet.details.title}, and on no other sheet.",
      accept: "Yes, unprepared",
      decline: "Go back",
      is_destructive: true,
    ) {
      await Server.class.record(@slot, false)
    }
  }

  // Whoever is shown waiting is shown as present.
  fn set_absent() {
    shown = ShownAttendance { sheet_id: sheet.id, student_id: @student.id, attendance: :present }
    await Server.attendance.set(shown, :absent)
  }

  <div class="presenter row" class.waiting={presenter.turn == :called}>
    <Avatar name={@student.name}/>
    <div class="who">
      <strong>{full_name(@student)}</strong>
      <small class="muted">
        if @student.turn_count == 1 {
          "First turn at the board"
        } else {
          "{(@student.turn_count - 1).with_noun("other turn", "other turns")} this term"
        }
      </small>
      if item.changed_for.has(@student.id) { <ChangedBadge/> }
    </div>
    <div class="row end">
      if presenter.turn is :called {
        <button aria-label="Held up: {@about}" on.click={await Server.class.record(@slot, true)}>
          <Icon name={icons.check} class="success"/>"Held up"
        </button>
        <button aria-label="Unprepared: {@about}" on.click={await record_unprepared()}>
          <Icon name={icons.x} class="danger"/>"Unprepared"
        </button>
        <button class="ghost" aria-label="Not here: {@about}" on.click={await set_absent()}>
          <Icon name={icons.user_x}/>"Not here"
        </button>
        <CandidateMenu slot={@slot} item={item}/>
      } else {
        <TurnBadge turn={presenter.turn}/>
        if sheet.stage is :locked {
          <button
            class="ghost small"
            aria-label="Undo: {@about}"
            on.click={await Server.class.undo(@slot, presenter.turn == :held_up)}
          >
            "Undo"
          </button>
        }
      }
    </div>
  </div>
}

view CandidateMenu(slot: Slot, item: BoardProblem) {
  <menus.Menu
    class="ghost"
    aria-label="Someone else for problem {item.problem.label}"
    disabled={item.candidates.is_empty()}
  >
    view label() {
      <Icon name={icons.users}/>"Someone else"
    }
    for student in item.candidates {
      <menus.MenuItem on.click={Server.class.call(Slot { ..slot, student_id: student.id })}>
        <span class="candidate">
          "{full_name(student)} ({student.turn_count.with_noun("turn", "turns")})"
          if item.changed_for.has(student.id) { " " <ChangedBadge/> }
        </span>
      </menus.MenuItem>
    }
  </menus.Menu>
}

view ChangedBadge() {
  <span class="badge warning changed">"Changed since they ticked it"</span>
}
