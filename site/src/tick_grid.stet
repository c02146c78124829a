// Who ticked what, with a row for each student and a column for each problem.
import fields
import extra/data_table { Column }
import ../../src/board { Board, BoardProblem, Student }
import ./squares { ProblemSquare, SquareLegend }
import ./student_name { StudentName }

// The table sorts by these fields.
data Line { student: Student, ticked: Int }

Line is fields.Fields

const problem_width = 52

pub view TickGrid(shown: Board) {
  live lines = shown.students.map(it => Line { student: it.student.value, ticked: it.ticked })
  live squares = Map.of(shown.students, it => (it.student.value.id, it.squares))
  live table = data_table.table(
    @lines,
    line => line.student.id,
    columns(shown.problems),
    default_sort: "student.name",
    is_paged: false,
  )

  <data_table.Table
    table={@table}
    label="Ticks"
    empty="Nobody has joined yet."
    cards={false}
    class="pin-first"
    style.max-width="{360 + problem_width * shown.problems.size}px"
  >
    view cell(line, field) {
      if field.to_int() is some(position) {
        if @squares.get(line.student.id)?.get(position) is some((label, square)) {
          <ProblemSquare label={label} square={square}/>
        }
      } else if field == "student.name" {
        <StudentName student={line.student}/>
      } else {
        "{@table.cell_text(line, field)}"
      }
    }
  </data_table.Table>
  <SquareLegend/>
}

// A problem's column is named by the problem's position.
fn columns(problems: [BoardProblem]) -> List<Column> {
  var all: List<Column> = [data_table.column("student.name", "Student")]
  for position, item in problems {
    all.push(
      data_table.column(
        "{position}",
        item.problem.label,
        sortable: false,
        width: problem_width,
        has_data: false,
      )
    )
  }

  all.push(data_table.column("ticked", "Ticked", width: 84, numeric: true))
  all
}
