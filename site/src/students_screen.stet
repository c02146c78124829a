// The tutor's view of where every student stands.
import browser
import fields
import icons { Icon }
import extra/data_table
import ../../src/enrolling
import ../../src/gradebook
import ../../src/roster { RosterRow }
import ../../src/standing { Outlook }
import ./badges { OutlookBadge }
import ./course_layout { CourseLayout }
import ./join_screen { CodeBoard }

view StudentsScreen(course_id: Text) at "/courses/{course_id}/students" in CourseLayout {
  live code = await Server.enrolling.code(course_id)
  live everyone = await Server.roster.list(course_id)
  live removed = @everyone.map(row => row.member).filter(member => member.is_removed)

  <RosterTable course_id={course_id} rows={@everyone.filter(row => not row.member.is_removed)}/>
  if not @removed.is_empty() {
    <p class="row removed">
      <span class="muted">"Removed from the course:"</span>
      for member in @removed {
        <a href="/courses/{course_id}/students/{member.id}">{member.name}</a>
      }
    </p>
  }
  <CodeBoard course_id={course_id} code={@code}/>
}

// The table sorts and searches by these fields.
data Line {
  id: Text,
  name: Text,
  email: Text,
  percent: Int?,
  credited: Int,
  still_needed: Int?,
  turn_count: Int,
  absent_count: Int,
  excused_count: Int,
  outlook: Outlook,
}

Line is fields.Fields

fn Line.new(row: RosterRow) -> Line {
  Line {
    id: row.member.id,
    name: row.member.name,
    email: row.member.email,
    percent: row.standing.percent,
    credited: row.standing.credited,
    still_needed: row.standing.still_needed,
    turn_count: row.turn_count,
    absent_count: row.absent_count,
    excused_count: row.excused_count,
    outlook: row.standing.outlook,
  }
}

view RosterTable(course_id: Text, rows: List<RosterRow>) {
  live columns = [
    data_table.column("name", "Student", width: 206, also_shows: ["email"]),
    data_table.column("percent", "Share", width: 84, numeric: true),
    data_table.column("credited", "Credited", width: 100, numeric: true),
    data_table.column("still_needed", "Still needs", width: 112, numeric: true),
    data_table.column("turn_count", "Turns", width: 82, numeric: true),
    data_table.column("absent_count", "Absent", width: 90, numeric: true),
    data_table.column("excused_count", "Excused", width: 100, numeric: true),
    data_table.column("outlook", "Outlook", width: 186, searchable: false),
  ]
  live table = data_table.table(
    rows.map(row => Line(row)),
    line => line.id,
    @columns,
    default_sort: "name",
    is_paged: false,
  )

  fn download() {
    results = await Server.gradebook.as_csv(course_id)
    Files.download(File([results], "results.csv"))
  }

  <div class="row">
    <data_table.Search table={@table} label="Search students"/>
    <button class="end" on.click={await download()}>
      <Icon name={icons.download}/>"Download results"
    </button>
  </div>
  <data_table.Table table={@table} label="Students" empty="Nobody has joined yet.">
    view cell(line, field) {
      match field {
        "name" => {
          <a class="row-link" href="/courses/{course_id}/students/{line.id}">{line.name}</a>
          <small class="muted email">{line.email}</small>
        }
        "percent" => if line.percent is some(percent) { "{percent}%" } else { "–" }
        "still_needed" => if line.still_needed is some(more) { "{more}" } else { "–" }
        "outlook" => <OutlookBadge outlook={line.outlook}/>
        else => "{@table.cell_text(line, field)}"
      }
    }
  </data_table.Table>
}
