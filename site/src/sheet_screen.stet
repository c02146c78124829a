// One sheet, at an address that the tutor can pass on to the students.
import locale
import widgets/tabs
import ../../src/board { Board }
import ../../src/sheets { ShownSheet }
import ./attendance_list { AttendanceList }
import ./attendance_notice { AttendanceNotice }
import ./badges { StageBadge }
import ./board_list { BoardList }
import ./layout { BackLink, Shell }
import ./sheet_buttons { SheetButtons }
import ./tick_grid { TickGrid }
import ./tick_list { TickList }

view SheetScreen(sheet_id: Text) at "/sheets/{sheet_id}" in Shell {
  live page = await Server.sheets.page(sheet_id)
  live sheet = @page.sheet

  <title>"{@sheet.details.title} · {@page.course_title}"</title>
  <BackLink href="/courses/{@sheet.course_id}">{@page.course_title}</BackLink>
  <header>
    <hgroup>
      <h1 class="row">{@sheet.details.title}<StageBadge stage={@sheet.stage}/></h1>
      <p>
        "For the class on {locale.date(@sheet.details.class_date, :full)}"
        if @sheet.details.link is some(link) {
          " · "
          <a href={safe_href(link)} target="_blank" rel="noreferrer">"Full sheet"</a>
        }
      </p>
    </hgroup>
    if @page.side is :tutor(shown) { <SheetButtons sheet={@sheet} shown={shown}/> }
  </header>
  match @page.side {
    :tutor(shown) => <TutorTabs sheet={@sheet} shown={shown}/>
    :student(problems, attendance) => {
      <AttendanceNotice kind={attendance} stage={@sheet.stage}/>
      <TickList sheet_id={sheet_id} stage={@sheet.stage} problems={problems}/>
    }
  }
}

table Tab    | label: Str {
  problems   | "Problems"
  ticks      | "Who ticked what"
  attendance | "Attendance"
}

// It opens on the problems, which can be projected in class without showing everyone's ticks
// or attendance.
view TutorTabs(sheet: ShownSheet, shown: Board) {
  var selected = Tab.problems

  <tabs.Tabs
    id="sheet"
    aria-label="Views of the sheet"
    items={Tab.all}
    selected={@selected}
    on.select={@selected = value}
  >
    view label(item) { {item.label} }
  </tabs.Tabs>
  <tabs.Panel id="sheet" class="stack">
    match @selected {
      :problems => <BoardList sheet={sheet} shown={shown}/>
      :ticks => <TickGrid shown={shown}/>
      :attendance => <AttendanceList sheet_id={sheet.id} shown={shown}/>
    }
  </tabs.Panel>
}
