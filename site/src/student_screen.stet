// One student, as their tutor sees them.
import widgets/dialog
import ../../src/roster
import ./course_layout { CourseLayout }
import ./report { TermReport }

view StudentScreen(
  course_id: Text,
  student_id: Text,
) at "/courses/{course_id}/students/{student_id}" in CourseLayout {
  live page = await Server.roster.student(course_id, student_id)
  live member = @page.member

  fn remove() {
    detail =
      "They won't see the course or be called. Their ticks are kept, and you can let them back in."
    if await dialog.confirm(
      "Remove {@member.name}?",
      detail: detail,
      accept: "Remove them",
      is_destructive: true,
    ) {
      await Server.roster.set_removed(course_id, student_id, true)
    }
  }

  <title>{@member.name}</title>
  <header>
    <hgroup>
      <h2 class="row">
        {@member.name}
        if @member.is_removed { <span class="badge danger">"Removed"</span> }
      </h2>
      <p>{@member.email}</p>
    </hgroup>
    if @member.is_removed {
      <button on.click={await Server.roster.set_removed(course_id, student_id, false)}>
        "Let back in"
      </button>
    } else {
      <button class="ghost" on.click={await remove()}>"Remove from the course"</button>
    }
  </header>
  <TermReport shown={@page.report} student_id={student_id}/>
}
