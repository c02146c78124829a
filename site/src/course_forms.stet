// Starting a course, and changing its settings.
import editing { Draft }
import router
import widgets/toasts
import ../../share/course_details { CourseDetails }
import ../../share/joining { ask_the_staff }
import ../../src/courses
import ./course_layout { CourseLayout }
import ./layout { BackLink, Field, Shell }

view NewCourseScreen() at "/new-course" in Shell {
  live may_start = await Server.courses.may_start()

  <title>"Start a course"</title>
  <BackLink href="/">"Your courses"</BackLink>
  <hgroup>
    <h1>"Start a course"</h1>
    <p>
      if @may_start {
        "You'll be its tutor. You can change all of this later."
      } else {
        {ask_the_staff}
      }
    </p>
  </hgroup>
  if @may_start { <NewCourseForm/> }
}

view NewCourseForm() {
  var draft = Draft<CourseDetails>.blank()

  <form
    class="card short-form"
    edits={edit @draft}
    key={1}
    on.submit={
      id = await Server.courses.start(form)
      router.push("/courses/{id}")
    }
  >
    <CourseFields draft={edit @draft}/>
    <footer><button class="primary">"Start the course"</button></footer>
  </form>
}

view SettingsScreen(course_id: Text) at "/courses/{course_id}/settings" in CourseLayout {
  live details = await Server.courses.settings(course_id)
  var draft = Draft.of(@details)

  <form
    class="card short-form"
    edits={edit @draft}
    key={course_id}
    on.submit={
      await Server.courses.update(course_id, form)
      toasts.show("Saved.", kind: :success)
    }
  >
    <CourseFields draft={edit @draft}/>
    <footer><button class="primary">"Save"</button></footer>
  </form>
}

view CourseFields(edit draft: Draft<CourseDetails>) {
  <Field label="Title" placeholder="Analysis I" value={edit @draft.title} required/>
  <Field label="Term or group" placeholder="Spring term, Tuesday group" value={edit @draft.term}/>
  <div class="columns">
    <Field
      label="Pass mark, in percent"
      hint="The share of the term's problems that a student needs credit for."
      inputmode="numeric"
      value={edit @draft.pass_percent}
      required
    />
    <Field
      label="Problems this term"
      hint="How many you plan to set, over all the sheets."
      inputmode="numeric"
      value={edit @draft.planned_problems}
      required
    />
  </div>
}
