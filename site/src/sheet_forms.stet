// Setting a new sheet, and editing one.
import drafts
import editing { Draft }
import icons { Icon }
import locale
import router
import time
import ../../share/sheet_details { Label, Problem, SheetDetails, max_problems }
import ../../src/courses
import ../../src/sheets { ListedSheet }
import ./layout { BackLink, Field, Shell }
import ./math_text { MathText }

view NewSheetScreen(course_id: Text) at "/courses/{course_id}/new-sheet" in Shell {
  live course = await Server.courses.settings(course_id)
  live earlier = await Server.sheets.list(course_id)
  var today = locale.local_date(Clock.now()) else time.date(Clock.now())
  var draft =
    Draft<SheetDetails>.blank().preset((edit new) => new.set(next_sheet(@earlier, @today)))

  <title>"New sheet"</title>
  <BackLink href="/courses/{course_id}">{@course.title}</BackLink>
  <h1>"New sheet"</h1>
  <form
    class="card"
    edits={edit @draft}
    key={course_id}
    on.submit={
      id = await Server.sheets.add(course_id, form)
      router.replace("/sheets/{id}")
    }
  >
    <SheetFields draft={edit @draft}/>
    <drafts.Autosave name="sheet"/>
    <footer><button class="primary">"Open it for ticking"</button></footer>
  </form>
}

// A course usually has a sheet a week, each as long as the last.
fn next_sheet(earlier: [ListedSheet], today: time.Date) -> SheetDetails {
  previous_date = earlier.last()?.class_date else today
  problem_count = earlier.last()?.problem_count else 5
  SheetDetails {
    title: "Sheet {earlier.size + 1}",
    class_date: max(today, previous_date.plus_days(7) else previous_date),
    problems: List.filled_by(problem_count, i => Problem { id: i + 1, label: "{i + 1}" }),
  }
}

view EditSheetScreen(sheet_id: Text) at "/sheets/{sheet_id}/edit" in Shell {
  live details = await Server.sheets.to_edit(sheet_id)
  var draft = Draft.of(@details)

  <title>"Edit {@details.title}"</title>
  <hgroup>
    <h1>"Edit {@details.title}"</h1>
    <p>
      "A reworded problem keeps its ticks, which are marked as changed. "
      "To set a different one, remove it and add another."
    </p>
  </hgroup>
  <form
    class="card"
    edits={edit @draft}
    key={sheet_id}
    on.submit={
      await Server.sheets.update(sheet_id, form)
      router.replace("/sheets/{sheet_id}")
    }
  >
    <SheetFields draft={edit @draft}/>
    <drafts.Autosave name="sheet"/>
    <footer>
      <button class="primary">"Save"</button>
      <button
        type="button"
        on.click={
          form.reset()
          router.push("/sheets/{sheet_id}")
        }
      >
        "Cancel"
      </button>
    </footer>
  </form>
}

view SheetFields(edit draft: Draft<SheetDetails>) {
  // A random id keeps a new problem from getting the ticks of one that was removed.
  fn add_problem() {
    label = next_label(@draft.problems.map(row => row.label.text()))
    problem = Problem { id: Random.below(1 << 50), label }
    @draft.problems.push(Draft.of(problem))
  }

  <div class="columns">
    <Field label="Title" value={edit @draft.title} required/>
    <Field label="Date of the class" type="date" value={edit @draft.class_date} required/>
  </div>
  <Field
    label="Link to the full sheet, if it's elsewhere"
    placeholder="https://"
    value={edit @draft.link}
  />
  <hgroup>
    <h2>"Problems"</h2>
    <p>
      "Each gets one tick, so list 3a and 3b separately if they count separately. "
      "The text is optional, and can have TeX between dollar signs."
    </p>
  </hgroup>
  for i, problem in @draft.problems {
    <div class="problem-fields">
      <div>
        <input aria-label="Number in row {i + 1}" value={edit @draft.problems[i].label} required/>
      </div>
      <div>
        <textarea
          aria-label="Text in row {i + 1}"
          rows="1"
          value={edit @draft.problems[i].statement}
        ></textarea>
        if problem.statement.text().has('$') { <MathText text={problem.statement.text()}/> }
      </div>
      <button
        type="button"
        class="ghost icon"
        aria-label="Remove row {i + 1}"
        disabled={@draft.problems.size == 1}
        on.click={_ = @draft.problems.remove(i)}
      >
        <Icon name={icons.x}/>
      </button>
    </div>
  }
  <div>
    <button type="button" disabled={@draft.problems.size >= max_problems} on.click={add_problem()}>
      <Icon name={icons.plus}/>"Add a problem"
    </button>
  </div>
}

// After 1, 2a and 2b comes 3.
fn next_label(labels: [Text]) -> Label {
  numbers = labels.filter_map(label => label.first_bytes(label.bytes.skip(0, digits)).to_int())
  next = (numbers.max() else 0).checked_add(1) else 1
  Label.of("{next}") else "?"
}

const digits = ascii_set("0123456789")

expect next_label(["1", "2a", "2b"]) == "3" and next_label(["2", "3"]) == "4"
