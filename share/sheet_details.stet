// What a tutor writes on a sheet. A form shows the message that follows each `where`.
import time
import ./course_details { Title }

pub const max_problems = 30

pub type Label = Text where not it.is_blank() and it.char_count() <= 6, "Enter up to 6 characters."

pub type Statement = Text where it.char_count() <= 2_000, "Keep this to 2,000 characters."

pub type Link = Text
  where it.size <= 2_000 and (it.starts_with("https://") or it.starts_with("http://")),
    "Enter an address that begins with https://."

// Ticks go by `id`, so they stay with a problem that's reworded or renumbered.
pub data Problem { key id: Int, label: Label, statement: Statement = "" }

pub type Problems = List<Problem>
  where 1 <= it.size <= max_problems and are_distinct(it),
    "A sheet needs 1 to 30 problems, each with a number of its own."

fn are_distinct(problems: [Problem]) -> Bool {
  ids = Set.of(problems.map(problem => problem.id))
  labels = Set.of(problems.map(problem => Text(problem.label.trim())))
  ids.size == problems.size and labels.size == problems.size
}

pub data SheetDetails {
  title: Title,
  class_date: time.Date,
  link: Link? = none,
  problems: Problems,
}

pub fn SheetDetails.has_problem(self, id: Int) -> Bool {
  @problems.any(problem => problem.id == id)
}
