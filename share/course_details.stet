// What a tutor says about a course. A form shows the message that follows each `where`.

pub type Title = Text
  where not it.is_blank() and it.char_count() <= 80, "Enter a title of up to 80 characters."

pub type Term = Text where it.char_count() <= 60, "Keep this to 60 characters."
pub type PassPercent = Int where 1 <= it <= 100, "Enter a percentage from 1 to 100."
pub type PlannedProblems = Int where 1 <= it <= 1_000, "Enter a number from 1 to 1,000."

pub data CourseDetails {
  title: Title,
  term: Term = "",
  pass_percent: PassPercent = 60,
  planned_problems: PlannedProblems = 60,
}
