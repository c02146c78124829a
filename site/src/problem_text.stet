import ../../share/sheet_details { Problem }
import ./math_text { MathText }

pub view ProblemText(problem: Problem) {
  <span class="problem">
    <strong>"Problem {problem.label}"</strong>
    if not problem.statement.is_blank() { <MathText text={problem.statement}/> }
  </span>
}
