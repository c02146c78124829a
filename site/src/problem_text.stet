import ../../share/sheet_details { Problem }
import ./math_text { MathText }

pub view ProblemText(problem: Problem) {
  <span class="problem">
    <ProblemHeading problem={problem}/>
    if not problem.statement.is_blank() { <MathText text={problem.statement}/> }
  </span>
}

pub view ProblemHeading(problem: Problem) { <strong>"Problem {problem.label}"</strong> }
