import ../../share/sheet_details { Problem }

pub view ProblemText(problem: Problem) {
  <span class="problem">
    <strong>"Problem {problem.label}"</strong>
    if not problem.statement.is_blank() { <span class="statement">{problem.statement}</span> }
  </span>
}
