import locale
import ../../src/sheets { ListedSheet }
import ./badges { StageBadge }

// A sheet in a list. Its children go at the end of the row.
pub view SheetRow(sheet: ListedSheet, children: view()) {
  <li>
    <div class="name">
      <div class="row">
        <a href="/sheets/{sheet.id}">{sheet.title}</a>
        if sheet.stage != :finished { <StageBadge stage={sheet.stage}/> }
      </div>
      <small>
        "{locale.date(sheet.class_date)} · {sheet.problem_count.with_noun("problem", "problems")}"
      </small>
    </div>
    children()
  </li>
}
