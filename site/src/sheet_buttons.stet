// What the tutor can do to a whole sheet, at each of its stages.
import calls
import icons { Icon }
import locale
import router
import widgets/dialog
import ../../src/board { Board }
import ../../src/class
import ../../src/sheets { ShownSheet }

pub view SheetButtons(sheet: ShownSheet, shown: Board) {
  match sheet.stage {
    :open => <OpenSheetButtons sheet={sheet}/>
    :locked => <FinishButton sheet_id={sheet.id} shown={shown}/>
    :finished => <button on.click={await Server.class.resume(sheet.id)}>"Resume class"</button>
  }
}

view OpenSheetButtons(sheet: ShownSheet) {
  live decision = calls.deciding_on(sheet)

  fn lock() {
    var detail = "Nobody will be able to change a tick, and you can't unlock it."
    if locale.local_date(Clock.now()) is some(today) and today < sheet.details.class_date {
      detail.add(" Its class isn't until {locale.date(sheet.details.class_date)}.")
    }

    if await dialog.confirm("Lock {sheet.details.title}?", detail: detail, accept: "Lock it") {
      await Server.class.lock(@decision.seen)
    }
  }

  fn delete() {
    question = "Delete {sheet.details.title}?"
    if await dialog.confirm(
      question,
      detail: "Its ticks go with it.",
      accept: "Delete it",
      is_destructive: true,
    ) {
      await Server.sheets.delete(@decision.seen)
      router.replace("/courses/{sheet.course_id}")
    }
  }

  <div class="row">
    <button class="ghost" on.click={await delete()}><Icon name={icons.trash_2}/>"Delete"</button>
    <a class="button ghost" href="/sheets/{sheet.id}/edit"><Icon name={icons.pencil}/>"Edit"</a>
    <button class="primary" on.click={await lock()}>
      <Icon name={icons.lock}/>"Lock the sheet"
    </button>
  </div>
}

view FinishButton(sheet_id: Text, shown: Board) {
  live waiting = shown.problems.sum(item => item.presenters.count(it => it.turn == :called))

  fn finish() {
    question = "Finish with {@waiting.with_noun("problem", "problems")} not presented?"
    detail = "Those who were waiting keep their credit, and it won't count as a turn."
    if @waiting == 0 or await dialog.confirm(question, detail: detail, accept: "Finish") {
      await Server.class.finish(sheet_id)
    }
  }

  <button class="primary" on.click={await finish()}>"Finish class"</button>
}
