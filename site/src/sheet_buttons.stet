// What the tutor can do to a whole sheet, at each of its stages.
import calls
import icons { Icon }
import locale
import router
import widgets/dialog
import ../../src/board { Board }
import ../../src/class
import ../../src/sheets { ListedSheet, ShownSheet }

pub view SheetButtons(sheet: ShownSheet, shown: Board) {
  match sheet.stage {
    :open => <OpenSheetButtons sheet={sheet}/>
    :locked => <FinishButton sheet_id={sheet.id} shown={shown}/>
    :finished => <button on.click={await Server.class.resume(sheet.id)}>"Resume class"</button>
  }
}

data LockQuestion { title: Text, detail: Text, unfinished: List<ListedSheet> }

view OpenSheetButtons(sheet: ShownSheet) {
  live decision = calls.deciding_on(sheet)

  // This doesn't follow changes, so that no class is finished that the tutor hasn't read about.
  var asking: LockQuestion? = none

  fn ask_to_lock() {
    unfinished = await Server.class.unfinished(sheet.id)
    title = "Lock {sheet.details.title}?"
    var detail = "Nobody will be able to change a tick, and you can't unlock it."
    if locale.local_date(Clock.now()) is some(today) and today < sheet.details.class_date {
      detail.add(" Its class isn't until {locale.date(sheet.details.class_date)}.")
    }

    if not unfinished.is_empty() {
      @asking = LockQuestion { title, detail, unfinished }
    } else if await dialog.confirm(title, detail: detail, accept: "Lock it") {
      await lock([])
    }
  }

  fn lock(finishing: List<Text>) {
    @asking = none
    await Server.class.lock(@decision.seen, finishing)
  }

  fn delete() {
    question = "Delete {sheet.details.title}?"
    if await dialog.confirm(
      question,
      detail: "Its ticks and attendance go with it.",
      accept: "Delete it",
      is_destructive: true,
    ) {
      await Server.sheets.delete(@decision.seen)
      router.replace("/courses/{sheet.course_id}")
    }
  }

  <div class="row">
    <button class="ghost" on.click={await delete()}><Icon name={icons.trash_2}/>"Delete"</button>
    <a class="button ghost" href="/sheets/{sheet.id}/edit"><Icon name={icons.pencil}/>"Edit"</a>
    <button class="primary" on.click={await ask_to_lock()}>
      <Icon name={icons.lock}/>"Lock the sheet"
    </button>
  </div>
  if @asking is some(question) {
    <dialog.AlertDialog class="confirm" aria-label={question.title} on.close={@asking = none}>
      <h2>{question.title}</h2>
      <p>{question.detail}</p>
      <p>"Someone is still waiting to present on:"</p>
      <ul>
        for other in question.unfinished {
          <li>"{other.title}, {locale.date(other.class_date)}"</li>
        }
      </ul>
      <p>
        "If you finish first, they keep their credit, and it won't count as a turn. "
        "Otherwise it counts, in this draw too."
      </p>
      <div class="confirm-buttons">
        <button autofocus on.click={@asking = none}>"Cancel"</button>
        <button on.click={await lock([])}>"Lock and leave running"</button>
        <button class="primary" on.click={await lock(question.unfinished.map(it => it.id))}>
          "Finish and lock"
        </button>
      </div>
    </dialog.AlertDialog>
  }
}

view FinishButton(sheet_id: Text, shown: Board) {
  live waiting = shown.problems.sum(item => item.presenters.count(it => it.turn == :called))

  fn finish() {
    question = "Finish with {@waiting.with_noun("problem", "problems")} not presented?"
    detail = "Those who were waiting keep their credit, and it won't count as a turn."
    if @waiting == 0 or await dialog.confirm(question, detail: detail, accept: "Finish") {
      await Server.class.finish(sheet_id)
    }
  }

  <button class="primary" on.click={await finish()}>"Finish class"</button>
}
