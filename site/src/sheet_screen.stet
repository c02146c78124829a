// One sheet, at an address that the tutor can pass on to the students.
import calls
import icons { Icon }
import locale
import router
import widgets/dialog
import ../../src/class
import ../../src/sheets { ShownSheet }
import ./badges { StageBadge }
import ./board_list { BoardList }
import ./layout { BackLink, Shell }
import ./tick_list { TickList }

view SheetScreen(sheet_id: Text) at "/sheets/{sheet_id}" in Shell {
  live page = await Server.sheets.page(sheet_id)
  live sheet = @page.sheet

  <title>"{@sheet.details.title} · {@page.course_title}"</title>
  <BackLink href="/courses/{@sheet.course_id}">{@page.course_title}</BackLink>
  <header>
    <hgroup>
      <h1>{@sheet.details.title}</h1>
      <p>
        "For the class on {locale.date(@sheet.details.class_date, :full)}"
        if @sheet.details.link is some(link) {
          " · "
          <a href={safe_href(link)} target="_blank" rel="noreferrer">"Full sheet"</a>
        }
      </p>
    </hgroup>
    if @page.side is :tutor(_) and @sheet.stage is :open {
      <OpenSheetButtons sheet={@sheet}/>
    } else {
      <StageBadge stage={@sheet.stage}/>
    }
  </header>
  match @page.side {
    :tutor(shown) => <BoardList sheet={@sheet} shown={shown}/>
    :student(problems) => <TickList sheet_id={sheet_id} stage={@sheet.stage} problems={problems}/>
  }
}

view OpenSheetButtons(sheet: ShownSheet) {
  live decision = calls.deciding_on(sheet)

  fn lock() {
    var detail = "Nobody will be able to change a tick, and you can't unlock it."
    if locale.local_date(Clock.now()) is some(today) and today < sheet.details.class_date {
      detail.add(" Its class isn't until {locale.date(sheet.details.class_date)}.")
    }

    if await dialog.confirm("Lock {sheet.details.title}?", detail: detail, accept: "Lock it") {
      await Server.class.lock(@decision.seen)
    }
  }

  fn delete() {
    question = "Delete {sheet.details.title}?"
    if await dialog.confirm(
      question,
      detail: "Its ticks go with it.",
      accept: "Delete it",
      is_destructive: true,
    ) {
      await Server.sheets.delete(@decision.seen)
      router.replace("/courses/{sheet.course_id}")
    }
  }

  <div class="row">
    <button class="ghost" on.click={await delete()}><Icon name={icons.trash_2}/>"Delete"</button>
    <a class="button ghost" href="/sheets/{sheet.id}/edit"><Icon name={icons.pencil}/>"Edit"</a>
    <button class="primary" on.click={await lock()}>
      <Icon name={icons.lock}/>"Lock the sheet"
    </button>
  </div>
}
