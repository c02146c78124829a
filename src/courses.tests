import test_tabs { css, open_tab }
import server/scenarios { anonymous }
import ./account { join_by_form, joined }
import ./classroom { Classroom, analysis }
import ./main { play }

test "a newcomer starts a course, and a sign-out clears every tab" with scenarios, test_tabs {
  play(() => {
    tab = open_tab("/")
    join_by_form(tab, "tess")
    tab.click("Start a course")
    tab.type("Title", "Analysis I")
    tab.click("Start the course")
    tab.visit("/")
    expect tab.texts(css(".course-card h2")) == ["Analysis I"]

    open_tab("/").click("Sign out")
    expect tab.is_visible("Sign in") and not tab.is_visible("Analysis I")
    expect anonymous().send(Server.courses.mine()) fails e and e.kind is :signed_out
  })
}

test "someone who has only signed up can't start a course" with scenarios {
  play(() => {
    expect joined("mal").send(Server.courses.start(analysis)) fails e and e.kind is :forbidden
  })
}

test "a pass mark that isn't a percentage is explained, and the typing stays"
    with scenarios, test_tabs {
  play(() => {
    tab = joined("tess").open_tab("/new-course")
    tab.type("Title", "Analysis I")
    tab.type("Pass mark, in percent", each("0", "101"))
    tab.click("Start the course")
    expect tab.is_visible("Enter a percentage from 1 to 100.")
    expect tab.value("Title") == "Analysis I"
  })
}

test "only the tutor changes a course's settings" with scenarios, test_tabs {
  play(() => {
    room = Classroom()
    (ann, stranger) = (room.enroll("ann"), joined("mal"))
    easier = Edit.of(analysis, CourseDetails { ..analysis, pass_percent: 1 })
    expect ann.send(Server.courses.update(room.id, easier)) fails e and e.kind is :forbidden
    expect stranger.send(Server.courses.update(room.id, easier)) fails e and e.kind is :not_found

    desk = room.tutor.open_tab("/courses/{room.id}")
    desk.click("Settings")
    desk.type("Pass mark, in percent", "70")
    desk.click("Save")
    expect ann.send(Server.courses.one(room.id)).details.pass_percent == 70
  })
}

test "a course's card leads to its earliest sheet that's still open" with scenarios, test_tabs {
  play(() => {
    room = Classroom()
    room.lock(room.add_sheet("Limits", 1, day: 2))
    _ = room.add_sheet("Integrals", 1, day: 16)
    series = room.add_sheet("Series", 1, day: 9)
    tab = room.enroll("ann").open_tab("/")
    tab.click("Series is open for Mar 9")
    expect tab.address() == "/sheets/{series}"
  })
}
