import tasks
import test_tabs { css, open_tab }
import server/scenarios { anonymous, wait }
import ./account { join_by_form, joined, signed_in }
import ./classroom { Classroom, analysis }
import ./enrolling
import ./main { play }
import ./people { approved, id_of, invited, set_approved_by_admin }

test "a newcomer starts a course once approved, and a sign-out clears every tab"
    with scenarios, test_tabs {
  play(() => {
    tab = open_tab("/")
    join_by_form(tab, "tess")
    expect tab.is_visible(ask_the_staff) and not tab.is_visible("Start a course")
    set_approved_by_admin("tess", true)
    wait(2s)
    tab.click("Start a course")
    tab.type("Title", "Analysis I")
    tab.click("Start the course")
    tab.visit("/")
    expect tab.texts(css(".course-card h2")) == ["Analysis I"]

    open_tab("/").click("Sign out")
    expect tab.is_visible("Sign in") and not tab.is_visible("Analysis I")
    expect anonymous().send(Server.courses.mine()) fails e and e.kind is :signed_out
  })
}

test "someone who has only signed up can't start a course" with scenarios {
  play(() => {
    expect joined("mal").send(Server.courses.start(analysis)) fails e and e.kind is :forbidden
  })
}

test "approval lets someone start courses, and withdrawing it only stops new ones"
    with scenarios, test_tabs {
  play(() => {
    other = Classroom()
    mal = other.enroll("mal")
    tab = mal.open_tab("/new-course")
    expect tab.is_visible(ask_the_staff) and not tab.is_visible("Title")
    expect mal.send(Server.courses.start(analysis)) fails e and e.message == ask_the_staff

    set_approved_by_admin("mal", true)
    room = Classroom { tutor: copy mal, id: mal.send(Server.courses.start(analysis)) }
    expect mal.send(Server.enrolling.code(other.id)) fails e and e.kind is :forbidden

    set_approved_by_admin("mal", false)
    room.lock(room.add_sheet("Limits", 1))
    expect mal.send(Server.courses.start(analysis)) fails e and e.message == ask_the_staff
  })
}

test "staff start courses without approval, until they lose their role" with scenarios {
  play(() => {
    ((tess, id), admin) = (invited("tess", each(:staff, :admin)), signed_in("admin"))
    room = Classroom { tutor: copy tess, id: tess.send(Server.courses.start(analysis)) }
    _ = tess.send(Server.courses.start(analysis))
    expect admin.send(Server.courses.one(room.id)) fails e and e.kind is :not_found

    admin.send(Server.people.set_role(id, :member))
    expect tess.send(Server.courses.start(analysis)) fails e and e.message == ask_the_staff
    room.lock(room.add_sheet("Limits", 1))
  })
}

test "a course that races the loss of approval or a role is started or refused, and restores neither"
    with scenarios {
  play(() => {
    is_staff = each(false, true)
    (tess, admin) =
      (if is_staff { invited("tess", :staff).0 } else { approved("tess") }, signed_in("admin"))
    id = id_of(admin, "tess")
    stopping = if is_staff {
      Server.people.set_role(id, :member)
    } else {
      Server.people.set_approved(id, false)
    }

    simulate(only: [], () => {
      statuses = tasks.map_index(2, i => {
        if i == 0 {
          tess.post_call(Server.courses.start(analysis)).status()
        } else {
          admin.post_call(stopping).status()
        }
      })

      expect statuses[0] is 200 | 403 and statuses[1] == 200
      expect tess.send(Server.courses.mine()).size == if statuses[0] == 200 { 1 } else { 0 }
      expect not tess.send(Server.courses.may_start())
    })
  })
}

test "a pass mark that isn't a percentage is explained, and the typing stays"
    with scenarios, test_tabs {
  play(() => {
    tab = approved("tess").open_tab("/new-course")
    tab.type("Title", "Analysis I")
    tab.type("Pass mark, in percent", each("0", "101"))
    tab.click("Start the course")
    expect tab.is_visible("Enter a percentage from 1 to 100.")
    expect tab.value("Title") == "Analysis I"
  })
}

test "only the tutor changes a course's settings" with scenarios, test_tabs {
  play(() => {
    room = Classroom()
    (ann, stranger) = (room.enroll("ann"), joined("mal"))
    easier = Edit.of(analysis, CourseDetails { ..analysis, pass_percent: 1 })
    expect ann.send(Server.courses.update(room.id, easier)) fails e and e.kind is :forbidden
    expect stranger.send(Server.courses.update(room.id, easier)) fails e and e.kind is :not_found

    desk = room.tutor.open_tab("/courses/{room.id}")
    desk.click("Settings")
    desk.type("Pass mark, in percent", "70")
    desk.click("Save")
    expect ann.send(Server.courses.one(room.id)).details.pass_percent == 70
  })
}

test "a course's card leads to its earliest sheet that's still open" with scenarios, test_tabs {
  play(() => {
    room = Classroom()
    room.lock(room.add_sheet("Limits", 1, day: 2))
    _ = room.add_sheet("Integrals", 1, day: 16)
    series = room.add_sheet("Series", 1, day: 9)
    tab = room.enroll("ann").open_tab("/")
    tab.click("Series is open for Mar 9")
    expect tab.address() == "/sheets/{series}"
  })
}
