import test_tabs { css, open_tab }
import server/scenarios
import ./account { join_by_form, joined }
import ./classroom { Classroom }
import ./main { play }
import ./courses

test "a visitor follows the tutor's link, makes an account and joins" with scenarios, test_tabs {
  play(() => {
    room = Classroom()
    desk = room.tutor.open_tab("/courses/{room.id}/students")
    expect desk.texts(css(".join-code")) == [room.code()]
    desk.click("Copy link")
    expect desk.copied() is some(link) and link.ends_with("/join/{room.code()}")

    tab = open_tab("/join/{room.code()}", browser: "phone")
    join_by_form(tab, "ann")
    tab.click("Join this course")
    expect tab.address() == "/courses/{room.id}" and tab.texts(css("h1")) == ["Analysis I"]
    expect not tab.is_visible("Settings")
  })
}

test "a wrong code is explained, and the right one works in lower case" with scenarios, test_tabs {
  play(() => {
    (room, tab) = (Classroom(), joined("ann").open_tab("/"))
    tab.type("Course code", "AAAAAAAA")
    tab.click("Join")
    expect tab.is_visible("No course has that code. Check it with your tutor.")
    tab.type("Course code", room.code().lower_ascii())
    tab.click("Join")
    tab.click("Join this course")
    tab.visit("/")
    expect tab.texts(css(".course-card h2")) == ["Analysis I"]
  })
}

test "a replaced code stops working, and those who used it stay" with scenarios {
  play(() => {
    room = Classroom()
    (ann, old_code) = (room.enroll("ann"), room.code())
    room.tutor.send(Server.enrolling.replace_code(room.id))
    expect joined("bo").send(Server.enrolling.join(old_code)) fails e and e.kind is :not_found
    expect ann.send(Server.courses.mine()).size == 1
    _ = ann.send(Server.enrolling.join(room.code()))
    expect ann.send(Server.courses.mine()).size == 1
  })
}

test "only the tutor sees or replaces the code, and they can't join with it" with scenarios {
  play(() => {
    room = Classroom()
    ann = room.enroll("ann")
    expect ann.send(Server.enrolling.code(room.id)) fails e and e.kind is :forbidden
    expect ann.send(Server.enrolling.replace_code(room.id)) fails e and e.kind is :forbidden
    expect room.tutor.send(Server.enrolling.join(room.code())) fails e and e.kind is :forbidden
  })
}
