// The example in README.md, from an empty server to a student's credit.
import test_tabs { css, open_tab }
import server/scenarios { wait }
import ./account { join_by_form, sign_in_by_form }
import ./main { play }

test "the README's first class gives Ann four of five" with scenarios, test_tabs {
  play(() => {
    desk = open_tab("/")
    sign_in_by_form(desk, "admin", "a-password")
    desk.click("Start a course")
    desk.type("Title", "Analysis I")
    desk.type("Problems this term", "10")
    desk.click("Start the course")
    code = copy desk.texts(css(".join-code"))[0]
    for target in ["New sheet", "Open it for ticking"] { desk.click(target) }

    tab = open_tab("/", browser: "phone")
    join_by_form(tab, "ann")
    tab.type("Course code", code)
    for target in ["Join", "Join this course", "Sheet 1"] { tab.click(target) }
    for number in 1..=4 { tab.click("Problem {number}") }
    wait(2s)

    for target in ["Lock the sheet", "Lock it"] { desk.click(target) }
    expect desk.texts(css(".waiting strong")) == ["ann", "ann", "ann", "ann"]
    for target in ["Held up: ann, problem 1", "Finish class", "Finish"] { desk.click(target) }

    tab.click("Analysis I")
    expect tab.texts(css(".key-numbers dd"))[..3] == ["80%", "4 of 5 on locked sheets", "2"]
    expect tab.is_visible("On track")
    expect tab.is_visible("Passing takes 60%, which is 6 of the term's 10 problems.")
  })
}
