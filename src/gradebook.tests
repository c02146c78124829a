import test_tabs
import server/scenarios
import ./main { play }
import ./reports { midterm }

test "only the tutor can download the results" with scenarios, test_tabs {
  play(() => {
    (room, ann, _) = midterm()
    room.set_pass_mark(40)
    expect ann.send(Server.gradebook.as_csv(room.id)) fails e and e.kind is :forbidden

    desk = room.tutor.open_tab("/courses/{room.id}/students")
    desk.click("Download results")
    expect desk.downloads()[0].text().replace("\"", "").replace("\u{feff}", "").lines() == [
      "Student,Email,Credited,Required,Has enough,Turns,Limits,Series,Integrals",
      "ann,ann@example.com,4,4,yes,1,3,1,0",
      "bo,bo@example.com,3,4,no,1,3,0,0",
      "cy,cy@example.com,0,4,no,0,0,0,0",
    ]
  })
}
