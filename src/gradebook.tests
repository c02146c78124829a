import test_tabs
import server/scenarios
import ./classroom { Classroom }
import ./main { play }
import ./sample_classes { ann_is_waiting, midterm, three_weeks }

test "only the tutor can download the results" with scenarios, test_tabs {
  play(() => {
    (room, ann, _) = midterm()
    room.set_pass_mark(40)
    expect ann.send(Server.gradebook.as_csv(room.id)) fails e and e.kind is :forbidden

    desk = room.tutor.open_tab("/courses/{room.id}/students")
    desk.click("Download results")
    expect desk.downloads()[0].text().replace("\"", "").replace("\u{feff}", "").lines() == [
      "Student,Email,Credited,Required,Has enough,Turns,Share,Absent,Excused,Limits,Series,Integrals",
      "ann,ann@example.com,4,4,yes,1,66,0,0,3,1,0",
      "bo,bo@example.com,3,4,no,1,50,0,0,3,canceled,0",
      "cy,cy@example.com,0,4,no,0,0,0,0,0,0,0",
    ]
  })
}

test "the spreadsheet has each student's share, and the locked sheets that they missed"
    with scenarios {
  play(() => {
    (room, _) = three_weeks()
    expect room.spreadsheet_rows()
      == ["6,12,no,0,50,1,0,3,absent,3", "6,10,no,0,75,0,1,3,excused,3", "9,12,no,0,75,0,0,3,3,3"]

    _ = room.enroll("di")
    later = [4, 5].map(week => room.add_sheet("Week {week}", 4, day: week))
    for sheet in room.sheet_ids() { room.set_attendance(sheet, "di", :excused) }

    expect room.spreadsheet_rows()[3] == "0,5,no,0,,0,3,excused,excused,excused,0,0"
    for sheet in later { room.lock(sheet) }
    expect room.spreadsheet_rows()[3] == "0,,no,0,,0,5,excused,excused,excused,excused,excused"
  })
}

test "a canceled sheet reads as excused once its verdict is undone and she's excused"
    with scenarios {
  play(() => {
    (room, sheet, _, _) = ann_is_waiting()
    room.record(sheet, 1, "ann", has_held_up: false)
    expect room.spreadsheet_rows()[0] == "0,6,no,1,0,0,0,canceled"
    room.undo(sheet, 1, "ann", has_held_up: false)
    room.set_attendance(sheet, "ann", :excused)
    expect room.spreadsheet_rows()[0] == "0,4,no,0,,0,1,excused"
  })
}

test "no name or title is taken for a formula, or splits its row" with scenarios, test_tabs {
  play(() => {
    room = Classroom()
    room.set_pass_mark(60)
    _ = (room.enroll("ann", shown_as: "=1+1"), room.enroll("al", shown_as: `Lee, "Al"`))
    _ = room.add_sheet("=A1", 1)
    desk = room.tutor.open_tab("/courses/{room.id}/students")
    desk.click("Download results")
    [heading, ann, al] = desk.downloads()[0].text().lines() else panic("not three rows")
    expect heading.ends_with(`,"'=A1"`)
    expect ann == `"'=1+1","ann@example.com","0","6","no","0","","0","0","0"`
    expect al == `"Lee, ""Al""","al@example.com","0","6","no","0","","0","0","0"`
  })
}
