// What the tutor does in class.
import calls { Seen }
import server/backend { User }
import ./access
import ./sheets { ShownSheet }
import ./state { State }

export mutation lock(user: User, edit db: State, seen: Seen<ShownSheet>) {
  sheet_id = seen.value.id
  var sheet = access.sheet_to_change(db, user, sheet_id)
  seen.check_unchanged(ShownSheet(sheet_id, sheet))
  sheet.stage = :locked
  db.sheets.put(sheet_id, sheet)
}
