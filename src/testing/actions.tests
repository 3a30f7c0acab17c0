// What someone in a scene does, by calling the server with no page.
import calls { Edit, Seen }
import random { Rng }
import server/scenarios { TestClient }
import ../../share/day_sheets { Entries, Turn }
import ../plans { Plan }
import ../sessions { SessionDetails }
import ../sheets { ShownSheet }
import ../spots { ListedSpot, SpotDetails }
import ./samples { day, turn, usual_sheet, with_first_swell }

// ## Breaks

// Returns the new break's id.
pub fn add_spot(client: TestClient, name: Str) -> Text {
  client.send(Server.spots.add(SpotDetails { name }))
}

pub fn find_spot(client: TestClient, id: Str) -> ListedSpot {
  client.send(Server.spots.list()).first_where(spot => spot.id == id) else panic("not listed")
}

pub fn retire(client: TestClient, id: Str) {
  client.send(Server.spots.set_retired(Seen.of(find_spot(client, id)), true))
}

// ## Sessions

// Returns the new session's id.
pub fn log_session(member: TestClient, details: SessionDetails) -> Text {
  member.send(Server.sessions.log(details))
}

pub fn change_session(member: TestClient, id: Str, details: SessionDetails) {
  saved = member.send(Server.sessions.own(id))
  _ = member.send(Server.sessions.update(id, Edit.of(saved.details, details)))
}

pub fn delete_session(member: TestClient, id: Str) {
  member.send(Server.sessions.delete(Seen.of(member.send(Server.sessions.own(id)))))
}

// ## Day sheets and plans

pub fn sheet_on(member: TestClient, date: Str = "2027-03-02") -> ShownSheet {
  member.send(Server.sheets.on_day(day(date)))
}

pub fn save_sheet(member: TestClient, entries: Entries, date: Str = "2027-03-02") {
  save_over(member, sheet_on(member, date: date), entries)
}

pub fn save_over(member: TestClient, seen: ShownSheet, entries: Entries) {
  _ = member.send(Server.sheets.save(Seen.of(seen.version), Edit.of(seen.entries, entries)))
}

pub fn remove_sheet(member: TestClient, date: Str = "2027-03-02") {
  member.send(Server.sheets.remove(Seen.of(sheet_on(member, date: date).version)))
}

// Returns false if it was to remove the sheet, and there's none.
pub fn change_sheet(member: TestClient, edit rng: Rng) -> Bool {
  turns: List<Turn> = [turn(:low, "07:00")]
  match rng.below(6) {
    0 | 1 => {
      if sheet_on(member).saved_by is none { return false }
      remove_sheet(member)
    }
    2 => save_sheet(member, with_first_swell(2))
    3 => save_sheet(member, Entries { ..usual_sheet(), turns })
    else => save_sheet(member, usual_sheet())
  }

  true
}

pub fn plan_of(member: TestClient, date: Str = "2027-03-02") -> Plan {
  member.send(Server.plans.on_day(day(date))).plan else panic("that day has a sheet")
}
