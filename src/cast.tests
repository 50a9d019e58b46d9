// The people and places that the scenes share.
import calls { Edit, Seen }
import test_tabs { BrowserTab, css }
import time
import extra/data_table { Query }
import server/scenarios { TestClient }
import ../share/dates { Dates }
import ../share/reports { Report }
import ../share/roles { Role }
import ../share/slots { Daypart }
import ./account { signed_in }
import ./crews { Color, CrewDetails }
import ./people { invited, Job }
import ./restaurants { add_restaurant }
import ./reviews { EditedShift }
import ./rounds { Round, Terms }
import ./shift_lists { ListedShift, Shift }
import ./shifts

// A restaurant that Mia manages, where Rae leads the Reds and Ben leads the Blues.
pub data Harbor {
  id: Text,
  reds: Text,
  blues: Text,
  mia: TestClient,
  rae: TestClient,
  rae_id: Text,
  ben: TestClient,
}

pub fn open_harbor(time_zone: Str = "UTC") -> Harbor {
  id = add_restaurant("Harbor Road", time_zone)
  (reds, blues) = (add_crew(id, "Reds", :tomato), add_crew(id, "Blues", :blueberry))
  (mia, _) = invited("Mia", Job { role: :manager, restaurant_id: id })
  (rae, rae_id) = invited("Rae", Job { role: :leader, restaurant_id: id, crew_id: reds })
  (ben, _) = invited("Ben", Job { role: :leader, restaurant_id: id, crew_id: blues })
  Harbor { id, reds, blues, mia, rae, rae_id, ben }
}

pub fn Harbor.job(self, role: Role, crew_id: Text?) -> Job {
  Job { role, restaurant_id: @id, crew_id }
}

pub fn Harbor.hire(self, name: Str, role: Role, crew_id: Text?) -> TestClient {
  invited(name, @job(role, crew_id)).0
}

// Gives the first page of this person's log, which has their crew's shifts, or all for a manager.
pub fn Harbor.log_for(self, person: TestClient) -> List<ListedShift> {
  person.send(Server.shift_lists.log(@id, Query {})).rows
}

pub fn Harbor.rename_reds(self, person: TestClient, name: Str) {
  was = CrewDetails { name: "Reds", color: :tomato }
  _ = person.send(Server.crews.update(@reds, Edit.of(was, CrewDetails { ..was, name })))
}

// Has the admin make Rae a manager.
pub fn Harbor.promote_rae(self) {
  promotion = Edit.of(@job(:leader, @reds), @job(:manager, none))
  _ = signed_in("admin").send(Server.people.set_job(@rae_id, promotion))
}

// Another restaurant, which Oz manages, and where Jo leads the Jets.
pub data Airport { id: Text, jets: Text, oz: TestClient, jo: TestClient }

pub fn open_airport() -> Airport {
  id = add_restaurant("Airport")
  jets = add_crew(id, "Jets")
  (oz, _) = invited("Oz", Job { role: :manager, restaurant_id: id })
  (jo, _) = invited("Jo", Job { role: :leader, restaurant_id: id, crew_id: jets })
  Airport { id, jets, oz, jo }
}

pub fn add_crew(restaurant_id: Str, name: Str, color: Color = :pickle) -> Text {
  signed_in("admin").send(Server.crews.add(restaurant_id, CrewDetails { name, color }))
}

// Returns the manager of a new restaurant, who has nothing to do with any other.
pub fn outsider(name: Str) -> TestClient {
  invited(name, Job { role: :manager, restaurant_id: add_restaurant("{name}'s place") }).0
}

// A scene starts on Monday 2027-03-01.
pub const last_friday = "2027-02-26"

pub fn day(date: Str) -> time.Date { time.Date.parse(date) else never }

pub fn worked(date: Str, daypart: Daypart, served: Int, remade: Int) -> Report {
  Report { date: day(date), daypart, served, remade }
}

// Gives a shift as this person would see it now.
pub fn seen_by(person: TestClient, id: Str) -> Seen<Shift> {
  Seen.of(person.send(Server.shift_lists.one(id)).shift)
}

// The same, with the figures that they'd be offered to put back.
pub fn edit_seen_by(person: TestClient, id: Str) -> Seen<EditedShift> {
  listed = person.send(Server.shift_lists.one(id))
  Seen.of(EditedShift { shift: listed.shift, verified_as: listed.verified_as })
}

pub fn terms(name: Str, first: Str, last: Str, least_shifts: Int = 1) -> Terms {
  Terms { name, dates: Dates { first: day(first), last: day(last) }, least_shifts }
}

pub fn round_seen_by(person: TestClient, restaurant_id: Str, id: Str) -> Seen<Round> {
  all = person.send(Server.rounds.list(restaurant_id))
  Seen.of(all.first_where(round => round.id == id) else panic("the round isn't listed"))
}

// Gives the text of each row of the table on the screen, with its cells set apart.
pub fn table_rows(tab: BrowserTab) -> List<Text> {
  cells = tab.texts(css("tbody td"))
  cells.chunks(tab.count(css("thead th"))).map(row => row.join(" | "))
}

// Has a leader enter a shift, and Mia verify it. Returns its id.
pub fn Harbor.work(self, leader: TestClient, crew_id: Str, report: Report) -> Text {
  id = leader.send(Server.shifts.add(crew_id, report))
  @mia.send(Server.reviews.verify(Seen.of(Shift { id, report, status: :waiting })))
  id
}

// Has Jo enter a shift, and Oz verify it. Returns its id.
pub fn Airport.work(self, report: Report) -> Text {
  id = @jo.send(Server.shifts.add(@jets, report))
  @oz.send(Server.reviews.verify(seen_by(@oz, id)))
  id
}
