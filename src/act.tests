// What people do to shifts and rounds in the scenes. Each acts on what that person would see now,
// so a test of an out-of-date screen, a hidden shift or a race makes its own call.
import calls { Edit, Seen }
import server/scenarios { TestClient }
import ../share/reports { Report }
import ./cast { edit_seen_by, seen_by }
import ./closing
import ./reviews
import ./shifts

pub fn save(person: TestClient, id: Str, report: Report) {
  _ = person.send(Server.shifts.update(id, Edit.of(seen_by(person, id).value.report, report)))
}

pub fn remove(person: TestClient, id: Str) {
  person.send(Server.shifts.remove(seen_by(person, id)))
}

pub fn verify(person: TestClient, id: Str) {
  person.send(Server.reviews.verify(seen_by(person, id)))
}

pub fn put_back(person: TestClient, id: Str) {
  person.send(Server.reviews.put_back(edit_seen_by(person, id)))
}

pub fn send_back(person: TestClient, id: Str, note: Str = "Count again.") {
  person.send(Server.reviews.send_back(seen_by(person, id), note))
}

pub fn close(person: TestClient, round_id: Str) {
  result = person.send(Server.closing.preview(round_id)).to_confirm
  person.send(Server.closing.close(Seen.of(result)))
}
