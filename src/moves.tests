// The moves that generated scenes make on the Reds' shifts. Each scene has a type of its own for
// the few that it's about, since narrowing this one with a `where` would cost it runs.
import server/scenarios { TestClient }
import ../share/reports { Report }
import ./act
import ./cast { Harbor }
import ./shifts

pub type Move = enter | save | remove | verify | put_back | send_back

// Fails if the server refuses the move. Only entering and saving use the figures that are typed.
pub fn Move.make(
  self,
  harbor: Harbor,
  person: TestClient,
  id: Str,
  typed: Report,
  note: Str = "Count again.",
) {
  match self {
    :enter => _ = person.send(Server.shifts.add(harbor.reds, typed))
    :save => act.save(person, id, typed)
    :remove => act.remove(person, id)
    :verify => act.verify(person, id)
    :put_back => act.put_back(person, id)
    :send_back => act.send_back(person, id, note)
  }
}
