// A leader can't drop a shift that a manager has caught.
import test_tabs { css }
import server/scenarios { kill, start, TestClient }
import ../share/records { Record }
import ./act
import ./cast { last_friday, open_harbor, terms, worked }
import ./main { play }
import ./reviews
import ./rounds
import ./shifts
import ./standings

with scenarios

const flattering = worked(last_friday, :dinner, 100, 2)
const note = "The register says 20"
const refusal = "This shift has been sent back, so only a manager can remove it."

fn expect_cannot_remove(leader: TestClient, restaurant_id: Str, id: Str) {
  tab = leader.open_tab("/at/{restaurant_id}/shifts/{id}")
  expect tab.texts(css(".shift-buttons button")) == ["Edit"]
  tab.close()
  expect act.remove(leader, id) fails e and e.message == refusal
}

test "only a manager removes a shift that was sent back, whatever its leader does" with test_tabs {
  play(() => {
    harbor = open_harbor()
    leader = if each(true, false) { harbor.rae } else { harbor.hire("Roz", :leader, harbor.reds) }
    id = harbor.rae.send(Server.shifts.add(harbor.reds, flattering))
    act.send_back(harbor.mia, id, note)
    expect_cannot_remove(leader, harbor.id, id)

    for report in [
      flattering,
      worked(last_friday, :dinner, 100, 3),
      worked("2027-02-25", :dinner, 100, 3),
    ] {
      act.save(harbor.rae, id, report)
      expect_cannot_remove(leader, harbor.id, id)
    }

    kill()
    start([])
    expect_cannot_remove(leader, harbor.id, id)
    act.remove(harbor.mia, id)

    lunch_id = leader.send(Server.shifts.add(harbor.reds, worked(last_friday, :lunch, 100, 3)))
    act.save(leader, lunch_id, worked(last_friday, :lunch, 100, 4))
    act.remove(leader, lunch_id)
    expect harbor.mia.send(Server.reviews.queue(harbor.id)).is_empty()
  })
}

test "a round waits for a shift that was sent back and saved unchanged" {
  play(() => {
    harbor = open_harbor()
    (mia, rae) = (harbor.mia, harbor.rae)
    round_id = mia.send(Server.rounds.add(harbor.id, terms("Friday", last_friday, last_friday)))
    _ = harbor.work(harbor.ben, harbor.blues, worked(last_friday, :dinner, 100, 5))
    id = rae.send(Server.shifts.add(harbor.reds, flattering))
    act.send_back(mia, id, note)
    act.save(rae, id, flattering)
    kill()
    start([])

    expect act.remove(rae, id) fails e and e.message == refusal
    expect act.close(mia, round_id) fails e and e.message.ends_with("shifts that aren't verified.")
    act.save(rae, id, worked(last_friday, :dinner, 100, 20))
    act.verify(mia, id)
    act.close(mia, round_id)

    [round] = mia.send(Server.rounds.list(harbor.id)) else never
    expect round.final is some(final) and final.winners.map(crew => crew.id) == [harbor.blues]
    first = mia.send(Server.standings.overview(harbor.id, some(:round(round_id)))).standings[0]
    expect first.crew.name == "Blues" and first.record == Record { wins: 1 }
  })
}
