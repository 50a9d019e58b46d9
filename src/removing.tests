// Who may remove a shift. Nobody may in a closed round, which closed_rounds.tests shows.
import test_tabs { css }
import server/scenarios { kill, start, TestClient }
import ../share/records { Record }
import ./act
import ./cast { last_friday, open_harbor, seen_by, terms, worked }
import ./main { play }
import ./reviews
import ./rounds
import ./shifts
import ./standings

with scenarios

const dinner = worked(last_friday, :dinner, 200, 9)
const flattering = worked(last_friday, :dinner, 100, 2)
const note = "The register says 20"
const was_verified = "This shift has been verified, so only a manager can remove it."
const was_sent_back = "This shift has been sent back, so only a manager can remove it."

test "a leader can't remove a verified shift, even by editing it first" {
  play(() => {
    harbor = open_harbor()
    id = harbor.work(harbor.rae, harbor.reds, dinner)
    removal = Server.shifts.remove(seen_by(harbor.rae, id))
    expect harbor.rae.send(removal) fails e and e.message == was_verified
    expect harbor.ben.send(removal) fails e
      and e.message == "Only its leader or a manager can remove a shift."
    expect harbor.mia.send(removal) fails e
      and e.message == "Send this shift back before you remove it."

    act.save(harbor.rae, id, flattering)
    expect act.remove(harbor.rae, id) fails e and e.message == was_verified
    expect harbor.mia.send(removal) fails e and e.code == "changed_elsewhere"
    act.remove(harbor.mia, id)
    expect harbor.mia.send(Server.reviews.queue(harbor.id)).is_empty()
  })
}

test "a shift that was both sent back and verified is refused as verified, and frees its time" {
  play(() => {
    harbor = open_harbor()
    id = harbor.rae.send(Server.shifts.add(harbor.reds, flattering))
    act.send_back(harbor.mia, id)
    act.verify(harbor.mia, id)
    act.save(harbor.rae, id, worked(last_friday, :dinner, 100, 1))
    expect act.remove(harbor.rae, id) fails e and e.message == was_verified

    act.remove(harbor.mia, id)
    new_id = harbor.rae.send(Server.shifts.add(harbor.reds, flattering))
    expect harbor.log_for(harbor.rae).map(listed => listed.shift.id) == [new_id]
  })
}

fn expect_cannot_remove(leader: TestClient, restaurant_id: Str, id: Str) {
  tab = leader.open_tab("/at/{restaurant_id}/shifts/{id}")
  expect tab.texts(css(".shift-buttons button")) == ["Edit"]
  tab.close()
  expect act.remove(leader, id) fails e and e.message == was_sent_back
}

test "only a manager removes a shift that was sent back, whatever its leader does" with test_tabs {
  play(() => {
    harbor = open_harbor()
    leader = if each(true, false) { harbor.rae } else { harbor.hire("Roz", :leader, harbor.reds) }
    id = harbor.rae.send(Server.shifts.add(harbor.reds, flattering))
    act.send_back(harbor.mia, id, note)
    expect_cannot_remove(leader, harbor.id, id)

    for report in [
      flattering,
      worked(last_friday, :dinner, 100, 3),
      worked("2027-02-25", :dinner, 100, 3),
    ] {
      act.save(harbor.rae, id, report)
      expect_cannot_remove(leader, harbor.id, id)
    }

    kill()
    start([])
    expect_cannot_remove(leader, harbor.id, id)
    act.remove(harbor.mia, id)

    lunch_id = leader.send(Server.shifts.add(harbor.reds, worked(last_friday, :lunch, 100, 3)))
    act.save(leader, lunch_id, worked(last_friday, :lunch, 100, 4))
    act.remove(leader, lunch_id)
    expect harbor.mia.send(Server.reviews.queue(harbor.id)).is_empty()
  })
}

test "a round waits for a shift that was sent back and saved unchanged" {
  play(() => {
    harbor = open_harbor()
    (mia, rae) = (harbor.mia, harbor.rae)
    round_id = mia.send(Server.rounds.add(harbor.id, terms("Friday", last_friday, last_friday)))
    _ = harbor.work(harbor.ben, harbor.blues, worked(last_friday, :dinner, 100, 5))
    id = rae.send(Server.shifts.add(harbor.reds, flattering))
    act.send_back(mia, id, note)
    act.save(rae, id, flattering)
    kill()
    start([])

    expect act.remove(rae, id) fails e and e.message == was_sent_back
    expect act.close(mia, round_id) fails e and e.message.ends_with("shifts that aren't verified.")
    act.save(rae, id, worked(last_friday, :dinner, 100, 20))
    act.verify(mia, id)
    act.close(mia, round_id)

    [round] = mia.send(Server.rounds.list(harbor.id)) else never
    expect round.final is some(final) and final.winners.map(crew => crew.id) == [harbor.blues]
    first = mia.send(Server.standings.overview(harbor.id, some(:round(round_id)))).standings[0]
    expect first.crew.name == "Blues" and first.record == Record { wins: 1 }
  })
}

test "a round doesn't wait for a sent-back shift that's moved out of it, but its ticket stays"
    with test_tabs {
  play(() => {
    harbor = open_harbor()
    (mia, rae) = (harbor.mia, harbor.rae)
    round_id = mia.send(Server.rounds.add(harbor.id, terms("Friday", last_friday, last_friday)))
    id = rae.send(Server.shifts.add(harbor.reds, flattering))
    act.send_back(mia, id, "Count again")
    act.save(rae, id, worked("2027-02-25", :dinner, 100, 2))
    act.close(mia, round_id)
    expect mia.open_tab("/at/{harbor.id}/verify").texts(css(".ticket .alert"))
      == ["Sent back as 2 of 100 remade, at Friday dinner, Feb 26, 2027: “Count again”"]

    expect act.save(rae, id, flattering) fails e
      and e.message == "“Friday” is closed, so no shift in its dates can be added or changed."
    expect act.remove(rae, id) fails e and e.message == was_sent_back
    act.remove(mia, id)
    expect harbor.log_for(mia).is_empty()
  })
}
