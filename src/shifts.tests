import tasks
import extra/data_table { Query }
import server/scenarios { anonymous, kill, start, wait }
import ./account { signed_in }
import ./act
import ./cast { last_friday, open_harbor, outsider, seen_by, worked }
import ./crews
import ./main { play }
import ./people

with scenarios

const dinner = worked(last_friday, :dinner, 200, 9)
const corrected = worked(last_friday, :dinner, 210, 9)

test "nobody but a crew's own leader enters or edits its shifts" {
  play(() => {
    harbor = open_harbor()
    id = harbor.rae.send(Server.shifts.add(harbor.reds, dinner))
    adding = Server.shifts.add(harbor.reds, worked(last_friday, :lunch, 100, 50))
    editing = Server.shifts.update(id, Edit.of(dinner, corrected))

    for person in [harbor.mia, signed_in("admin"), harbor.hire("Rob", :member, harbor.reds)] {
      expect person.send(adding) fails e
        and e.message == "Only a crew's own leader can enter its shifts."
      expect person.send(editing) fails e
        and e.message == "Only a crew's own leader can edit its shifts."
    }

    expect harbor.ben.send(adding) fails e and e.kind is :forbidden
    expect harbor.ben.send(editing) fails e and e.kind is :not_found
    expect outsider("Oz").send(adding) fails e and e.kind is :not_found
    expect anonymous().send(adding) fails e and e.kind is :signed_out
    expect harbor.hire("Roz", :leader, harbor.reds).send(editing) == corrected
  })
}

test "a leader who is moved leaves the old crew's shifts behind" {
  play(() => {
    harbor = open_harbor()
    id = harbor.rae.send(Server.shifts.add(harbor.reds, dinner))
    move = Edit.of(harbor.job(:leader, harbor.reds), harbor.job(:leader, harbor.blues))
    _ = harbor.mia.send(Server.people.set_job(harbor.rae_id, move))

    expect harbor.rae.send(Server.shifts.add(harbor.reds, corrected)) fails e
      and e.kind is :forbidden
    expect harbor.rae.send(Server.shifts.update(id, Edit.of(dinner, corrected))) fails e
      and e.kind is :not_found
    reds = harbor.mia.send(Server.shift_lists.one(id)).crew
    expect harbor.mia.send(Server.crews.remove(Seen.of(reds))) fails e
      and e.message == "This crew has worked shifts, so it stays in the contest."
  })
}

test "a crew can't have two shifts at once, by adding or by editing, but two crews can" {
  play(() => {
    harbor = open_harbor()
    lunch = worked(last_friday, :lunch, 100, 3)
    _ = harbor.rae.send(Server.shifts.add(harbor.reds, dinner))
    _ = harbor.ben.send(Server.shifts.add(harbor.blues, dinner))
    lunch_id = harbor.rae.send(Server.shifts.add(harbor.reds, lunch))
    expect harbor.rae.send(Server.shifts.add(harbor.reds, corrected)) fails e
      and e.message.contains("already has a shift")
    expect act.save(harbor.rae, lunch_id, corrected) fails e
      and e.message.contains("already has a shift")
  })
}

test "a day begins at the restaurant's midnight" {
  play(() => {
    // It's 09:00 on Monday in UTC, and 23:00 on Sunday in Honolulu.
    harbor = open_harbor("Pacific/Honolulu")
    monday = worked("2027-03-01", :breakfast, 80, 1)
    id = harbor.rae.send(Server.shifts.add(harbor.reds, dinner))
    expect harbor.rae.send(Server.shifts.add(harbor.reds, monday)) fails e
      and e.message == "That day hasn't begun yet."
    expect act.save(harbor.rae, id, monday) fails e and e.message == "That day hasn't begun yet."
    wait(1h)
    expect harbor.rae.send(Server.shifts.update(id, Edit.of(dinner, monday))) == monday
  })
}

test "a shift can't be entered again under a short year, without the page either" {
  play(() => {
    harbor = open_harbor()
    _ = harbor.work(harbor.rae, harbor.reds, dinner)

    // That's a Friday too, and would be shown as Feb 26, 27.
    lookalike = worked("0027-02-26", :dinner, 200, 9)
    expect harbor.rae.send(Server.shifts.add(harbor.reds, lookalike)) fails e
      and e.message == "Enter the year in full."
    lunch = worked(last_friday, :lunch, 100, 3)
    lunch_id = harbor.rae.send(Server.shifts.add(harbor.reds, lunch))
    expect act.save(harbor.rae, lunch_id, lookalike) fails e
      and e.message == "Enter the year in full."
  })
}

test "impossible figures are refused without the page too" {
  play(() => {
    harbor = open_harbor()
    for (served, remade, status) in [
      (0, 0, 400), (10, 11, 400), (10, -1, 400), (100_000, 1, 400), (10, 10, 200),
    ] {
      report = "\{\"date\":\"{last_friday}\",\"daypart\":\"lunch\",\"served\":{served},\"remade\":{remade}\}"
      body = "\{\"crew_id\":\"{harbor.reds}\",\"report\":{report}\}"
      expect harbor.rae.post("/_calls/shifts/add", body).status() == status
    }
  })
}

test "a shift is saved once, even if it's sent again after the server is killed" {
  play(() => {
    harbor = open_harbor()
    same_call = harbor.rae.with_header("idempotency-key", "first")
    id = same_call.send(Server.shifts.add(harbor.reds, dinner))
    kill()
    start([])
    expect same_call.send(Server.shifts.add(harbor.reds, dinner)) == id
    expect seen_by(harbor.rae, id).value.report == dinner
    expect harbor.rae.send(Server.shift_lists.log(harbor.id, Query {})).total == 1
  })
}

test "of two leaders who enter the same shift at once, just one succeeds" {
  play(() => {
    harbor = open_harbor()
    leaders = [harbor.rae, harbor.hire("Roz", :leader, harbor.reds)]
    adding = Server.shifts.add(harbor.reds, dinner)
    simulate(only: [], () => {
      replies = tasks.map_index(2, i => leaders[i].post_call(adding))
      expect replies.count(reply => reply.status() == 200) == 1
      expect replies.count(reply => reply.contains("already has a shift")) == 1
    })
  })
}
