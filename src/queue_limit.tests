// The limit on how many of a crew's shifts can wait to be verified.
import tasks
import test_tabs { css }
import time
import server/scenarios { kill, start }
import ../share/reports { Report }
import ../share/slots { Daypart }
import ./act
import ./cast { Harbor, last_friday, open_harbor, worked }
import ./february_cup { play_cup }
import ./main { play }
import ./reviews
import ./shifts

with scenarios

const dinner = worked(last_friday, :dinner, 200, 10)
const lunch = worked(last_friday, :lunch, 100, 3)
const refusal = "Your crew has 200 or more shifts that aren't verified. A manager has to verify or remove some first."

// Has Rae enter this many shifts, and gives their ids.
fn fill_queue(harbor: Harbor, count: Size) -> List<Text> {
  List.filled_by(count, day => {
    date = time.Date { year: 2026, month: 1, day: 1 }.plus_days(day) else never
    harbor.rae.send(Server.shifts.add(harbor.reds, Report { ..lunch, date }))
  })
}

test "a crew that has 200 shifts to be verified can't enter another, but can do all else" {
  set_time_limit(2m)
  play(() => {
    harbor = open_harbor()
    dinner_id = harbor.work(harbor.rae, harbor.reds, dinner)
    ids = fill_queue(harbor, 200)
    act.send_back(harbor.mia, ids[0])
    adding = Server.shifts.add(harbor.reds, lunch)
    expect harbor.rae.send(adding) fails e and e.message == refusal
    _ = harbor.ben.send(Server.shifts.add(harbor.blues, lunch))

    act.save(harbor.rae, dinner_id, Report { ..dinner, remade: 1 })
    kill()
    start([])
    expect harbor.mia.send(Server.reviews.queue(harbor.id)).count(it => it.crew.id == harbor.reds)
      == 201

    act.verify(harbor.mia, ids[1])
    expect harbor.rae.send(adding) fails e and e.message == refusal
    act.verify(harbor.mia, ids[2])
    _ = harbor.rae.send(adding)
  })
}

test "of three shifts that are entered at once for a crew's last place, just one is accepted" {
  set_time_limit(2m)
  play(() => {
    harbor = open_harbor()
    leaders = [
      harbor.rae,
      harbor.hire("Roz", :leader, harbor.reds),
      harbor.hire("Ray", :leader, harbor.reds),
    ]
    _ = fill_queue(harbor, 199)
    replies = tasks.map_index(3, i => {
      leaders[i].post_call(Server.shifts.add(harbor.reds, Report {
        ..dinner,
        daypart: Daypart.all[i],
      }))
    })

    expect replies.count(reply => reply.status() == 200) == 1
    expect replies.count(reply => reply.contains("200 or more shifts")) == 2
  })
}

test "a leader whose crew is full is told why, and can go on once a shift is removed"
    with test_tabs {
  set_time_limit(2m)
  play(() => {
    harbor = open_harbor()
    ids = fill_queue(harbor, 200)
    tab = harbor.rae.open_tab("/at/{harbor.id}/shifts")
    tab.type("Time of day", "Breakfast")
    tab.type("Orders served", "80")
    tab.type("Orders remade", "2")
    tab.click("Enter shift")
    expect tab.has_text(css(".new-shift"), refusal)

    act.remove(harbor.mia, ids[0])
    tab.click("Enter shift")
    expect tab.texts(css("td strong"))[0] == "Monday breakfast"
  })
}

test "a crew whose queue is full is still told if a shift's round is closed" {
  set_time_limit(2m)
  play(() => {
    cup = play_cup()
    cup.close()
    _ = fill_queue(cup.harbor, 200)
    expect cup.harbor.rae.send(Server.shifts.add(cup.harbor.reds, lunch)) fails e
      and e.message.starts_with("“February Cup” is closed")
  })
}
