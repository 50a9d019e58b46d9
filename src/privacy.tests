// Each of these plays a scene twice, changing only a secret, and fails if any route then sends an
// outsider something different. Unlike the proofs, they find each export by themselves.
import calls { Seen }
import server/scenarios { Reply, TestClient, anonymous }
import server/two_worlds
import ./act
import ./cast {
  Airport, Harbor, last_friday, open_airport, open_harbor, outsider, seen_by, terms, worked,
}
import ./closing
import ./gaps
import ./main { play }
import ./people { Job }
import ./periods
import ./reviews
import ./rounds

with scenarios

const dinner = worked(last_friday, :dinner, 200, 5)

// The test can't make up these calls' arguments, or has too many to try.
fn ask_about_dinner(people_asking: [TestClient], harbor: Harbor, shift_id: Str) {
  for person in people_asking {
    for period in [none, some(periods.MonthOrRound.month(dinner.date.year_month()))] {
      _ = person.post_call(Server.matches.of_shift(shift_id, period))
      _ = person.post_call(Server.week.slot_sheet(harbor.id, dinner.slot(), period))
    }
  }
}

test "only a manager can tell what someone's email address is" {
  set_time_limit(15m)
  two_worlds.run(play, worlds => {
    harbor = open_harbor()
    shift_id = harbor.work(harbor.ben, harbor.blues, dinner)
    (job, outsiders) = (harbor.job(:member, harbor.reds), [harbor.rae, anonymous()])
    _ = worlds.secretly_either(
      owner: harbor.mia,
      outsiders: outsiders,
      () => harbor.mia.post_call(Server.people.invite("Ann", "ann@example.com", job)),
      () => harbor.mia.post_call(Server.people.invite("Ann", "amy@example.com", job)),
    )
    ask_about_dinner(outsiders, harbor, shift_id)
  })
}

test "a rival can't tell a shift's figures until it's verified, or what a manager said" {
  set_time_limit(15m)
  two_worlds.run(play, worlds => {
    harbor = open_harbor()
    shift_id = harbor.work(harbor.ben, harbor.blues, dinner)
    outsiders = [harbor.ben, outsider("Oz"), anonymous()]
    _ = worlds.secretly_either(
      owner: harbor.rae,
      outsiders: outsiders,
      () => enter_and_send_back(harbor, 1, "Too good."),
      () => enter_and_send_back(harbor, 9, "Too poor."),
    )
    ask_about_dinner(outsiders, harbor, shift_id)
    for person in outsiders {
      _ = person.post_call(Server.people.send_new_link(harbor.rae_id))
    }
  })
}

fn enter_and_send_back(harbor: Harbor, remade: Int, note: Str) -> Reply {
  id = harbor.rae.send(Server.shifts.add(harbor.reds, worked(last_friday, :dinner, 200, remade)))
  harbor.mia.post_call(Server.reviews.send_back(seen_by(harbor.mia, id), note))
}

test "a rival can't tell that a shift has been entered at all" {
  set_time_limit(15m)
  two_worlds.run(play, worlds => {
    harbor = open_harbor()
    shift_id = harbor.work(harbor.ben, harbor.blues, worked("2027-02-19", :dinner, 200, 9))
    _ = worlds.secretly(
      owner: harbor.rae,
      outsiders: [harbor.ben],
      () => harbor.rae.post_call(Server.shifts.add(harbor.reds, dinner)),
    )
    ask_about_dinner([harbor.ben], harbor, shift_id)
    _ = harbor.ben.send(Server.shifts.add(harbor.blues, dinner))
  })
}

test "a rival can't tell what a verified shift went through on its way" {
  set_time_limit(15m)
  two_worlds.run(play, worlds => {
    harbor = open_harbor()
    id = harbor.rae.send(Server.shifts.add(harbor.reds, dinner))
    _ = worlds.secretly(owner: harbor.rae, outsiders: [harbor.ben], () => {
      harbor.mia.post_call(Server.reviews.send_back(seen_by(harbor.mia, id), "Count again."))
    })

    act.verify(harbor.mia, id)
    ask_about_dinner([harbor.ben], harbor, id)
  })
}

test "a rival can't tell who has edited, verified or put back a shift, or what it said before" {
  set_time_limit(15m)
  two_worlds.run(play, worlds => {
    harbor = open_harbor()
    (roz, max) = (harbor.hire("Roz", :leader, harbor.reds), harbor.hire("Max", :manager, none))
    id = harbor.work(harbor.rae, harbor.reds, dinner)
    lunch = worked(last_friday, :lunch, 100, 3)
    _ = worlds.secretly(owner: harbor.rae, outsiders: [harbor.ben], () => {
      act.save(roz, id, lunch)
      act.put_back(max, id)
      act.save(roz, id, lunch)
      act.verify(max, id)
      act.save(roz, id, dinner)
      max.post_call(Server.reviews.verify(seen_by(max, id)))
    })

    ask_about_dinner([harbor.ben], harbor, id)
    _ = harbor.ben.post_call(Server.shifts.remove(seen_by(harbor.ben, id)))
  })
}

test "another restaurant can't tell that a crew has been added, and has played a match" {
  set_time_limit(15m)
  two_worlds.run(play, worlds => {
    (harbor, airport) = (open_harbor(), open_airport())
    outsiders = [airport.oz, airport.jo]
    shift_id = harbor.work(harbor.ben, harbor.blues, dinner)
    greens = crews.CrewDetails { name: "Greens", color: :pickle }
    _ = worlds.secretly(owner: harbor.mia, outsiders: outsiders, () => {
      _ = harbor.work(harbor.rae, harbor.reds, dinner)
      harbor.mia.post_call(Server.crews.add(harbor.id, greens))
    })

    ask_about_dinner(outsiders, harbor, shift_id)
    work_and_invite(airport)
    _ = airport.oz.send(Server.crews.add(airport.id, greens))
  })
}

// The test can't make up these calls either.
fn work_and_invite(airport: Airport) {
  (oz, id) = (airport.oz, airport.work(dinner))
  act.save(airport.jo, id, worked(last_friday, :dinner, 200, 0))
  act.put_back(oz, id)
  job = Job { role: :member, restaurant_id: airport.id, crew_id: airport.jets }
  oz.send(Server.people.withdraw(oz.send(Server.people.invite("Cy", "cy@example.com", job))))
}

const cup = terms("Cup", "2027-02-01", "2027-02-28")

test "a rival can't tell that a shift is keeping a round from closing" {
  set_time_limit(15m)
  two_worlds.run(play, worlds => {
    harbor = open_harbor()
    shift_id = harbor.work(harbor.ben, harbor.blues, dinner)
    id = harbor.mia.send(Server.rounds.add(harbor.id, cup))
    result = Seen.of(harbor.mia.send(Server.closing.preview(id)).to_confirm)
    _ = worlds.secretly(
      owner: harbor.rae,
      outsiders: [harbor.ben],
      () => harbor.rae.post_call(Server.shifts.add(harbor.reds, dinner)),
    )
    ask_about_dinner([harbor.ben], harbor, shift_id)
    _ = harbor.ben.post_call(Server.closing.close(result))
    _ = harbor.ben.post_call(Server.standings.overview(harbor.id, some(:round(id))))
  })
}

test "a rival can't tell that a shift that isn't verified has filled a gap" {
  set_time_limit(15m)
  two_worlds.run(play, worlds => {
    harbor = open_harbor()
    shift_id = harbor.work(harbor.ben, harbor.blues, dinner)
    id = harbor.mia.send(Server.rounds.add(harbor.id, cup))
    lunch = worked(last_friday, :lunch, 100, 3)
    _ = worlds.secretly(
      owner: harbor.rae,
      outsiders: [harbor.ben],
      () => harbor.rae.post_call(Server.shifts.add(harbor.reds, lunch)),
    )
    ask_about_dinner([harbor.ben], harbor, shift_id)
    _ = harbor.ben.send(Server.gaps.of_round(id))
  })
}

test "another restaurant can't tell that a round has been set up and closed" {
  set_time_limit(15m)
  two_worlds.run(play, worlds => {
    (harbor, airport) = (open_harbor(), open_airport())
    outsiders = [airport.oz, airport.jo]
    shift_id = harbor.work(harbor.ben, harbor.blues, dinner)
    _ = worlds.secretly(owner: harbor.mia, outsiders: outsiders, () => {
      id = harbor.mia.send(Server.rounds.add(harbor.id, cup))
      result = Seen.of(harbor.mia.send(Server.closing.preview(id)).to_confirm)
      harbor.mia.post_call(Server.closing.close(result))
    })

    ask_about_dinner(outsiders, harbor, shift_id)
    work_and_invite(airport)
    _ = airport.oz.send(Server.rounds.add(airport.id, cup))
  })
}
