import calls { Edit, Seen }
import server/access_test { Customer }
import server/scenarios { Reply, TestClient, anonymous }
import server/two_worlds
import ./account { signed_in }
import ./cast { add_crew, Harbor, last_friday, open_harbor, outsider, seen_by, worked }
import ./crews { CrewDetails }
import ./main { play }
import ./matches
import ./people { invited, Job }
import ./restaurants { add_restaurant }
import ./reviews
import ./shifts
import ./standings
import ./week

// This fails if anyone can see or change what's another restaurant's, or use what's above their
// role. It finds each export by itself.
test "each route keeps restaurants apart" with scenarios {
  set_time_limit(15m)
  access_test.run(play, set_up_restaurant, [
    :shared("/_calls/reset/*"),
    :shared("/_calls/restaurants/time_zones"),
  ])
}

// This plays a scene twice, changing only a secret, and fails if any route then sends an outsider
// something different.
test "only a manager can tell what someone's email address is" with scenarios {
  set_time_limit(15m)
  two_worlds.run(play, worlds => {
    harbor = open_harbor()
    job = harbor.job(:member, harbor.reds)
    _ = worlds.secretly_either(
      owner: harbor.mia,
      outsiders: [harbor.rae, anonymous()],
      () => harbor.mia.post_call(Server.people.invite("Ann", "ann@example.com", job)),
      () => harbor.mia.post_call(Server.people.invite("Ann", "amy@example.com", job)),
    )
  })
}

test "a rival can't tell a shift's figures until it's verified, or what a manager said"
    with scenarios {
  set_time_limit(15m)
  two_worlds.run(play, worlds => {
    harbor = open_harbor()
    _ = harbor.work(harbor.ben, harbor.blues, worked(last_friday, :dinner, 200, 5))
    _ = worlds.secretly_either(
      owner: harbor.rae,
      outsiders: [harbor.ben, outsider("Oz"), anonymous()],
      () => enter_and_send_back(harbor, 1, "Too good."),
      () => enter_and_send_back(harbor, 9, "Too poor."),
    )
  })
}

fn enter_and_send_back(harbor: Harbor, remade: Int, note: Str) -> Reply {
  id = harbor.rae.send(Server.shifts.add(harbor.reds, worked(last_friday, :dinner, 200, remade)))
  harbor.mia.post_call(Server.reviews.send_back(seen_by(harbor.mia, id), note))
}

const only_for_admins = "/_calls/restaurants/add /_calls/restaurants/update"

// What a crew may use is listed after `except`, so that a route that's added later is refused too.
const only_for_managers = """
  /_calls/people/* /_calls/crews/* /_calls/reviews/*
  except /_calls/crews/list /_calls/reviews/to_do
  """

// This is called for each of two restaurants, on one server.
fn set_up_restaurant(name: Str) -> Customer {
  (admin, restaurant_id) = (signed_in("admin"), add_restaurant("{name} road"))
  (crew_id, _) = (add_crew(restaurant_id, "{name} crew"), add_crew(restaurant_id, "{name} spare"))
  (manager, _) = invited(name, Job { role: :manager, restaurant_id })
  (leaver, leaver_id) = invited("left-{name}", Job { role: :manager, restaurant_id })
  (leader, _) = invited("leader-{name}", Job { role: :leader, restaurant_id, crew_id })
  member_job = Job { role: :member, restaurant_id, crew_id }
  (member, member_id) = invited("member-{name}", member_job)
  _ = manager.send(Server.people.set_job(member_id, Edit.of(member_job, member_job)))
  _ = manager.send(Server.people.invite("new-{name}", "new-{name}@example.com", member_job))
  signed_out = signed_in("member-{name}")
  expect signed_out.post("/_calls/sign_out", "").status() == 204

  // A call that only works once is tried by those who have no part in the rest of the set-up.
  (busy_manager, _) = invited("busy-manager-{name}", Job { role: :manager, restaurant_id })
  (busy_leader, _) = invited("busy-leader-{name}", Job { role: :leader, restaurant_id, crew_id })
  rival_crew_id = add_crew(restaurant_id, "{name} rivals")
  (rival, _) = invited("rival-{name}", Job { role: :leader, restaurant_id, crew_id: rival_crew_id })
  change_a_crew(busy_manager, restaurant_id, name)
  work_some_shifts(busy_manager, busy_leader, crew_id)
  play_a_match(busy_manager, rival, restaurant_id, rival_crew_id)

  Customer {
    people: [busy_manager, copy manager, busy_leader, rival, copy leader, copy member],
    staff: [copy admin],  // They may see every restaurant.
    staff_only: [only_for_admins],
    refused: [
      (signed_out, "/_calls/account/my_name"),
      (leader, only_for_managers),
      (member, only_for_managers),
      (member, "/_calls/shifts/*"),
      (manager, "/_calls/shifts/* except /_calls/shifts/remove"),
    ],
    leavers: [(leaver, admin.new_call(Server.people.set_disabled(leaver_id, true)))],
  }
}

// The test can't make up a call that says what was seen, so it copies these.
fn change_a_crew(manager: TestClient, restaurant_id: Str, name: Str) {
  details = CrewDetails { name: "{name} trial", color: :mint }
  id = manager.send(Server.crews.add(restaurant_id, details))
  _ = manager.send(Server.crews.update(id, Edit.of(details, CrewDetails {
    ..details,
    color: :cola,
  })))

  manager.send(Server.crews.remove(Seen.of(crews.Crew { id, name: details.name, color: :cola })))
}

fn work_some_shifts(manager: TestClient, leader: TestClient, crew_id: Str) {
  (lunch, dinner) = (worked(last_friday, :lunch, 100, 3), worked(last_friday, :dinner, 200, 9))
  lunch_id = leader.send(Server.shifts.add(crew_id, lunch))
  dinner_id = leader.send(Server.shifts.add(crew_id, dinner))
  _ = leader.send(
    Server.shifts.update(lunch_id, Edit.of(lunch, worked(last_friday, :lunch, 100, 4)))
  )
  leader.send(Server.shifts.remove(seen_by(leader, dinner_id)))
  manager.send(Server.reviews.send_back(seen_by(manager, lunch_id), "Count again."))
  manager.send(Server.reviews.verify(seen_by(manager, lunch_id)))
  _ = leader.send(Server.shifts.add(crew_id, dinner))
}

// This gives the contest's queries a match to show, and a month to ask for.
fn play_a_match(manager: TestClient, leader: TestClient, restaurant_id: Str, crew_id: Str) {
  lunch = worked(last_friday, :lunch, 100, 5)
  id = leader.send(Server.shifts.add(crew_id, lunch))
  manager.send(Server.reviews.verify(seen_by(manager, id)))

  month = lunch.date.year_month()
  _ = manager.send(Server.matches.of_shift(id, month))
  _ = manager.send(Server.standings.overview(restaurant_id, month))
  _ = manager.send(Server.standings.crew_sheet(crew_id, month))
  _ = manager.send(Server.week.summaries(restaurant_id, month))
  _ = manager.send(Server.week.slot_sheet(restaurant_id, lunch.slot(), month))
}
