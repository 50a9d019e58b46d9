import calls { Edit, Seen }
import server/access_test { Customer }
import server/scenarios { TestClient }
import ../share/roles { Role }
import ./account { signed_in }
import ./act
import ./cast { add_crew, last_friday, round_seen_by, terms, worked }
import ./crews { Color, CrewDetails }
import ./main { play }
import ./matches
import ./people { invited, Job }
import ./periods
import ./restaurants { add_restaurant }
import ./rounds
import ./shifts
import ./standings
import ./week

// This fails if anyone can see or change what's another restaurant's, or use what's above their
// role. It finds each export by itself.
test "each route keeps restaurants apart" with scenarios {
  set_time_limit(15m)
  access_test.run(play_with_two_restaurants, set_up_restaurant, [
    :shared("/_calls/reset/*"),
    :shared("/_calls/restaurants/time_zones"),
  ])
}

const only_for_admins = "/_calls/restaurants/add /_calls/restaurants/update"

// What a crew may use is listed after `except`, so that a route that's added later is refused too.
const only_for_managers = """
  /_calls/people/* /_calls/crews/* /_calls/reviews/* /_calls/rounds/* /_calls/closing/*
  except /_calls/crews/list /_calls/reviews/to_do /_calls/rounds/list
  """

// Inviting someone and adding a restaurant only work once, so the test has the others try each just
// before the set-up first sends it. They have to have joined by then, and so they join here.
fn play_with_two_restaurants(scene: fn()) {
  play(() => {
    for name in access_test.names { open_restaurant(name) }
    scene()
  })
}

fn open_restaurant(name: Str) {
  restaurant_id = add_restaurant("{name} road")
  (crew_id, rival_crew_id) =
    (add_crew(restaurant_id, "{name} crew"), add_crew(restaurant_id, "{name} rivals"))
  for prefix in ["", "left-", "busy-manager-"] {
    _ = invited("{prefix}{name}", Job { role: :manager, restaurant_id })
  }

  for prefix in ["leader-", "busy-leader-"] {
    _ = invited("{prefix}{name}", Job { role: :leader, restaurant_id, crew_id })
  }

  _ = invited("member-{name}", Job { role: :member, restaurant_id, crew_id })
  _ = invited("rival-{name}", Job { role: :leader, restaurant_id, crew_id: rival_crew_id })
}

// This is called for each of the two restaurants.
fn set_up_restaurant(name: Str) -> Customer {
  (admin, manager, leaver) = (signed_in("admin"), signed_in(name), signed_in("left-{name}"))
  (leader, member) = (signed_in("leader-{name}"), signed_in("member-{name}"))
  :restaurant(restaurant_id) = manager.send(Server.restaurants.home()) else never
  [crew_id, rival_crew_id] =
    manager.send(Server.crews.list(restaurant_id)).map(it => it.id) else never
  ids = Map.of(manager.send(Server.people.list(restaurant_id)).people, it => (it.name, it.id))
  member_job = Job { role: :member, restaurant_id, crew_id }
  _ = manager.send(Server.people.set_job(ids["member-{name}"], Edit.of(member_job, member_job)))
  signed_out = signed_in("member-{name}")
  expect signed_out.post("/_calls/sign_out", "").status() == 204

  // A call that only works once is tried by those who have no part in the rest of the set-up.
  (busy_manager, busy_leader) = (signed_in("busy-manager-{name}"), signed_in("busy-leader-{name}"))
  rival = signed_in("rival-{name}")
  _ = add_crew(restaurant_id, "{name} spare")
  change_a_crew(busy_manager, restaurant_id, name)
  run_some_rounds(busy_manager, restaurant_id, name)
  work_some_shifts(busy_manager, busy_leader, crew_id)
  play_a_match(busy_manager, rival, restaurant_id, rival_crew_id)
  give_each_role(busy_manager, member_job, name)
  _ = add_restaurant("{name} annex")

  Customer {
    people: [busy_manager, copy manager, busy_leader, rival, copy leader, copy member],
    staff: [copy admin],  // They may see every restaurant.
    staff_only: [only_for_admins],
    refused: [
      (signed_out, "/_calls/account/my_name"),
      (leader, only_for_managers),
      (member, only_for_managers),
      (member, "/_calls/shifts/*"),
      (manager, "/_calls/shifts/* except /_calls/shifts/remove"),
    ],
    leavers: [(leaver, admin.new_call(Server.people.set_disabled(ids["left-{name}"], true)))],
  }
}

// The test can't make up a call that says what was seen, so it copies these.
fn change_a_crew(manager: TestClient, restaurant_id: Str, name: Str) {
  var details = CrewDetails { name: "{name} trial", color: :mint }
  id = manager.send(Server.crews.add(restaurant_id, details))
  for color in Color.all {
    details =
      manager.send(Server.crews.update(id, Edit.of(details, CrewDetails { ..details, color })))
  }

  manager.send(Server.crews.remove(Seen.of(crews.Crew {
    id,
    name: details.name,
    color: details.color,
  })))
}

fn run_some_rounds(manager: TestClient, restaurant_id: Str, name: Str) {
  cup = terms("{name} cup", "2027-02-01", "2027-02-28")
  [old_id, trial_id, cup_id] = [
    terms("{name} old", "2025-01-01", "2025-01-31"),
    terms("{name} trial", "2027-01-01", "2027-01-31"),
    cup,
  ].map(it => manager.send(Server.rounds.add(restaurant_id, it))) else never

  act.close(manager, old_id)
  manager.send(Server.rounds.remove(round_seen_by(manager, restaurant_id, trial_id)))
  _ = manager.send(Server.rounds.update(cup_id, Edit.of(cup, cup)))
}

fn give_each_role(manager: TestClient, member_job: Job, name: Str) {
  admin = signed_in("admin")
  new_id = manager.send(Server.people.invite("new-{name}", "new-{name}@example.com", member_job))
  manager.send(Server.people.send_new_link(new_id))
  for role in [Role.leader, :manager, :admin] {
    job = match role {
      :admin => Job { role, restaurant_id: none }
      :manager => Job { role, restaurant_id: member_job.restaurant_id }
      else => Job { ..member_job, role }
    }

    new_name = "new-{role.name}-{name}"
    id = admin.send(Server.people.invite(new_name, "{new_name}@example.com", job))
    _ = admin.send(Server.people.set_job(id, Edit.of(job, member_job)))
    _ = admin.send(Server.people.set_job(id, Edit.of(member_job, job)))
  }
}

fn work_some_shifts(manager: TestClient, leader: TestClient, crew_id: Str) {
  (lunch, dinner) = (worked(last_friday, :lunch, 100, 3), worked(last_friday, :dinner, 200, 9))
  lunch_id = leader.send(Server.shifts.add(crew_id, lunch))
  dinner_id = leader.send(Server.shifts.add(crew_id, dinner))
  corrected = worked(last_friday, :lunch, 100, 4)
  act.save(leader, lunch_id, corrected)
  act.remove(leader, dinner_id)
  act.send_back(manager, lunch_id)
  act.verify(manager, lunch_id)
  act.save(leader, lunch_id, lunch)
  act.put_back(manager, lunch_id)
  _ = leader.send(Server.shifts.add(crew_id, dinner))
}

// This gives the contest's queries a match to show, and a month and a round to ask for.
fn play_a_match(manager: TestClient, leader: TestClient, restaurant_id: Str, crew_id: Str) {
  lunch = worked(last_friday, :lunch, 100, 5)
  id = leader.send(Server.shifts.add(crew_id, lunch))
  act.verify(manager, id)

  [cup, _] = manager.send(Server.rounds.list(restaurant_id)) else never
  for period in [periods.MonthOrRound.month(lunch.date.year_month()), :round(cup.id)] {
    _ = manager.send(Server.matches.of_shift(id, period))
    _ = manager.send(Server.standings.overview(restaurant_id, period))
    _ = manager.send(Server.standings.crew_sheet(crew_id, period))
    _ = manager.send(Server.week.summaries(restaurant_id, period))
    _ = manager.send(Server.week.slot_sheet(restaurant_id, lunch.slot(), period))
  }
}
