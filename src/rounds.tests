import test_tabs { BrowserTab, css }
import server/scenarios { TestClient }
import ./cast { open_harbor, outsider, round_seen_by, table_rows, terms }
import ./main { play }
import ./restaurants

with scenarios

const cup = terms("February Cup", "2027-02-01", "2027-02-28", least_shifts: 2)
const march = terms("March", "2027-03-01", "2027-03-31")

fn listed_for(person: TestClient, restaurant_id: Str) -> List<Terms> {
  person.send(Server.rounds.list(restaurant_id)).map(round => round.terms)
}

test "a manager sets up, changes and removes rounds, which everyone sees latest first" {
  play(() => {
    harbor = open_harbor()
    one_day = terms("New Year", "2027-01-01", "2027-01-01", least_shifts: 999)
    ids = [cup, march, one_day].map(it => harbor.mia.send(Server.rounds.add(harbor.id, it)))
    member = harbor.hire("Mo", :member, harbor.reds)
    expect listed_for(member, harbor.id) == [march, cup, one_day]

    for_ever = terms("march", "2027-03-01", "9999-12-31")
    expect harbor.mia.send(Server.rounds.update(ids[1], Edit.of(march, for_ever))) == for_ever
    harbor.mia.send(Server.rounds.remove(round_seen_by(harbor.mia, harbor.id, ids[0])))
    expect listed_for(member, harbor.id) == [for_ever, one_day]
  })
}

test "a round can't share a date or a name with another, whether it's new or changed" {
  shared_date = "Some of those dates are already in “February Cup”."
  play(() => {
    harbor = open_harbor()
    _ = harbor.mia.send(Server.rounds.add(harbor.id, cup))
    april = terms("April", "2027-04-01", "2027-04-30")
    april_id = harbor.mia.send(Server.rounds.add(harbor.id, april))
    for (clashing, reason) in [
      (terms("March", "2027-02-28", "2027-03-31"), shared_date),
      (terms("March", "2027-01-01", "2027-03-31"), shared_date),
      (terms("March", "2027-01-01", "2027-02-01"), shared_date),
      (terms("March", "2027-02-10", "2027-02-10"), shared_date),
      (Terms { ..march, name: "february cup" }, "Another round here has that name."),
    ] {
      expect harbor.mia.send(Server.rounds.add(harbor.id, clashing)) fails e and e.message == reason
      expect harbor.mia.send(Server.rounds.update(april_id, Edit.of(april, clashing))) fails e
        and e.message == reason
    }

    expect listed_for(harbor.mia, harbor.id) == [april, cup]
  })
}

test "a request with impossible terms is refused as it's read" {
  play(() => {
    harbor = open_harbor()
    for (name, first, last, least, status) in [
      ("March", "2027-03-09", "2027-03-08", 1, 400),
      ("March", "0999-12-31", "2027-03-08", 1, 400),
      ("March", "2027-03-01", "10000-01-01", 1, 400),
      ("March", "2027-03-01", "2027-03-31", 0, 400),
      ("March", "2027-03-01", "2027-03-31", 1000, 400),
      (" ", "2027-03-01", "2027-03-31", 1, 400),
      ("March", "1000-01-01", "9999-12-31", 999, 200),
    ] {
      dates = "\{\"first\":\"{first}\",\"last\":\"{last}\"}"
      typed = "\{\"name\":\"{name}\",\"dates\":{dates},\"least_shifts\":{least}}"
      body = "\{\"restaurant_id\":\"{harbor.id}\",\"terms\":{typed}}"
      expect harbor.mia.post("/_calls/rounds/add", body).status() == status
    }
  })
}

test "a leader can't run rounds, and nobody changes or removes one from a stale screen" {
  play(() => {
    harbor = open_harbor()
    id = harbor.mia.send(Server.rounds.add(harbor.id, cup))
    (seen, change) = (round_seen_by(harbor.rae, harbor.id, id), Edit.of(cup, march))
    expect harbor.rae.send(Server.rounds.add(harbor.id, march)) fails e and e.kind is :forbidden
    expect harbor.rae.send(Server.rounds.update(id, change)) fails e and e.kind is :forbidden
    expect harbor.rae.send(Server.rounds.remove(seen)) fails e and e.kind is :forbidden

    harder = Terms { ..cup, least_shifts: 3 }
    _ = harbor.mia.send(Server.rounds.update(id, Edit.of(cup, harder)))
    expect harbor.mia.send(Server.rounds.update(id, change)) fails e
      and e.code == "changed_elsewhere"
    expect harbor.mia.send(Server.rounds.remove(seen)) fails e and e.code == "changed_elsewhere"
    expect listed_for(harbor.mia, harbor.id) == [harder]
  })
}

test "another restaurant's manager can't tell that a round exists, and can set up its twin" {
  play(() => {
    (harbor, oz) = (open_harbor(), outsider("Oz"))
    for id in [harbor.mia.send(Server.rounds.add(harbor.id, cup)), "nothing"] {
      reason = "That round has been removed, or isn't at your restaurant."
      expect oz.send(Server.rounds.update(id, Edit.of(cup, march))) fails e and e.message == reason
      expect oz.send(Server.rounds.remove(Seen.of(Round { id, terms: cup }))) fails e
        and e.message == reason
    }

    expect listed_for(oz, harbor.id) fails e and e.kind is :not_found
    :restaurant(own_id) = oz.send(Server.restaurants.home()) else never
    _ = oz.send(Server.rounds.add(own_id, cup))
    expect listed_for(oz, own_id) == [cup]
  })
}

fn save_round(tab: BrowserTab, name: Str, first: Str, last: Str, least_shifts: Str) {
  tab.type("Round name", name)
  tab.type("First date", first)
  tab.type("Last date", last)
  tab.type("Least number of shifts", least_shifts)
  tab.click("Save")
}

test "the rounds' screen says why it refuses a round, and offers a crew no buttons" with test_tabs {
  play(() => {
    harbor = open_harbor()
    office = harbor.mia.open_tab("/")
    office.click("Rounds")
    expect office.is_visible("No rounds have been set up yet.")
    office.click("Set up a round")
    save_round(office, "February Cup", "2027-02-01", "2027-02-28", "2")

    office.click("Set up a round")
    shared_date = "Some of those dates are already in “February Cup”."
    for (name, first, last, least, reason) in [
      ("March", "2027-02-28", "2027-03-31", "1", shared_date),
      ("March", "2027-01-01", "2027-03-31", "1", shared_date),
      ("March", "2027-03-09", "2027-03-08", "1", "The last date can't be before the first."),
      ("March", "0027-03-01", "2027-03-31", "1", "Enter the year in full."),
      ("March", "2027-03-01", "2027-03-31", "0", "Enter a whole number from 1 to 999."),
      ("february cup", "2027-03-01", "2027-03-31", "1", "Another round here has that name."),
    ] {
      save_round(office, name, first, last, least)
      expect office.is_visible(reason)
    }

    save_round(office, "March", "2027-03-01", "2027-03-31", "1")
    office.click("Edit March")
    save_round(office, "Spring", "2027-03-01", "2027-05-31", "12")

    kitchen = harbor.rae.open_tab("/at/{harbor.id}/rounds")
    expect table_rows(kitchen) == [
      "Spring | Mar 1, 2027 to May 31, 2027 | 12 | See gaps | Not final yet",
      "February Cup | Feb 1, 2027 to Feb 28, 2027 | 2 | See gaps | Not final yet",
    ]
    expect kitchen.count(css("main button")) == 0

    office.click("Remove Spring")
    office.click("Remove")
    expect listed_for(harbor.rae, harbor.id) == [cup]
  })
}
