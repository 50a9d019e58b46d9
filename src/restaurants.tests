import test_tabs { css }
import time
import zone { LocalTime }
import server/scenarios
import ./account { signed_in }
import ./main { play }
import ./people { invited, Job }

pub fn add_restaurant(name: Str, time_zone: Str = "UTC") -> Text {
  signed_in("admin").send(Server.restaurants.add(Details { name, time_zone }))
}

test "an admin adds a restaurant and renames it" with scenarios, test_tabs {
  play(() => {
    tab = signed_in("admin").open_tab("/")
    tab.click("Add a restaurant")
    tab.type("Name", "Harbor")
    tab.type("Time zone", "new york")
    tab.click("America/New York")
    tab.click("Save")
    tab.click("Edit Harbor")
    tab.type("Name", "Harbor Road")
    tab.click("Save")
    expect tab.texts(css("main li strong")) == ["Harbor Road"]
    expect tab.is_visible("America/New_York")
  })
}

test "a restaurant needs an admin, a real time zone and a name of its own" with scenarios {
  play(() => {
    admin = signed_in("admin")
    _ = admin.send(Server.restaurants.add(Details { name: "Harbor", time_zone: "UTC" }))
    expect admin.send(Server.restaurants.add(Details { name: " HARBOR", time_zone: "UTC" })) fails e
      and e.message == "Another restaurant has that name."
    expect admin.send(Server.restaurants.add(Details { name: "Moon", time_zone: "Moon" })) fails e
      and e.message == "Choose a time zone from the list."
    (mia, _) = invited("mia", Job { role: :manager, restaurant_id: add_restaurant("Airport") })
    expect mia.send(Server.restaurants.add(Details { name: "Mine", time_zone: "UTC" })) fails e
      and e.message == "Only an admin can do that."
  })
}

test "a workplace is sent with the names that its callers know" with scenarios {
  play(() => {
    id = add_restaurant("Harbor")
    expect signed_in("admin").post_call(Server.restaurants.workplace(id)).body
      == `{"name":"Harbor","date_to_offer":"2027-03-01","is_leader":false,"is_manager":true,"is_admin":true}`
  })
}

type Minute = Int where 0 <= it < 24 * 60

// A whole year has each zone's changes of clock, some of which are at midnight.
test "a date is the first unfinished from its 08:00 to the next, in any zone" (
  which: u16,
  minute: Minute,
) {
  names = tzdata.names()
  restaurant = Restaurant { name: "Harbor", time_zone: names[Int(which) % names.size] }
  clocks = tzdata.load(restaurant.time_zone) else never

  for day in 0..=365 {
    date = time.Date { year: 2027, month: 3, day: 1 }.plus_days(day) else never
    (opens, closes) = (at_eight(clocks, date), at_eight(clocks, date.plus_days(1) else never))
    for moment in [opens, opens + (closes - opens) * minute / (24 * 60), closes - 1ms] {
      expect restaurant.first_unfinished_date(moment) == date
    }
  }
}

fn at_eight(clocks: zone.Zone, date: time.Date) -> Moment {
  eight = time.TimeOfDay.of(8, 0, 0) else never
  :unique(moment) =
    clocks.to_moment(LocalTime { date, time: eight }) else panic("no clock changes at 08:00")
  moment
}
