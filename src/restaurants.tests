import test_tabs { css }
import server/scenarios
import ./account { signed_in }
import ./main { play }
import ./people { invited, Job }

pub fn add_restaurant(name: Str, time_zone: Str = "UTC") -> Text {
  signed_in("admin").send(Server.restaurants.add(Details { name, time_zone }))
}

test "an admin adds a restaurant and renames it" with scenarios, test_tabs {
  play(() => {
    tab = signed_in("admin").open_tab("/")
    tab.click("Add a restaurant")
    tab.type("Name", "Harbor")
    tab.type("Time zone", "new york")
    tab.click("America/New York")
    tab.click("Save")
    tab.click("Edit Harbor")
    tab.type("Name", "Harbor Road")
    tab.click("Save")
    expect tab.texts(css("main li strong")) == ["Harbor Road"]
    expect tab.is_visible("America/New_York")
  })
}

test "a restaurant needs an admin, a real time zone and a name of its own" with scenarios {
  play(() => {
    admin = signed_in("admin")
    _ = admin.send(Server.restaurants.add(Details { name: "Harbor", time_zone: "UTC" }))
    expect admin.send(Server.restaurants.add(Details { name: " HARBOR", time_zone: "UTC" })) fails e
      and e.message == "Another restaurant has that name."
    expect admin.send(Server.restaurants.add(Details { name: "Moon", time_zone: "Moon" })) fails e
      and e.message == "Choose a time zone from the list."
    (mia, _) = invited("mia", Job { role: :manager, restaurant_id: add_restaurant("Airport") })
    expect mia.send(Server.restaurants.add(Details { name: "Mine", time_zone: "UTC" })) fails e
      and e.message == "Only an admin can do that."
  })
}
