import test_tabs { css }
import server/scenarios
import ./account { signed_in }
import ./main { play }
import ./restaurants { add_restaurant }

test "crews are added, renamed and removed" with scenarios, test_tabs {
  play(() => {
    tab = signed_in("admin").open_tab("/at/{add_restaurant("Harbor")}/team")
    for name in ["Reds", "Blues"] {
      tab.click("Add a crew")
      tab.type("Crew name", name)
      tab.click("Save")
    }

    expect tab.texts(css(".crew-cards strong")) == ["Blues", "Reds"]
    tab.click("Edit Blues")
    expect tab.is_checked("mustard")
    tab.type("Crew name", "REDS")
    tab.click("Save")
    expect tab.is_visible("Another crew here has that name.")
    tab.type("Crew name", "Teals")
    tab.click("Save")
    tab.click("Remove Reds")
    tab.click("Remove")
    expect tab.texts(css(".crew-cards strong")) == ["Teals"]
  })
}

test "two restaurants can each have a crew of the same name" with scenarios {
  play(() => {
    for name in ["Harbor", "Airport"] {
      (admin, id) = (signed_in("admin"), add_restaurant(name))
      _ = admin.send(Server.crews.add(id, CrewDetails { name: "Reds", color: :tomato }))
      expect admin.send(Server.crews.list(id)).size == 1
    }
  })
}
