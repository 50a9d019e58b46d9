// A round's gaps, as the page shows them.
import test_tabs { BrowserTab, css }
import server/scenarios { becomes_true, TestClient, wait }
import ../share/slots { Daypart }
import ./cast { outsider, table_rows, terms, worked }
import ./february_cup { blue_breakfast, Cup, play_cup }
import ./main { play }
import ./restaurants
import ./shifts

with scenarios, test_tabs

const crews_notice =
  "Another crew's shift only fills its gap here once it's verified, so your manager may see fewer."

fn open_gaps(person: TestClient, cup: Cup) -> BrowserTab {
  tab = person.open_tab("/at/{cup.harbor.id}/rounds")
  tab.click("See gaps in February Cup")
  tab
}

test "everyone at the restaurant can go from the list of rounds to a round's gaps" {
  play(() => {
    cup = play_cup()
    member = cup.harbor.hire("Bo", :member, cup.harbor.blues)
    for (person, is_in_a_crew) in [
      (cup.harbor.mia, false),
      (cup.harbor.rae, true),
      (member, true),
    ] {
      tab = open_gaps(person, cup)
      rows = table_rows(tab)
      expect tab.is_visible("There are 104 gaps.") and rows.size == 28
      expect rows[0] == "Sunday, Feb 28, 2027 | Breakfast, Lunch, Dinner"
      expect rows[1] == "Saturday, Feb 27, 2027 | Breakfast, Lunch, Dinner, Late night"
      expect rows[27] == "Monday, Feb 1, 2027 | Breakfast, Dinner, Late night"
      expect tab.texts(css(".alert")) == if is_in_a_crew { [crews_notice] } else { [] }
    }
  })
}

test "a manager's open screen follows a shift that's entered, and a rival's doesn't" {
  play(() => {
    cup = play_cup()
    (office, kitchen) = (open_gaps(cup.harbor.mia, cup), open_gaps(cup.harbor.rae, cup))
    before = kitchen.screen()
    _ = cup.harbor.ben.send(Server.shifts.add(cup.harbor.blues, blue_breakfast))
    wait(15s)
    expect office.is_visible("There are 103 gaps.")
    expect table_rows(office)[12] == "Tuesday, Feb 16, 2027 | Lunch, Dinner, Late night"
    expect kitchen.screen() == before
  })
}

test "an open screen gets a date's gaps at 08:00 on the next day" {
  play(() => {
    // It's 23:00 on Feb 28 in Honolulu.
    cup = play_cup("Pacific/Honolulu")
    wait(8h + 59m)
    office = open_gaps(cup.harbor.mia, cup)
    expect office.is_visible("There are 101 gaps.") and table_rows(office).size == 27
    wait(65s)
    expect office.is_visible("There are 104 gaps.") and table_rows(office).size == 28
  })
}

test "the screen counts down to no gaps" {
  play(() => {
    cup = play_cup()
    cup.change_terms(terms("February Cup", "2027-02-05", "2027-02-05"))
    office = open_gaps(cup.harbor.mia, cup)
    expect office.is_visible("There are 3 gaps.")
    for (daypart, left) in [
      (Daypart.breakfast, "There are 2 gaps."),
      (:lunch, "There is 1 gap."),
      (:late, "There are no gaps."),
    ] {
      _ = cup.harbor.work(cup.harbor.ben, cup.harbor.blues, worked("2027-02-05", daypart, 100, 1))
      expect becomes_true(15s, () => office.is_visible(left))
    }

    expect office.count(css("table")) == 0
  })
}

test "a long round's screen lists 100 dates, and says that there are earlier ones" {
  (first, count) = each(("2017-02-01", "14,711"), ("1000-01-01", "1,500,643"))
  play(() => {
    cup = play_cup()
    cup.change_terms(terms("February Cup", first, "2027-02-28"))
    office = open_gaps(cup.harbor.mia, cup)
    rows = table_rows(office)
    expect office.is_visible("There are {count} gaps.") and rows.size == 100
    expect rows[0].starts_with("Sunday, Feb 28, 2027")
    expect rows[99].starts_with("Saturday, Nov 21, 2026")
    expect office.texts(css(".alert")) == [
      "These are the latest 100 dates with gaps. There are earlier ones, which are counted too.",
    ]
  })
}

test "a closed round's gaps are the same for a crew, and are hidden from another restaurant" {
  play(() => {
    cup = play_cup()
    cup.close()
    tab = open_gaps(cup.harbor.rae, cup)
    expect tab.is_visible("There are 104 gaps.") and not tab.is_visible(crews_notice)

    oz = outsider("Oz")
    :restaurant(own_id) = oz.send(Server.restaurants.home()) else never
    for id in [cup.id, "nothing"] {
      expect oz.open_tab("/at/{own_id}/rounds/{id}/gaps").texts(css("h1"))
        == ["That round has been removed, or isn't at your restaurant."]
    }
  })
}
