import test_tabs { css }
import server/scenarios { becomes_true, wait }
import ./account { signed_in }
import ./cast { day, outsider, round_seen_by, table_rows, terms }
import ./february_cup { play_cup }
import ./main { play }
import ./restaurants
import ./rounds
import ./standings

with scenarios, test_tabs

test "a round changes nothing about a month, or about all time" {
  play(() => {
    cup = play_cup()
    expect cup.table_for(some(:month(day("2027-02-01").year_month())))
      == ["1 Greens 2-0-0", "2 Reds 2-1-1", "3 Blues 0-1-3", "– Golds 0-0-0"]
    expect cup.table_for(none)
      == ["1 Greens 2-1-0", "2 Reds 3-2-1", "3 Blues 0-1-4", "– Golds 0-0-0"]
  })
}

test "links keep a round, from the standings down to a match, and it compares only its shifts" {
  play(() => {
    cup = play_cup()
    tab = cup.harbor.ben.open_tab("/")
    expect tab.texts(css(".period option"))
      == ["All time", "February Cup", "February 2027", "January 2027"]
    tab.type("Period", "February Cup")
    expect tab.is_visible("Winning percentages, from 5 matches among 8 verified shifts")
    tab.click("Reds")
    expect table_rows(tab) == [
      "Sunday late night Feb 21, 2027 | 60 | 0 | 0.00% | 1 won · 0 drawn · 0 lost",
      "Friday dinner Feb 5, 2027 | 200 | 4 | 2.00% | 1 won · 0 drawn · 1 lost",
      "Monday lunch Feb 1, 2027 | 100 | 2 | 2.00% | 0 won · 1 drawn · 0 lost",
    ]

    tab.click("Against Blues")
    tab.click("Friday dinner, Feb 12, 2027")
    expect tab.value("Period") == cup.id and tab.texts(css("td .badge")) == ["Lost", "Lost"]
    tab.type("Period", "All time")
    expect tab.texts(css("td .badge")) == ["Lost", "Lost", "Lost"]
    tab.visit("/at/{cup.harbor.id}/shifts/{cup.january_dinner_id}?round={cup.id}")
    expect tab.is_visible("This shift wasn't worked in February Cup.")
    tab.type("Period", "January 2027")
    expect tab.address().ends_with("{cup.january_dinner_id}?month=2027-01")
  })
}

test "the week and its slots can be narrowed to a round, whose least number doesn't apply there" {
  play(() => {
    cup = play_cup()
    tab = cup.harbor.ben.open_tab("/at/{cup.harbor.id}/week")
    tab.type("Period", "February Cup")
    expect tab.texts(css(".leaders")) == ["Tied", "No rival yet", "Greens", "Reds"]
    tab.click(css(".slot .leaders strong", text: "Greens"))
    expect tab.texts(css(".board li")) == [
      "1 Greens 1 shift · 2 matches 2 won · 0 drawn · 0 lost 100.0%",
      "2 Reds 1 shift · 2 matches 1 won · 0 drawn · 1 lost 50.0%",
      "3 Blues Your crew · 1 shift · 2 matches 0 won · 0 drawn · 2 lost 0.0%",
    ]
  })
}

test "at another restaurant, a round is answered like one that doesn't exist" {
  play(() => {
    (cup, oz) = (play_cup(), outsider("Oz"))
    :restaurant(own_id) = oz.send(Server.restaurants.home()) else never
    for person in [oz, signed_in("admin")] {
      for id in [cup.id, "nothing"] {
        expect person.send(Server.standings.overview(own_id, some(:round(id)))) fails e
          and e.message == "That round has been removed, or isn't at your restaurant."
      }
    }
  })
}

test "the standings open on today's round while there is one, and all time can still be chosen" {
  play(() => {
    harbor = play_cup().harbor
    all_time = "Winning percentages, from 7 matches among 9 verified shifts"
    tab = harbor.ben.open_tab("/")
    expect tab.value("Period") == "" and tab.is_visible(all_time)

    id = harbor.mia.send(Server.rounds.add(harbor.id, terms("March", "2027-03-01", "2027-03-31")))
    tab.reload()
    expect tab.value("Period") == id
    expect tab.texts(css(".round-summary"))
      == ["March Mar 1, 2027 to Mar 31, 2027 · A place takes 1 shift with a match"]
    tab.click("Reds")
    expect tab.value("Period") == id and tab.texts(css(".score dd")) == ["–", "0", "0", "0"]
    tab.back()

    tab.type("Period", "All time")
    tab.reload()
    expect tab.value("Period") == "" and tab.is_visible(all_time)
    tab.click("Reds")
    expect tab.texts(css(".score dd")) == ["2", "3", "2", "1"]
    tab.visit("/at/{harbor.id}?month=2027-01")
    expect tab.is_visible("Winning percentages, from 0 matches among 1 verified shift")

    tab.visit("/")
    harbor.mia.send(Server.rounds.remove(round_seen_by(harbor.mia, harbor.id, id)))
    expect becomes_true(15s, () => tab.is_visible(all_time))
    tab.visit("/at/{harbor.id}?round={id}")
    expect tab.is_visible("That round has been removed, or isn't at your restaurant.")
    tab.type("Period", "All time")
    expect tab.is_visible(all_time)
  })
}

test "today's round goes by the restaurant's date, and its latest shifts' links keep it" {
  play(() => {
    // It's 23:00 on Feb 28 in Honolulu.
    cup = play_cup("Pacific/Honolulu")
    tab = cup.harbor.ben.open_tab("/")
    tab.click(css(".results a", text: "Blues remade 3.00% Friday dinner, Feb 12, 2027"))
    expect tab.value("Period") == cup.id and tab.texts(css("td .badge")) == ["Lost", "Lost"]
    wait(1h)
    tab.visit("/")
    expect tab.value("Period") == ""
  })
}

test "the standings stay on the screen in an outage, and a period that's chosen then comes after it" {
  play(() => {
    tab = play_cup().harbor.ben.open_tab("/")
    tab.set_network(:offline)
    wait(2m)
    expect tab.texts(css(".board strong")) == ["Greens", "Reds", "Blues", "Golds"]
    tab.type("Period", "February Cup")
    wait(2m)
    tab.set_network(:ok)
    expect becomes_true(
      2m,
      () => tab.texts(css(".board strong")) == ["Reds", "Blues", "Greens", "Golds"],
    )
  })
}
