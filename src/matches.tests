import test_tabs { css }
import server/scenarios
import ./act
import ./cast { table_rows, worked }
import ./main { play }
import ./small_contest { play_small_contest }

with scenarios, test_tabs

test "a shift lists each match, with both shares drawn to one scale" {
  play(() => {
    tab = play_small_contest().0.ben.open_tab("/")
    tab.click("Blues")
    tab.click("Friday dinner, Feb 19, 2027")
    expect tab.texts(css(".stats dd")) == ["100", "3", "3.00%", "50.0%", "1 won · 1 drawn · 1 lost"]
    expect table_rows(tab) == [
      "Reds Feb 26, 2027 | 3.00% 3 of 100 | 2.00% 8 of 400 | Lost",
      "Greens Feb 12, 2027 | 3.00% 3 of 100 | 5.00% 10 of 200 | Won",
      "Reds Jan 29, 2027 | 3.00% 3 of 100 | 3.00% 9 of 300 | Drawn",
    ]
    for (color, length) in [("blueberry", "60"), ("tomato", "40")] {
      expect tab.attribute(css("tbody tr:first-child .color-{color} rect"), "width") == length
    }

    tab.type("Period", "February 2027")
    expect tab.texts(css("td .badge")) == ["Lost", "Won"]
    tab.type("Period", "January 2027")
    expect tab.is_visible("This shift wasn't worked in January 2027.")
    expect tab.texts(css(".stats dd"))[3] == "–"
  })
}

test "a close match shows as many decimals as it takes to see who won" {
  play(() => {
    tab = play_small_contest().0.rae.open_tab("/")
    tab.click("Reds")
    tab.click("Tuesday lunch, Feb 16, 2027")
    expect table_rows(tab) == ["Blues Feb 23, 2027 | 1.000% 1 of 100 | 0.997% 3 of 301 | Lost"]
  })
}

test "a shift that has no matches says why" {
  play(() => {
    (harbor, id) = play_small_contest()
    tab = harbor.rae.open_tab("/")
    tab.click("Blues")
    tab.click("Friday lunch, Feb 26, 2027")
    expect tab.has_text(css(".empty"), "neither a win nor a loss")

    act.save(harbor.rae, id, worked("2027-02-26", :dinner, 400, 0))
    tab.visit("/at/{harbor.id}/shifts/{id}")
    expect tab.is_visible("This shift plays no matches until a manager verifies it.")
    expect harbor.ben.send(Server.matches.of_shift(id, none)) fails e and e.kind is :not_found
  })
}
