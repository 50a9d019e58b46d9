import test_tabs { BrowserTab, css }
import server/scenarios { becomes_true, kill, start }
import ./act
import ./cast { open_harbor, table_rows, worked }
import ./main { play }
import ./small_contest { play_small_contest }

with scenarios, test_tabs

fn percentages(tab: BrowserTab) -> List<Text> { tab.texts(css(".board .percentage")) }

test "the standings show each crew's place, record and winning percentage" {
  play(() => {
    (harbor, _) = play_small_contest()
    tab = harbor.ben.open_tab("/")
    expect tab.is_visible("Winning percentages, from 6 matches among 7 verified shifts")
    expect tab.texts(css(".board li")) == [
      "1 Reds 3 shifts · 5 matches 3 won · 1 drawn · 1 lost 70.0%",
      "2 Blues Your crew · 3 shifts · 4 matches 2 won · 1 drawn · 1 lost 62.5%",
      "3 Greens 1 shift · 3 matches 0 won · 0 drawn · 3 lost 0.0%",
      "– Golds 0 shifts · 0 matches No rival yet –",
    ]
    expect tab.attribute(css(".first .record-bar"), "viewBox") == "0 0 5 1"
    expect tab.attribute(css(".first .win"), "width") == "3"
    expect ["x", "width"].map(name => tab.attribute(css(".first .draw"), name) else "")
      == ["3", "1"]

    expect tab.texts(css(".results li"))[..3] == [
      "Reds remade 2.00% Friday dinner, Feb 26, 2027 2 won · 0 drawn · 0 lost",
      "Blues remade 0.00% Friday lunch, Feb 26, 2027 No rival yet",
      "Blues remade 1.00% Tuesday lunch, Feb 23, 2027 1 won · 0 drawn · 0 lost",
    ]
  })
}

test "those who can see an unverified shift get the same standings, even after a restart" {
  play(() => {
    (harbor, _) = play_small_contest()
    asking = Server.standings.overview(harbor.id, none)
    as_a_rival_sees_it = harbor.ben.send(asking)
    kill()
    start([])
    expect harbor.rae.send(asking) == as_a_rival_sees_it
    expect harbor.mia.send(asking) == as_a_rival_sees_it
  })
}

test "a month compares only its own shifts" {
  play(() => {
    tab = play_small_contest().0.rae.open_tab("/")
    expect tab.texts(css(".period option")) == ["All time", "February 2027", "January 2027"]
    tab.type("Period", "February 2027")
    expect percentages(tab) == ["66.7%", "66.7%", "0.0%", "–"]
    expect tab.texts(css(".board .place")) == ["1", "1", "3", "–"]
    tab.type("Period", "January 2027")
    expect percentages(tab) == ["–", "–", "–", "–"]
  })
}

test "an edit takes a shift out of everyone's standings until it's verified again" {
  play(() => {
    (harbor, id) = play_small_contest()
    tab = harbor.ben.open_tab("/")
    worst_dinner = worked("2027-02-26", :dinner, 400, 80)
    act.save(harbor.rae, id, worst_dinner)
    expect becomes_true(15s, () => percentages(tab) == ["83.3%", "50.0%", "0.0%", "–"])
    act.verify(harbor.mia, id)
    expect becomes_true(15s, () => percentages(tab) == ["87.5%", "33.3%", "30.0%", "–"])
    expect tab.texts(css(".board strong")) == ["Blues", "Greens", "Reds", "Golds"]
  })
}

test "a new restaurant's crews have no place and no percentage" {
  play(() => {
    tab = open_harbor().rae.open_tab("/")
    expect percentages(tab) == ["–", "–"] and tab.count(css(".board .first")) == 0
    expect tab.is_visible("Shifts appear here once they're verified.")
  })
}

test "a crew's screen shows how its percentage adds up, by rival and by shift" {
  play(() => {
    tab = play_small_contest().0.rae.open_tab("/")
    tab.click("Blues")
    expect percentages(tab) == ["62.5%"]
    expect tab.is_visible("2 wins and half of 1 draw, out of 4 matches")
    expect tab.texts(css(".rivalries li")) == [
      "Against Greens 100.0% 1 won · 0 drawn · 0 lost",
      "Against Reds 50.0% 1 won · 1 drawn · 1 lost",
    ]
    expect table_rows(tab) == [
      "Friday lunch Feb 26, 2027 | 50 | 0 | 0.00% | No rival yet",
      "Tuesday lunch Feb 23, 2027 | 301 | 3 | 1.00% | 1 won · 0 drawn · 0 lost",
      "Friday dinner Feb 19, 2027 | 100 | 3 | 3.00% | 1 won · 1 drawn · 1 lost",
    ]
  })
}

test "a crew's screen keeps the month, and says so if the crew has no matches" {
  play(() => {
    tab = play_small_contest().0.rae.open_tab("/")
    tab.type("Period", "February 2027")
    tab.click("Reds")
    expect tab.texts(css(".score dd")) == ["1", "2", "0", "1"] and table_rows(tab).size == 2
    tab.back()
    tab.click("Golds")
    expect tab.texts(css(".score dd")) == ["–", "0", "0", "0"]
    expect tab.is_visible("It takes a rival in the same slot to play a match.")
  })
}
