// A crew has a place in a round just when enough of its shifts have played a match.
import test_tabs { css }
import server/scenarios
import ./act
import ./february_cup { blue_breakfast, cup_table, cup_terms, play_cup }
import ./main { play }
import ./rounds { Terms }
import ./shifts

with scenarios, test_tabs

test "a crew with too few shifts comes after those that are placed, and its own screen agrees" {
  play(() => {
    cup = play_cup()
    tab = cup.harbor.ben.open_tab(cup.standings_address())
    expect tab.texts(css(".board li")) == [
      "1 Reds 3 shifts · 4 matches 2 won · 1 drawn · 1 lost 62.5%",
      "2 Blues Your crew · 3 shifts · 4 matches 0 won · 1 drawn · 3 lost 12.5%",
      "– Greens 2 shifts · 2 matches Needs 1 more shift with a match 2 won · 0 drawn · 0 lost 100.0%",
      "– Golds 0 shifts · 0 matches Needs 2 more shifts with a match No rival yet –",
    ]

    for (name, shown) in [
      ("Reds", "62.5% | 1 | 2 | 1 | 1"),
      ("Blues", "12.5% | 2 | 0 | 1 | 3"),
      ("Greens", "100.0% | Needs 1 more shift with a match for a place | – | 2 | 0 | 0"),
      ("Golds", "– | Needs 2 more shifts with a match for a place | – | 0 | 0 | 0"),
    ] {
      tab.click(name)
      expect tab.texts(css(".score .percentage, .score .shortfall, .score dd")).join(" | ") == shown
      tab.back()
    }
  })
}

test "a rival's shift can earn a crew its place, and the least number changes no record" {
  play(() => {
    cup = play_cup()
    (mia, ben) = (cup.harbor.mia, cup.harbor.ben)
    id = ben.send(Server.shifts.add(cup.harbor.blues, blue_breakfast))
    expect cup.table_for(cup.period()) == cup_table

    act.verify(mia, id)
    expect cup.table_for(cup.period())
      == ["1 Greens 3-0-0", "2 Reds 2-1-1", "3 Blues 0-1-4", "– Golds 0-0-0 needs 2"]

    cup.change_terms(Terms { ..cup_terms, least_shifts: 4 })
    expect cup.table_for(cup.period())[0] == "1 Blues 0-1-4"

    cup.change_terms(Terms { ..cup_terms, least_shifts: 5 })
    expect cup.table_for(cup.period()) == [
      "– Blues 0-1-4 needs 1",
      "– Reds 2-1-1 needs 2",
      "– Greens 3-0-0 needs 3",
      "– Golds 0-0-0 needs 5",
    ]
  })
}
