import test_tabs { css }
import server/scenarios
import ./cast { last_friday, open_harbor, table_rows, worked }
import ./main { play }
import ./small_contest { play_small_contest }

with scenarios, test_tabs

test "the week shows who leads each slot, and how busy it is" {
  play(() => {
    tab = play_small_contest().0.rae.open_tab("/")
    tab.click("The week")
    expect tab.texts(css("a.slot")) == [
      "Tuesday lunch Blues 201 orders 1.0% remade",
      "Friday lunch No rival yet 50 orders 0.0% remade",
      "Friday dinner Reds 250 orders 3.0% remade",
    ]
    expect tab.count(css(".unworked")) == 25
    expect tab.has_text(css(".rush-1"), "Friday lunch") and tab.count(css(".rush-5")) == 2
  })
}

test "a slot has its own standings, and lists its shifts by their share" {
  play(() => {
    tab = play_small_contest().0.rae.open_tab("/")
    tab.click("The week")
    tab.click(css("a[href$='friday/dinner']"))
    expect tab.texts(css(".board .percentage")) == ["87.5%", "50.0%", "0.0%"]
    expect table_rows(tab) == [
      "Friday dinner Feb 26, 2027 | Reds | 400 | 8 | 2.00% | 2 won · 0 drawn · 0 lost",
      "Friday dinner Feb 19, 2027 | Blues | 100 | 3 | 3.00% | 1 won · 1 drawn · 1 lost",
      "Friday dinner Jan 29, 2027 | Reds | 300 | 9 | 3.00% | 1 won · 1 drawn · 0 lost",
      "Friday dinner Feb 12, 2027 | Greens | 200 | 10 | 5.00% | 0 won · 0 drawn · 3 lost",
    ]
  })
}

test "two crews can share the lead in a slot" {
  play(() => {
    harbor = open_harbor()
    _ = harbor.work(harbor.rae, harbor.reds, worked(last_friday, :late, 100, 1))
    _ = harbor.work(harbor.ben, harbor.blues, worked(last_friday, :late, 200, 2))
    tab = harbor.mia.open_tab("/at/{harbor.id}/week")
    expect tab.texts(css("a.slot")) == ["Friday late night Tied 150 orders 1.0% remade"]
    expect tab.count(css(".leaders .crew-mark")) == 2
  })
}

test "the week and its slots can be narrowed to a month" {
  play(() => {
    tab = play_small_contest().0.rae.open_tab("/")
    tab.click("The week")
    tab.type("Period", "January 2027")
    expect tab.texts(css("a.slot")) == ["Friday dinner No rival yet 300 orders 3.0% remade"]
    tab.click(css("a.slot"))
    expect table_rows(tab) == ["Friday dinner Jan 29, 2027 | Reds | 300 | 9 | 3.00% | No rival yet"]
  })
}
