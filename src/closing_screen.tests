// Closing a round from the page, and how its result is then shown.
import test_tabs { BrowserTab, css }
import server/scenarios { becomes_true, kill, move_clock, start, wait }
import ../share/reports { Report }
import ../share/slots { Daypart }
import ./account { signed_in }
import ./act
import ./cast { day, open_harbor, table_rows, terms, worked }
import ./february_cup { blue_breakfast, blue_dinner, Cup, play_cup }
import ./gaps
import ./main { play }
import ./rounds
import ./shifts

with scenarios, test_tabs

fn open_closing_screen(cup: Cup) -> BrowserTab {
  tab = cup.harbor.mia.open_tab("/at/{cup.harbor.id}/rounds")
  tab.click("Close February Cup")
  tab
}

test "a manager is warned and confirms, and then everyone sees the final result" {
  play(() => {
    cup = play_cup()
    office = open_closing_screen(cup)
    expect office.texts(css(".board .percentage")) == ["62.5%", "12.5%", "100.0%"]
    office.click("Close this round")
    expect office.screen().contains("This can't be undone.") and cup.winners() is none
    office.click("Close it for good")

    result = "Final Winner: Reds Closed by Mia, Mar 1, 2027, 9:00 AM"
    expect office.texts(css(".final")) == [result] and not office.is_visible("Close this round")
    office.click("Rounds")
    expect office.count(css("td button, td .button")) == 0

    tab = cup.harbor.rae.open_tab("/at/{cup.harbor.id}/rounds")
    expect table_rows(tab)
      == ["February Cup | Feb 1, 2027 to Feb 28, 2027 | 2 | See gaps | {result}"]
    tab.click("February Cup")
    expect tab.texts(css(".final")) == [result]
    expect tab.texts(css(".board li")) == [
      "1 Reds Your crew · 3 shifts · 4 matches 2 won · 1 drawn · 1 lost 62.5%",
      "2 Blues 3 shifts · 4 matches 0 won · 1 drawn · 3 lost 12.5%",
      "– Greens 2 shifts · 2 matches Needed 1 more shift with a match 2 won · 0 drawn · 0 lost 100.0%",
    ]
  })
}

test "a closed round names each of its winners, or says that it has none" {
  (first, last, least, winners, crew_count) = each(
    ("2027-02-01", "2027-02-08", 1, "Winners: Blues, Reds", 2),
    ("2027-02-01", "2027-02-28", 5, "No winner", 3),
    ("2026-02-01", "2026-02-28", 1, "No winner", 0),
  )

  play(() => {
    cup = play_cup()
    cup.change_terms(terms("February Cup", first, last, least_shifts: least))
    cup.close()
    tab = cup.harbor.ben.open_tab(cup.standings_address())
    expect tab.texts(css(".final strong")) == [winners]
      and tab.count(css(".board li")) == crew_count
    expect tab.is_visible("No crew has a verified shift in this round.") == (crew_count == 0)
  })
}

test "the manager can go to each shift that stops a round from closing, and a leader sees none" {
  play(() => {
    cup = play_cup()
    (rae, moved) = (cup.harbor.rae, Report { ..blue_dinner, date: day("2027-01-22") })
    act.save(cup.harbor.ben, cup.blue_dinner_id, moved)
    _ = rae.send(Server.shifts.add(cup.harbor.reds, worked("2027-02-10", :lunch, 100, 1)))
    _ = rae.send(Server.shifts.add(cup.harbor.reds, worked("2027-03-01", :breakfast, 100, 1)))

    office = open_closing_screen(cup)
    expect office.is_disabled("Close this round")
      and table_rows(office) == [
        "Friday dinner Jan 22, 2027 | Blues | Friday dinner, Feb 12, 2027 | Waiting",
        "Wednesday lunch Feb 10, 2027 | Reds | – | Waiting",
      ]

    expect rae.open_tab(office.address()).is_visible("Only a manager can do that.")
    office.click("Friday dinner, Jan 22, 2027")
    office.click("Put back verified figures")
    office.back()
    office.click("Wednesday lunch, Feb 10, 2027")
    office.click("Verify")
    office.back()
    expect becomes_true(15s, () => not office.is_disabled("Close this round"))
  })
}

test "closing is offered from 08:00 at the restaurant" {
  play(() => {
    // It's 23:00 on Feb 28 in Honolulu.
    cup = play_cup("Pacific/Honolulu")
    wait(8h + 59m)
    office = open_closing_screen(cup)
    expect office.is_disabled("Close this round") and office.has_text(css(".alert"), "until 08:00")
    wait(65s)
    expect not office.is_disabled("Close this round") and office.count(css(".alert")) == 0
  })
}

test "the form, the gaps and closing all move on at 08:00, on a day when the clocks go forward" {
  play(() => {
    harbor = open_harbor("America/New_York")
    saturday = terms("Saturday", "2027-03-13", "2027-03-13")
    id = harbor.mia.send(Server.rounds.add(harbor.id, saturday))

    // That's 11:59 UTC on Mar 14, and 07:59 in New York.
    move_clock(24h * 13 + 2h + 59m)
    kitchen = harbor.rae.open_tab("/at/{harbor.id}/shifts")
    office = harbor.mia.open_tab("/at/{harbor.id}/rounds/{id}/close")
    expect kitchen.value("Date it began") == "2027-03-13" and office.is_disabled("Close this round")
    expect harbor.mia.send(Server.gaps.of_round(id)).gaps.count == 0

    wait(65s)
    expect kitchen.value("Date it began") == "2027-03-14"
    office.click("Close this round")
    expect office.screen().contains("There are 4 gaps.")
    office.click("Close it for good")
    expect office.texts(css(".final strong")) == ["No winner"]
  })
}

test "a manager whose standings change as they confirm has to look again" {
  play(() => {
    (cup, admin) = (play_cup(), signed_in("admin"))
    office = open_closing_screen(cup)
    office.click("Close this round")
    id = cup.harbor.ben.send(Server.shifts.add(cup.harbor.blues, blue_breakfast))
    act.verify(admin, id)

    // The page may have heard of the change by now, or not.
    wait(each(0s, 10s))
    office.click("Close it for good")
    expect cup.winners() is none

    wait(10s)
    expect office.texts(css(".board strong")) == ["Greens", "Reds", "Blues"]
    office.click("Close this round")
    office.click("Close it for good")
    expect cup.winners() == some(["Greens"])
  })
}

test "the confirmation counts the gaps, and one that's then filled doesn't stop the closing" {
  play(() => {
    (cup, admin) = (play_cup(), signed_in("admin"))
    office = open_closing_screen(cup)
    office.click("Close this round")
    expect office.screen().contains("There are 104 gaps.")

    lunch = worked("2027-02-10", :lunch, 100, 1)
    id = signed_in("Gus").send(Server.shifts.add(cup.greens, lunch))
    act.verify(admin, id)

    // The page may have heard of the change by now, or not.
    wait(each(0s, 10s))
    office.click("Close it for good")
    expect cup.winners() == some(["Reds"]) and cup.table_for(cup.period())[0] == "1 Reds 2-1-1"

    office.click("See this round's gaps")
    expect office.is_visible("There are 103 gaps.")
    kill()
    start([])
    office.reload()
    expect office.is_visible("There are 103 gaps.")
  })
}

test "the confirmation shows up a mistyped first date, and says if there are no gaps" {
  play(() => {
    cup = play_cup()
    cup.change_terms(terms("February Cup", "2017-02-01", "2027-02-28"))
    office = open_closing_screen(cup)
    office.click("Close this round")
    expect office.screen().contains("There are 14,711 gaps.")
    office.click("Cancel")
    office.click("See this round's gaps")
    expect office.is_visible("There are 14,711 gaps.") and cup.winners() is none

    cup.change_terms(terms("February Cup", "2027-02-05", "2027-02-05"))
    for daypart in [Daypart.breakfast, :lunch, :late] {
      _ = cup.harbor.work(cup.harbor.ben, cup.harbor.blues, worked("2027-02-05", daypart, 100, 1))
    }

    full = open_closing_screen(cup)
    full.click("Close this round")
    expect full.screen().contains("There are no gaps.")
  })
}

test "a manager whose standings change while the gaps are being counted has to look again" {
  play(() => {
    (cup, admin) = (play_cup(), signed_in("admin"))
    office = open_closing_screen(cup)
    office.set_network(:offline)
    office.click("Close this round")
    id = cup.harbor.ben.send(Server.shifts.add(cup.harbor.blues, blue_breakfast))
    act.verify(admin, id)
    expect not office.is_visible("Close it for good")

    office.set_network(:ok)
    wait(30s)
    expect office.screen().contains("There are 103 gaps.")
    office.click("Close it for good")
    expect cup.winners() is none
  })
}
