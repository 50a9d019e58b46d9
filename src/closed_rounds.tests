// Once a round is closed, nothing changes its shifts or its result.
import calls { Seen }
import test_tabs { css }
import server/scenarios { kill, start }
import ../share/reports { Report }
import ./account { signed_in }
import ./act
import ./cast { add_crew, day, open_airport, terms, worked }
import ./crews
import ./february_cup { blue_dinner, blue_lunch, cup_table, january_dinner, play_cup, red_dinner }
import ./main { play }
import ./shifts
import ./periods

with scenarios

const locked = "“February Cup” is closed, so no shift in its dates can be added or changed."

fn on(date: Str, report: Report) -> Report { Report { ..report, date: day(date) } }

test "each change to a closed round's shifts is refused, and names the round" {
  play(() => {
    cup = play_cup()
    (rae, reds) = (cup.harbor.rae, cup.harbor.reds)
    cup.close()

    // The last of these is also at a time that the Reds have worked.
    for date in ["2027-02-10", "2027-02-28", "2027-02-01"] {
      expect rae.send(Server.shifts.add(reds, worked(date, :lunch, 100, 0))) fails e
        and e.message == locked
    }

    for typed in [Report { ..red_dinner, remade: 0 }, on("2027-01-22", red_dinner), red_dinner] {
      expect act.save(rae, cup.red_dinner_id, typed) fails e and e.message == locked
    }

    expect act.save(rae, cup.january_dinner_id, on("2027-02-26", january_dinner)) fails e
      and e.message == locked

    for person in [cup.harbor.mia, signed_in("admin"), cup.harbor.ben] {
      expect act.send_back(person, cup.blue_late_id) fails e and e.message == locked
      expect act.remove(person, cup.blue_late_id) fails e and e.message == locked
    }

    expect cup.table_for(cup.period()) == cup_table[..3]
  })
}

test "its shifts still count, and other dates and other restaurants carry on" {
  play(() => {
    cup = play_cup()
    february: periods.Period = some(:month(red_dinner.date.year_month()))
    as_before = (cup.table_for(february), cup.table_for(none))
    cup.close()
    expect (cup.table_for(february), cup.table_for(none)) == as_before

    act.save(cup.harbor.rae, cup.january_dinner_id, Report { ..january_dinner, remade: 1 })
    for date in ["2027-01-31", "2027-03-01"] {
      _ = cup.harbor.work(cup.harbor.rae, cup.harbor.reds, on(date, red_dinner))
    }

    airport = open_airport()
    _ = airport.jo.send(Server.shifts.add(airport.jets, red_dinner))
    expect cup.table_for(cup.period()) == cup_table[..3]
  })
}

test "a closed round's shift offers no buttons and says why, but the next one can be edited"
    with test_tabs {
  play(() => {
    cup = play_cup()
    cup.change_terms(terms("February Cup", "2027-02-01", "2027-02-08"))
    cup.close()
    (ben, address) = (cup.harbor.ben, "/at/{cup.harbor.id}/shifts")
    for person in [ben, cup.harbor.mia, signed_in("admin")] {
      tab = person.open_tab("{address}/{cup.blue_lunch_id}")
      expect tab.count(css(".shift-buttons button")) == 0
      expect tab.texts(css(".alert")) == [
        "This shift is in “February Cup”, which is closed, so nobody can edit it, send it back or remove it.",
      ]
    }

    expect ben.open_tab("{address}/{cup.blue_dinner_id}").texts(css(".shift-buttons button"))
      == ["Edit"]
    act.save(ben, cup.blue_dinner_id, Report { ..blue_dinner, remade: 0 })
    expect act.save(ben, cup.blue_lunch_id, Report { ..blue_lunch, remade: 0 }) fails e
      and e.message == locked
  })
}

test "a closed round outlasts changes to the crews and a restart, and can still be opened"
    with test_tabs {
  play(() => {
    cup = play_cup()
    cup.close()
    golds = crews.Crew { id: cup.golds, name: "Golds", color: :mustard }
    cup.harbor.mia.send(Server.crews.remove(Seen.of(golds)))
    silvers = add_crew(cup.harbor.id, "Silvers")
    cup.harbor.rename_reds(cup.harbor.mia, "Rubies")
    kill()
    start([])
    expect cup.table_for(cup.period())
      == ["1 Rubies 2-1-1", "2 Blues 0-1-3", "– Greens 2-0-0 needs 1"]
    expect cup.winners() == some(["Rubies"])

    tab = cup.harbor.ben.open_tab(cup.standings_address())
    tab.click("Blues")
    tab.click("Friday dinner, Feb 12, 2027")
    expect tab.value("Period") == cup.id and tab.texts(css("td .badge")) == ["Lost", "Lost"]
    tab.visit("/at/{cup.harbor.id}/crews/{silvers}?round={cup.id}")
    expect tab.texts(css(".score dd")) == ["–", "0", "0", "0"]
  })
}
