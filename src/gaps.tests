import server/scenarios { TestClient, wait }
import ../share/reports { Report }
import ./account { signed_in }
import ./act
import ./cast { day, open_airport, terms, worked }
import ./february_cup { blue_breakfast, blue_lunch, cup_table, play_cup }
import ./main { play }
import ./shifts

with scenarios

const all_day: List<Daypart> = [:breakfast, :lunch, :dinner, :late]

fn gaps_for(person: TestClient, round_id: Str) -> Gaps {
  person.send(Server.gaps.of_round(round_id)).gaps
}

fn Gaps.on(self, date: Str) -> List<Daypart> {
  @latest.first_where(it => it.date == day(date))?.missing else []
}

test "a shift fills its gap from when it's entered until it's removed, and no result changes" {
  play(() => {
    cup = play_cup()
    mia = cup.harbor.mia
    expect gaps_for(mia, cup.id).count == 104

    id = cup.harbor.ben.send(Server.shifts.add(cup.harbor.blues, blue_breakfast))
    gaps = gaps_for(mia, cup.id)
    expect gaps.count == 103 and gaps.on("2027-02-16") == [:lunch, :dinner, :late]
    expect cup.table_for(cup.period()) == cup_table

    act.send_back(mia, id)
    expect gaps_for(mia, cup.id) == gaps
    act.remove(mia, id)
    expect gaps_for(mia, cup.id).count == 104
  })
}

test "a rival's shift only fills its gap for a crew once it's verified" {
  play(() => {
    cup = play_cup()
    (mia, rae, ben) = (cup.harbor.mia, cup.harbor.rae, cup.harbor.ben)
    (admin, blue) = (signed_in("admin"), cup.harbor.hire("Bo", :member, cup.harbor.blues))
    before = gaps_for(rae, cup.id)
    id = ben.send(Server.shifts.add(cup.harbor.blues, blue_breakfast))
    expect [admin, ben, blue].all(person => gaps_for(person, cup.id).count == 103)
    expect gaps_for(rae, cup.id) == before

    act.send_back(mia, id)
    expect gaps_for(rae, cup.id) == before
    act.verify(mia, id)
    expect gaps_for(rae, cup.id).count == 103
  })
}

test "two shifts at one time fill one gap, and a shift that's moved leaves one" {
  play(() => {
    cup = play_cup()
    (mia, ben) = (cup.harbor.mia, cup.harbor.ben)
    _ = cup.harbor.work(cup.harbor.rae, cup.harbor.reds, worked("2027-02-12", :dinner, 100, 1))
    expect gaps_for(mia, cup.id).count == 104

    moved = Report { ..blue_lunch, date: day("2027-01-25") }
    act.save(ben, cup.blue_lunch_id, moved)
    gaps = gaps_for(mia, cup.id)
    expect gaps.count == 105 and gaps.on("2027-02-08") == all_day

    act.put_back(mia, cup.blue_lunch_id)
    expect gaps_for(mia, cup.id).count == 104
  })
}

test "a date has gaps from 08:00 at the restaurant on the next day" {
  play(() => {
    // It's 23:00 on Feb 28 in Honolulu.
    cup = play_cup("Pacific/Honolulu")
    mia = cup.harbor.mia
    march = mia.send(Server.rounds.add(cup.harbor.id, terms("March", "2027-03-01", "2027-03-31")))
    no_gaps = Gaps { count: 0, latest: [], has_earlier: false }
    gaps = gaps_for(mia, cup.id)
    expect gaps.count == 101 and gaps.latest[0].date == day("2027-02-27")
    expect gaps_for(mia, march) == no_gaps

    wait(8h + 59m)
    expect gaps_for(mia, cup.id) == gaps
    wait(1m)
    expect gaps_for(mia, cup.id).count == 104 and gaps_for(mia, march) == no_gaps
    wait(23h + 59m)
    expect gaps_for(mia, march) == no_gaps
    wait(1m)
    expect gaps_for(mia, march).count == 4 and gaps_for(mia, cup.id).count == 104
  })
}

test "a long round lists its latest 100 dates, and counts every gap" {
  play(() => {
    cup = play_cup()
    for (first, last, count, has_earlier) in [
      ("2026-11-21", "2027-02-28", 391, false),
      ("2026-11-20", "2027-02-28", 395, true),
      ("2017-02-01", "2027-02-28", 14_711, true),
      ("1000-01-01", "2027-02-28", 1_500_643, true),
      ("1000-01-01", "9999-12-31", 1_500_643, true),
    ] {
      cup.change_terms(terms("February Cup", first, last))
      gaps = gaps_for(cup.harbor.mia, cup.id)
      expect gaps.count == count and gaps.has_earlier == has_earlier
      expect gaps.latest.map(it => it.date)
        == day("2026-11-21").through(day("2027-02-28")).reversed()
    }
  })
}

test "a date with no gaps isn't one of the 100, and isn't an earlier one" {
  play(() => {
    cup = play_cup()
    for date in ["2026-11-19", "2026-12-25"] {
      for daypart in all_day {
        _ = cup.harbor.rae.send(Server.shifts.add(cup.harbor.reds, worked(date, daypart, 9, 0)))
      }
    }

    cup.change_terms(terms("February Cup", "2026-11-19", "2027-02-28"))
    gaps = gaps_for(cup.harbor.mia, cup.id)
    expect gaps.count == 391 and gaps.latest.size == 100 and not gaps.has_earlier
    expect gaps.latest[99].date == day("2026-11-20")
  })
}

test "another restaurant's shift fills no gap, and its manager can't tell that the round exists" {
  play(() => {
    (cup, airport) = (play_cup(), open_airport())
    _ = airport.work(worked("2027-02-10", :lunch, 100, 1))
    expect [cup.harbor.mia, signed_in("admin")].all(it => gaps_for(it, cup.id).count == 104)

    for id in [cup.id, "nothing"] {
      expect gaps_for(airport.oz, id) fails e
        and e.kind is :not_found
        and e.message == "That round has been removed, or isn't at your restaurant."
    }
  })
}
