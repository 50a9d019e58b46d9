import calls { Edit }
import server/scenarios { wait }
import ../share/reports { Report }
import ./account { signed_in }
import ./act
import ./cast { add_crew, day, outsider, round_seen_by, terms, worked }
import ./february_cup { blue_breakfast, blue_dinner, cup_table, cup_terms, play_cup }
import ./main { play }
import ./shifts

with scenarios

const too_early = "A round can't be closed until 08:00 on the day after its last date."
const not_verified = "This round can't be closed while it has shifts that aren't verified."

const out_of_date =
  "The round or its standings have changed since you saw them. Look again before you close it."

test "a round in which no crew is placed closes with no winner" {
  play(() => {
    cup = play_cup()
    _ = cup.harbor.work(cup.harbor.ben, cup.harbor.blues, blue_breakfast)
    cup.change_terms(Terms { ..cup_terms, least_shifts: 5 })
    cup.close()
    expect cup.winners() == some([])
  })
}

test "every crew in first place wins, and a closed round lists just the crews that worked in it" {
  play(() => {
    cup = play_cup()
    cup.change_terms(terms("February Cup", "2027-02-01", "2027-02-08"))
    cup.close()
    expect cup.table_for(cup.period()) == ["1 Blues 0-1-0", "1 Reds 0-1-0"]
    expect cup.winners() == some(["Blues", "Reds"])
  })
}

test "a round can be closed from 08:00 at its restaurant on the day after its last date" {
  play(() => {
    // It's 23:00 on Feb 28 in Honolulu.
    cup = play_cup("Pacific/Honolulu")
    expect cup.close() fails e and e.message == too_early
    wait(8h + 59m)
    expect cup.close() fails e and e.message == too_early
    wait(1m)
    cup.close()
    expect cup.winners() == some(["Reds"])
  })
}

test "a round that ends on the calendar's last day is never over" {
  play(() => {
    cup = play_cup()
    cup.change_terms(terms("For ever", "1000-01-01", "9999-12-31"))
    expect cup.close() fails e and e.message == too_early
  })
}

test "a round doesn't close while a shift that's in it, or was edited away, isn't verified" {
  play(() => {
    cup = play_cup()
    (mia, rae, ben) = (cup.harbor.mia, cup.harbor.rae, cup.harbor.ben)
    moved = Report { ..blue_dinner, date: day("2027-01-22") }
    act.save(ben, cup.blue_dinner_id, moved)
    expect cup.close() fails e and e.message == not_verified
    expect mia.send(Server.closing.preview(cup.id)).unsettled.map(it => it.shift.id)
      == [cup.blue_dinner_id]
    expect rae.send(Server.closing.preview(cup.id)) fails e and e.kind is :forbidden
    expect rae.send(Server.closing.close(cup.result_seen())) fails e and e.kind is :forbidden
    act.put_back(mia, cup.blue_dinner_id)

    lunch_id = rae.send(Server.shifts.add(cup.harbor.reds, worked("2027-02-10", :lunch, 100, 1)))
    expect cup.close() fails e and e.message == not_verified
    act.send_back(mia, lunch_id)
    expect cup.close() fails e and e.message == not_verified
    act.remove(mia, lunch_id)

    _ = rae.send(Server.shifts.add(cup.harbor.reds, worked("2027-03-01", :breakfast, 100, 1)))
    cup.close()
    expect cup.table_for(cup.period()) == cup_table[..3] and cup.winners() == some(["Reds"])
  })
}

test "closing is refused if a record, or the round itself, has changed since it was seen" {
  play(() => {
    (cup, admin) = (play_cup(), signed_in("admin"))
    seen = cup.result_seen()
    if each(false, true) {
      id = cup.harbor.ben.send(Server.shifts.add(cup.harbor.blues, blue_breakfast))
      act.verify(admin, id)
    } else {
      cup.change_terms(Terms { ..cup_terms, name: "Winter Cup" })
    }

    expect cup.harbor.mia.send(Server.closing.close(seen)) fails e and e.message == out_of_date
    expect cup.winners() is none
  })
}

test "a new crew, a new name or a shift with no rival doesn't stop a closing" {
  play(() => {
    cup = play_cup()
    cup.change_terms(terms("February Cup", "2027-02-01", "2027-02-08"))
    seen = cup.result_seen()
    _ = add_crew(cup.harbor.id, "Silvers")
    cup.harbor.rename_reds(cup.harbor.mia, "Ambers")
    _ = cup.harbor.work(
      cup.harbor.hire("Gil", :leader, cup.golds),
      cup.golds,
      worked("2027-02-03", :lunch, 9, 0),
    )
    cup.harbor.mia.send(Server.closing.close(seen))
    expect cup.winners() == some(["Ambers", "Blues"])
  })
}

test "nobody changes, removes or closes a closed round, and an outsider can't tell that it exists" {
  play(() => {
    (cup, oz) = (play_cup(), outsider("Oz"))
    result = cup.result_seen()
    for id in [cup.id, "nothing"] {
      unknown = "That round has been removed, or isn't at your restaurant."
      expect oz.send(Server.closing.preview(id)) fails e and e.message == unknown
      expect oz.send(Server.closing.close(Seen.of(RoundResult { ..result.value, id }))) fails e
        and e.message == unknown
    }

    cup.close()
    final = "“February Cup” is closed, and its result is final."
    change = Edit.of(cup_terms, Terms { ..cup_terms, least_shifts: 1 })
    for person in [cup.harbor.mia, signed_in("admin")] {
      seen = round_seen_by(person, cup.harbor.id, cup.id)
      expect person.send(Server.rounds.update(cup.id, change)) fails e and e.message == final
      expect person.send(Server.rounds.remove(seen)) fails e and e.message == final
      expect person.send(Server.closing.close(result)) fails e and e.message == final
    }
  })
}
