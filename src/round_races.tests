// Calls that arrive together, about one round.
import calls { Edit }
import tasks
import server/scenarios { Reply, wait }
import ../share/reports { Report }
import ./account { signed_in }
import ./cast { day, open_harbor, round_seen_by, seen_by, terms }
import ./closing
import ./february_cup { blue_breakfast, cup_table, cup_terms, january_dinner, play_cup, red_dinner }
import ./main { play }
import ./reviews
import ./rounds { Terms }
import ./shifts

with scenarios

type Change = edit_figures | move_out | move_in | enter | send_back | change_round | remove_round

fn is_accepted(reply: Reply) -> Bool {
  expect reply.status() < 500
  reply.status() == 200
}

test "of a closing and a change to its round that arrive together, exactly one is accepted" {
  set_time_limit(5m)
  (change, delays) = (each(Change.all), each([0, 0], [0, 1], [1, 0]))
  play(() => {
    (cup, admin) = (play_cup(), signed_in("admin"))
    (mia, rae) = (cup.harbor.mia, cup.harbor.rae)
    (result, late) = (cup.result_seen(), seen_by(admin, cup.blue_late_id))
    round = round_seen_by(admin, cup.harbor.id, cup.id)
    (flattering, moved_out, moved_in) = (
      Edit.of(red_dinner, Report { ..red_dinner, remade: 0 }),
      Edit.of(red_dinner, Report { ..red_dinner, date: day("2027-01-22") }),
      Edit.of(january_dinner, Report { ..january_dinner, date: day("2027-02-26") }),
    )

    easier = Edit.of(cup_terms, Terms { ..cup_terms, least_shifts: 1 })
    replies = tasks.map_index(2, i => {
      wait(1ms * delays[i])
      if i == 0 { return mia.post_call(Server.closing.close(result)) }
      match change {
        :edit_figures => rae.post_call(Server.shifts.update(cup.red_dinner_id, flattering))
        :move_out => rae.post_call(Server.shifts.update(cup.red_dinner_id, moved_out))
        :move_in => rae.post_call(Server.shifts.update(cup.january_dinner_id, moved_in))
        :enter => rae.post_call(Server.shifts.add(cup.harbor.reds, blue_breakfast))
        :send_back => admin.post_call(Server.reviews.send_back(late, "Count again."))
        :change_round => admin.post_call(Server.rounds.update(cup.id, easier))
        :remove_round => admin.post_call(Server.rounds.remove(round))
      }
    })

    expect replies.count(is_accepted) == 1
    is_closed = rae.send(Server.rounds.list(cup.harbor.id)).any(it => it.final is not none)
    expect is_closed == is_accepted(replies[0])
    if is_closed {
      expect cup.table_for(cup.period()) == cup_table[..3] and cup.winners() == some(["Reds"])
    }
  })
}

test "of three rounds that are set up at once and share a date, just one is accepted" {
  play(() => {
    harbor = open_harbor()
    managers = [harbor.mia, harbor.hire("Max", :manager, none), signed_in("admin")]
    replies = tasks.map_index(3, i => {
      round = terms("Round {i}", "2027-0{i + 1}-01", "2027-03-01")
      managers[i].post_call(Server.rounds.add(harbor.id, round))
    })

    expect replies.count(is_accepted) == 1
    expect harbor.rae.send(Server.rounds.list(harbor.id)).size == 1
  })
}
