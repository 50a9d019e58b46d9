// The checks behind the rules about rounds in `State.rules`.
import server/saved_state { Tx }
import ./rules { manages }
import ./state { Round, State }

pub fn only_managers_run_rounds(before: State, after: State, tx: Tx) -> Bool {
  after.rounds.all_changes(
    before.rounds,
    (_, old_round, new_round) => match (old_round, new_round) {
      (some(was), some(now)) =>
        was.restaurant_id == now.restaurant_id and manages(before, tx, was.restaurant_id)
      (some(round), none) | (none, some(round)) => manages(before, tx, round.restaurant_id)
      (none, none) => true
    },
  )
}

pub fn rounds_share_no_date(before: State, after: State) -> Bool {
  after.rounds.all_changes(before.rounds, (id, was, now) => {
    round = now else return true
    was?.terms.dates == round.terms.dates or not shares_a_date(after, id, round)
  })
}

fn shares_a_date(db: State, id: Str, round: Round) -> Bool {
  claim result == db.has_round_across(id, round.restaurant_id, round.terms.dates)

  ours = round.terms.dates
  for (other_id, other) in db.rounds
      .all_with_key(it => it.restaurant, round.restaurant_id)
      .to_list() {
    theirs = other.terms.dates
    if other_id != id and theirs.first <= ours.last and ours.first <= theirs.last { return true }
  }

  false
}

pub fn rounds_close_once_they_are_over(before: State, after: State, tx: Tx) -> Bool {
  after.rounds.all_changes(before.rounds, (_, _, now) => {
    round = now else return true
    closing = round.closing else return true
    closing.closed_by == tx.user_id
      and closing.closed_at == tx.now
      and before.restaurants.get(round.restaurant_id) is some(restaurant)
      and restaurant.has_finished(round.terms.dates.last, tx.now)
  })
}

pub fn closed_rounds_stay(before: State, after: State) -> Bool {
  after.rounds.all_old_rows(before.rounds, round => round.closing is none)
}
