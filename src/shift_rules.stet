// The checks behind the rules about shifts in `State.rules`. In each, `was` is none for a shift
// that's being added, and `now` is none for one that's being removed.
import time
import server/private_rows { Private }
import server/saved_state { Tx }
import ./rules { leads, manages }
import ./state { Round, Shift, State, Version }

// main.stet claims that only the rules get here, so this can't be used to show anyone a shift.
fn opened(stored: Private<Shift>) -> Shift {
  stored.read(private_rows.read_as(stored.owner)) else never
}

fn all_changes(before: State, after: State, rule: fn(Shift?, Shift?) -> Bool) -> Bool {
  after.shift_table()
    .all_changes(before.shift_table(), (_, was, now) => rule(was.map(opened), now.map(opened)))
}

// This is the one change to a shift's figures that isn't a leader's edit. It verifies the shift, so
// the rules about who may verify apply to it.
fn is_put_back(was: Shift?, now: Shift) -> Bool {
  was is some(earlier)
    and earlier.report != now.report
    and earlier.last_verified == now.report
    and now.status is :verified(_)
}

pub fn only_its_leader_reports(before: State, after: State, tx: Tx) -> Bool {
  after.shift_table().all_changes(before.shift_table(), (id, was, now) => {
    shift = opened(now else return true)
    is_leader = leads(before, tx, shift.crew_id)
    is_own_entry = is_leader and shift.entered_by == tx.user_id
    earlier = opened(was else return is_own_entry)
    is_same_entry = earlier.report == shift.report and earlier.entered_by == shift.entered_by
    is_old_entry =
      is_put_back(earlier, shift) and has_put_forward(before, id, shift, shift.entered_by)
    is_resubmitted = shift.status is :waiting and earlier.status is not :waiting

    earlier.crew_id == shift.crew_id
      and (is_same_entry or is_own_entry or is_old_entry)
      and (is_leader or not is_resubmitted)
  })
}

pub fn only_its_manager_reviews(before: State, after: State, tx: Tx) -> Bool {
  all_changes(before, after, (was, now) => {
    shift = now else return true
    shift.status is :waiting
      or was?.status == shift.status
      or manages(before, tx, shift.restaurant_id)
  })
}

pub fn nobody_verifies_their_own(before: State, after: State, tx: Tx) -> Bool {
  after.shift_table().all_changes(before.shift_table(), (id, was, now) => {
    shift = opened(now else return true)
    :verified(manager_id) = shift.status else return true
    was.map(opened)?.status == shift.status
      or (manager_id == tx.user_id and not has_put_forward(before, id, shift, manager_id))
  })
}

fn has_put_forward(db: State, id: Str, shift: Shift, person_id: Str) -> Bool {
  claim result == db.was_put_forward_by(person_id, id, shift.restaurant_id)

  db.history_table().all().under(id).values().any(stored => {
    step = stored.read(private_rows.read_as(shift.restaurant_id)) else return false
    step.saved_by == person_id and step.status is :waiting
  })
}

pub fn an_edit_cancels_verification(before: State, after: State) -> Bool {
  all_changes(before, after, (was, now) => {
    shift = now else return true
    was?.report == shift.report or shift.status is :waiting or is_put_back(was, shift)
  })
}

// So the figures that a manager can put back are never forgotten, or made up.
pub fn only_verifying_sets_last_verified(before: State, after: State) -> Bool {
  all_changes(before, after, (was, now) => {
    shift = now else return true
    shift.status is :verified(_)
      or shift.last_verified == (if was is some(earlier) { earlier.last_verified } else { none })
  })
}

// A manager may remove any shift that isn't verified now. Its leader may only remove one that has
// never been verified or sent back.
pub fn only_managers_remove_reviewed_shifts(before: State, after: State, tx: Tx) -> Bool {
  after.shift_table().all_changes(before.shift_table(), (id, was, now) => {
    (some(stored), none) = (was, now) else return true
    shift = opened(stored)
    if shift.status is :verified(_) { return false }
    manages(before, tx, shift.restaurant_id)
      or (leads(before, tx, shift.crew_id)
        and shift.last_verified is none
        and not has_been_sent_back(before, id, shift))
  })
}

// This goes by the history, since a leader's next save clears the status.
fn has_been_sent_back(db: State, id: Str, shift: Shift) -> Bool {
  claim result == db.was_ever_sent_back(id, shift.restaurant_id)

  db.history_table().all().under(id).values().any(stored => {
    step = stored.read(private_rows.read_as(shift.restaurant_id)) else return false
    step.status is :sent_back(_)
  })
}

// A shift that took an edited one's time would keep its verified figures from being put back.
pub fn held_times_stay_free(before: State, after: State) -> Bool {
  after.shift_table().all_changes(before.shift_table(), (id, was, now) => {
    shift = opened(now else return true)

    // Putting back is let off, since in older data two shifts may hold one time.
    if shift.status is :verified(_) { return true }
    has_stayed = was.map(opened) is some(earlier)
      and earlier.report.date == shift.report.date
      and earlier.report.daypart == shift.report.daypart

    has_stayed or not is_held_by_another(before, id, shift)
  })
}

fn is_held_by_another(db: State, id: Str, shift: Shift) -> Bool {
  claim result == db.is_held_against(id, shift.crew_id, shift.report)

  time = (shift.crew_id, shift.report.date, Int(shift.report.daypart))
  holders = db.shift_table().all_with_key(it => it.held, time).keys()
  prove every other_id: Text {
    holders.has(other_id)
      == (db.saved_shift(other_id) is some(other)
        and state.holds(other, shift.crew_id, shift.report))
  }

  // With `any` in place of this loop, the rule's proof looks past the claim, and runs out of steps.
  for holder_id in holders {
    if holder_id != id { return true }
  }

  false
}

// An edit or a sending back may take a crew past this, and older data may already be past it.
pub fn entering_keeps_the_queue_short(before: State, after: State) -> Bool {
  all_changes(before, after, (was, now) => {
    shift = now else return true
    was is not none
      or after.shift_table().count_by(it => it.unverified_of_crew, shift.crew_id) <= 200
  })
}

pub fn dates_are_possible(before: State, after: State, tx: Tx) -> Bool {
  all_changes(before, after, (was, now) => {
    shift = now else return true
    was?.report == shift.report
      or (before.restaurants.get(shift.restaurant_id) is some(restaurant)
        and shift.report.date.year >= 1000
        and shift.report.date <= restaurant.date_at(tx.now))
  })
}

pub fn closing_leaves_no_shift_out(before: State, after: State) -> Bool {
  after.rounds.all_changes(before.rounds, (_, _, now) => {
    round = now else return true
    round.closing is none or not leaves_a_shift_out(after, round)
  })
}

fn leaves_a_shift_out(db: State, round: Round) -> Bool {
  claim result == db.has_unsettled_shift(round.restaurant_id, round.terms.dates)

  (first, last) = (round.terms.dates.first, round.terms.dates.last)
  ids = db.shift_table().all_with_key(it => it.unverified, round.restaurant_id).keys()
  prove every id: Text {
    ids.has(id)
      == (db.saved_shift(id) is some(it)
        and it.restaurant_id == round.restaurant_id
        and not it.is_verified())
  }

  for id in ids {
    shift = opened(db.shift_table().get(id) else never)
    if first <= shift.report.date <= last { return true }
    if shift.last_verified is some(was) and first <= was.date <= last { return true }
  }

  false
}

// This goes by `after`, so that no change can close a round and alter its shifts at once.
pub fn closed_rounds_keep_their_shifts(before: State, after: State) -> Bool {
  all_changes(before, after, (was, now) => {
    not (was is some(earlier) and is_closed(after, earlier.restaurant_id, earlier.report.date))
      and not (now is some(shift) and is_closed(after, shift.restaurant_id, shift.report.date))
  })
}

fn is_closed(db: State, restaurant_id: Str, date: time.Date) -> Bool {
  claim result == db.is_closed_on(restaurant_id, date)

  for round in db.rounds.all_with_key(it => it.restaurant, restaurant_id).values() {
    dates = round.terms.dates
    if round.closing is not none and dates.first <= date <= dates.last { return true }
  }

  false
}

// This opens its rows by itself, since the proof of a server's start can't follow `opened`.
pub fn shifts_are_of_real_crews(before: State, after: State) -> Bool {
  after.shift_table().all_changes(before.shift_table(), (_, was, now) => {
    stored = now else return true
    shift = stored.read(private_rows.read_as(stored.owner)) else return false
    if stored.owner != shift.restaurant_id { return false }
    if was is some(old_row)
        and old_row.read(private_rows.read_as(old_row.owner)) is some(earlier)
        and earlier.crew_id == shift.crew_id
        and earlier.restaurant_id == shift.restaurant_id {
      return true
    }

    after.crews.get(shift.crew_id)?.restaurant_id == shift.restaurant_id
  })
}

pub fn each_change_is_recorded(before: State, after: State, tx: Tx) -> Bool {
  after.shift_table().all_changes(before.shift_table(), (id, _, now) => {
    shift = opened(now else return true)
    next = before.history_table().count_under(id)
    version = Version {
      saved_at: tx.now,
      saved_by: tx.user_id,
      report: shift.report,
      status: shift.status,
    }

    after.history_table().get((id, next)) == Private(shift.restaurant_id, version)
      and not before.history_table().has((id, next))
  })
}

pub fn history_is_not_rewritten(before: State, after: State) -> Bool {
  after.history_table().all_changes(before.history_table(), ((id, number), was, now) => {
    if now is none { return not after.shift_table().has(id) }
    was is none
      and number == before.history_table().count_under(id)
      and after.shift_table().has(id)
      and after.shift_table().get(id) != before.shift_table().get(id)
  })
}
