// The saved shifts as a claim sees them. None of this runs, so it can't show a shift to anybody.
part of state

pub spec fn inside<T: Copy + Owned>(stored: Private<T>) -> T {
  stored.read(private_rows.read_as(stored.owner)) else never
}

pub spec fn State.saved_shift(self, id: Str) -> Shift? { inside(try @shifts.row(id)) }

// Gives every restaurant's shifts, in the order of their ids.
pub spec fn State.saved_shifts(self) -> [(Text, Shift)] {
  @shifts.entries().map(((id, stored)) => (id, inside(stored)))
}

pub spec fn State.saved_history(self, shift_id: Str, restaurant_id: Str) -> [Version] {
  @history.all()
    .under(shift_id)
    .values()
    .filter(it => it.owner == restaurant_id)
    .map(it => inside(it))
}

// A shift is left waiting by whoever enters it, edits it or stands by it.
pub spec fn State.was_put_forward_by(
  self,
  person_id: Str,
  shift_id: Str,
  restaurant_id: Str,
) -> Bool {
  any step in @saved_history(shift_id, restaurant_id) {
    step.saved_by == person_id and step.status is :waiting
  }
}

pub spec fn State.was_ever_sent_back(self, shift_id: Str, restaurant_id: Str) -> Bool {
  any step in @saved_history(shift_id, restaurant_id) { step.status is :sent_back(_) }
}

// An edited shift holds the date and part of the day at which it was last verified.
pub spec fn holds(shift: Shift, crew_id: Str, report: Report) -> Bool {
  shift.crew_id == crew_id
    and shift.last_verified is some(was)
    and was != shift.report
    and was.date == report.date
    and was.daypart == report.daypart
}

pub spec fn State.is_held_against(self, shift_id: Str, crew_id: Str, report: Report) -> Bool {
  any other_id: Text {
    other_id != shift_id and @saved_shift(other_id) is some(other) and holds(other, crew_id, report)
  }
}

pub spec fn is_pending_for(shift: Shift, crew_id: Str) -> Bool {
  shift.crew_id == crew_id and shift.status is not :verified(_)
}

pub spec fn State.unverified_count(self, crew_id: Str) -> Int {
  @saved_shifts().filter(((_, shift)) => is_pending_for(shift, crew_id)).size
}

// Says whether a round other than this one has any of these dates.
pub spec fn State.has_round_across(self, round_id: Str, restaurant_id: Str, dates: Dates) -> Bool {
  any id: Text {
    id != round_id
      and @rounds.row(id) is some(round)
      and round.restaurant_id == restaurant_id
      and round.terms.dates.first <= dates.last
      and dates.first <= round.terms.dates.last
  }
}

pub spec fn State.is_closed_on(self, restaurant_id: Str, date: time.Date) -> Bool {
  has_closed_round(@rounds.contents(), restaurant_id, date)
}

// This takes just the rounds, so that a proof can see that saving a shift doesn't affect it.
spec fn has_closed_round(
  rounds: SpecMap<Text, Round>,
  restaurant_id: Str,
  date: time.Date,
) -> Bool {
  opaque

  any id: Text {
    rounds.get(id) is some(round)
      and round.restaurant_id == restaurant_id
      and round.closing is not none
      and round.terms.dates.first <= date <= round.terms.dates.last
  }
}

// `State.rules` proves this of every change.
pub spec fn State.keeps_closed_rounds_of(self, before: State) -> Bool {
  every id: Text {
    if before.rounds.row(id) is some(round) and round.closing is not none {
      @rounds.row(id) == round
    }
  }
    and every id: Text {
      if before.locks(before.saved_shift(id)) or before.locks(@saved_shift(id)) {
        identical(@saved_shift(id), before.saved_shift(id))
      }
    }
}

pub spec fn State.locks(self, saved: Shift?) -> Bool {
  saved is some(shift) and @is_closed_on(shift.restaurant_id, shift.report.date)
}

pub spec fn is_unsettled_in(shift: Shift, restaurant_id: Str, dates: Dates) -> Bool {
  shift.restaurant_id == restaurant_id
    and shift.status is not :verified(_)
    and (dates.first <= shift.report.date <= dates.last
      or (shift.last_verified is some(was) and dates.first <= was.date <= dates.last))
}

pub spec fn State.has_unsettled_shift(self, restaurant_id: Str, dates: Dates) -> Bool {
  any id: Text {
    @saved_shift(id) is some(shift) and is_unsettled_in(shift, restaurant_id, dates)
  }
}

// `State.invariants` proves that this is always so.
pub spec fn State.has_each_shifts_crew(self) -> Bool {
  every id: Text {
    if @saved_shift(id) is some(shift) {
      @crews.row(shift.crew_id)?.restaurant_id == shift.restaurant_id
    }
  }
}

pub proof fn a_new_state_is_valid() { claim State {}.has_each_shifts_crew() }

// An index is only a short cut: its walk finds what a search of all the table's entries would.
pub proof fn walk_is_a_filter<V: Exact>(
  walk: [(Text, V)],
  entries: [(Text, V)],
  is_wanted: fn((Text, V)) -> Bool,
) {
  require every j in 0..walk.size {
    every i in 0..j { walk[i].0 < walk[j].0 }
  }

  require every j in 0..entries.size {
    every i in 0..j { entries[i].0 < entries[j].0 }
  }

  require every row in walk { entries.has(row) and is_wanted(row) }
  require every row in entries {
    if is_wanted(row) { walk.map(it => it.0).has(row.0) }
  }

  claim identical(walk, entries.filter(is_wanted))

  wanted = entries.filter(is_wanted)
  prove every row in walk { wanted.has(row) }
  prove every row in wanted { walk.has(row) }
  same_members_sorted(walk, wanted, (a, b) => a.0 < b.0)
}

pub proof fn State.opening_keeps_a_filter(self, is_wanted: fn(Shift) -> Bool) {
  claim identical(
    @shifts.entries()
      .filter(((_, it)) => is_wanted(inside(it)))
      .map(((id, stored)) => (id, inside(stored))),
    @saved_shifts().filter(((_, shift)) => is_wanted(shift)),
  )
}

pub proof fn State.list_has_each_shift(self) {
  claim @saved_shifts().strictly_sorted((x, y) => x.0 < y.0)
  claim every row in @saved_shifts() { identical(@saved_shift(row.0), some(row.1)) }
  claim every id: Text {
    if @saved_shift(id) is some(shift) { @saved_shifts().has((id, shift)) }
  }
}

pub proof fn State.rows_count_the_unverified(
  self,
  rows: SpecMap<Text, Private<Shift>>,
  crew_id: Str,
) {
  require every id: Text {
    rows.has(id) == (@saved_shift(id) is some(shift) and is_pending_for(shift, crew_id))
  }

  claim rows.size() == @unverified_count(crew_id)

  ids = rows.keys()
  pending = @saved_shifts().filter(((_, shift)) => is_pending_for(shift, crew_id))
  @list_has_each_shift()
  prove pending.strictly_sorted((x, y) => x.0 < y.0)
  pigeonhole(pending, row => row.0, ids)
  prove every id in ids { @saved_shift(id) is some(shift) and pending.has((id, shift)) }
  pigeonhole(ids, id => id, pending.map(row => row.0))
}
