// The saved shifts as a claim sees them. None of this runs, so it can't show a shift to anybody.
part of state

pub spec fn inside<T: Copy + Owned>(stored: Private<T>) -> T {
  stored.read(private_rows.read_as(stored.owner)) else never
}

pub spec fn State.saved_shift(self, id: Str) -> Shift? { inside(try @shifts.row(id)) }

// Gives every restaurant's shifts, in the order of their ids.
pub spec fn State.saved_shifts(self) -> [(Text, Shift)] {
  @shifts.entries().map(((id, stored)) => (id, inside(stored)))
}

pub spec fn State.saved_history(self, shift_id: Str, restaurant_id: Str) -> [Version] {
  @history.all()
    .under(shift_id)
    .values()
    .filter(it => it.owner == restaurant_id)
    .map(it => inside(it))
}

// An index is only a short cut: its walk finds what a search of the whole table would.
pub proof fn State.walk_is_a_filter(
  self,
  rows: [(Text, Private<Shift>)],
  is_wanted: fn(Shift) -> Bool,
) {
  require every j in 0..rows.size {
    every i in 0..j { rows[i].0 < rows[j].0 }
  }

  require every (id, stored) in rows {
    identical(@shifts.row(id), some(stored)) and is_wanted(inside(stored))
  }

  require every (id, stored) in @shifts.entries() {
    if is_wanted(inside(stored)) { rows.map(row => row.0).has(id) }
  }

  claim rows.map(((id, stored)) => (id, inside(stored)))
    == @saved_shifts().filter(((_, shift)) => is_wanted(shift))

  wanted = @shifts.entries().filter(((_, stored)) => is_wanted(inside(stored)))
  prove every row in rows { wanted.has(row) }
  prove every row in wanted { rows.has(row) }
  same_members_sorted(rows, wanted, (a, b) => a.0 < b.0)
}
