// Proves that no reply depends on a shift that its caller may not see. Nothing calls this code.
import calls { Edit, Seen }
import extra/data_table { Query }
import server/backend { Now, Tx, User }
import ../share/reports { Report }
import ../share/slots { Slot }
import ./access { is_insider, may_see, Viewer, viewer_for, visible_at, writer_for }
import ./closing
import ./crews
import ./gaps
import ./history
import ./matches
import ./periods { Period }
import ./promises { SeenShift }
import ./reviews
import ./rounds
import ./scoreboard { Scoreboard }
import ./shift_lists
import ./shifts
import ./standings
import ./state { Note, Shift, State }
import ./week

spec fn shift_in_view(db: State, viewer: Viewer, id: Str) -> Shift? {
  if db.saved_shift(id) is some(shift) and may_see(viewer, shift) { shift } else { none }
}

// The two may differ in any shifts and histories that are hidden from the viewer.
spec fn look_alike(a: State, b: State, viewer: Viewer) -> Bool {
  a.has_each_shifts_crew()
    and b.has_each_shifts_crew()
    and identical(a.names, b.names)
    and identical(a.restaurants, b.restaurants)
    and identical(a.crews, b.crews)
    and identical(a.postings, b.postings)
    and identical(a.rounds, b.rounds)
    and every id: Text {
      identical(shift_in_view(a, viewer, id), shift_in_view(b, viewer, id))
    }
    and every id: Text {
      if a.saved_shift(id) is some(shift) and is_insider(viewer, shift) {
        identical(
          a.saved_history(id, shift.restaurant_id),
          b.saved_history(id, shift.restaurant_id),
        )
      }
    }
}

type Reply<T, E> = answered(T) | refused(E)

inline fn reply<T, E>(call: fn() -> T fails E) -> Reply<T, E> {
  :answered(call() catch refusal { return :refused(refusal) })
}

pub type Same = ProofOnly<Bool>

inline fn agree<T, E>(a: State, b: State, ask: fn(State) -> T fails E) -> Same fails nothing {
  (from_a, from_b) = (reply(() => ask(a)), reply(() => ask(b)))
  proof_only(identical(from_a, from_b))
}

inline fn agree_on_change<T, E>(
  edit a: State,
  edit b: State,
  tx: Tx,
  change: fn(edit State, edit Tx) -> T fails E,
) -> Same fails nothing {
  var tx_a = copy tx, tx_b = copy tx

  // allow(lost-edit): only the replies are compared, and nothing is saved.
  (from_a, from_b) =
    (reply(() => change(edit a, edit tx_a)), reply(() => change(edit b, edit tx_b)))
  proof_only(identical(from_a, from_b))
}

// ## Every query that reaches the shifts. Add each new one here.

pub fn one_shift(a: State, b: State, user: User, id: Text) -> Same {
  proved require look_alike(a, b, viewer_for(a, user))
  claim result

  agree(a, b, db => shift_lists.one(user, db, id))
}

pub fn shift_history(a: State, b: State, user: User, id: Text) -> Same {
  proved require look_alike(a, b, viewer_for(a, user))
  claim result

  agree(a, b, db => history.of_shift(user, db, id))
}

pub fn shift_matches(a: State, b: State, user: User, id: Text, period: Period) -> Same {
  proved require look_alike(a, b, viewer_for(a, user))
  claim result

  proof lists_look_alike(a, b, viewer_for(a, user))
  spec place = a.saved_shift(id)?.restaurant_id else ""
  proof list_looks_alike(a, b, viewer_for(a, user), place)
  prove identical(
    shift_in_view(a, viewer_for(a, user), id),
    shift_in_view(b, viewer_for(a, user), id),
  )
  agree(a, b, db => matches.of_shift(user, db, id, period))
}

pub fn queue(a: State, b: State, user: User, id: Text) -> Same {
  proved require look_alike(a, b, viewer_for(a, user))
  claim result

  proof lists_look_alike(a, b, viewer_for(a, user))
  proof histories_look_alike(a, b, viewer_for(a, user))
  agree(a, b, db => reviews.queue(user, db, id))
}

pub fn to_do(a: State, b: State, user: User, id: Text) -> Same {
  proved require look_alike(a, b, viewer_for(a, user))
  claim result

  proof lists_look_alike(a, b, viewer_for(a, user))
  proof histories_look_alike(a, b, viewer_for(a, user))
  agree(a, b, db => reviews.to_do(user, db, id))
}

pub fn log(a: State, b: State, user: User, id: Text, query: Query) -> Same {
  proved require look_alike(a, b, viewer_for(a, user))
  claim result

  proof lists_look_alike(a, b, viewer_for(a, user))
  proof histories_look_alike(a, b, viewer_for(a, user))
  agree(a, b, db => shift_lists.log(user, db, id, query))
}

pub fn overview(a: State, b: State, user: User, id: Text, period: Period) -> Same {
  proved require look_alike(a, b, viewer_for(a, user))
  claim result

  proof lists_look_alike(a, b, viewer_for(a, user))
  agree(a, b, db => standings.overview(user, db, id, period))
}

pub fn crew_sheet(a: State, b: State, user: User, id: Text, period: Period) -> Same {
  proved require look_alike(a, b, viewer_for(a, user))
  claim result

  proof lists_look_alike(a, b, viewer_for(a, user))
  agree(a, b, db => standings.crew_sheet(user, db, id, period))
}

pub fn months(a: State, b: State, user: User, id: Text) -> Same {
  proved require look_alike(a, b, viewer_for(a, user))
  claim result

  proof lists_look_alike(a, b, viewer_for(a, user))
  agree(a, b, db => standings.months(user, db, id))
}

pub fn summaries(a: State, b: State, user: User, id: Text, period: Period) -> Same {
  proved require look_alike(a, b, viewer_for(a, user))
  claim result

  proof lists_look_alike(a, b, viewer_for(a, user))
  agree(a, b, db => week.summaries(user, db, id, period))
}

pub fn slot_sheet(a: State, b: State, user: User, id: Text, slot: Slot, period: Period) -> Same {
  proved require look_alike(a, b, viewer_for(a, user))
  claim result

  proof list_looks_alike(a, b, viewer_for(a, user), id)
  agree(a, b, db => week.slot_sheet(user, db, id, slot, period))
}

pub fn closing_preview(a: State, b: State, user: User, id: Text) -> Same {
  proved require look_alike(a, b, viewer_for(a, user))
  claim result

  // The whole is too long for one search, so this compares each part first.
  viewer = viewer_for(a, user)
  if a.rounds.get(id) is some(round) and viewer.manages(round.restaurant_id) {
    proof list_looks_alike(a, b, viewer, round.restaurant_id)
    proof histories_look_alike(a, b, viewer)
    same_board =
      agree(a, b, db => Scoreboard.load(db, viewer, round.restaurant_id, some(:round(id))))
    prove same_board
    same_standings = agree(a, b, db => closing.standings_in(db, viewer, id, round))
    prove same_standings
    same_shifts = agree(a, b, db => closing.unsettled_in(db, viewer, round))
    prove same_shifts
    same_round = agree(a, b, db => rounds.shown(db, viewer, id, round))
    prove same_round
    same_list = agree(a, b, db => closing.listed_unsettled(db, viewer, round))
    prove same_list
  }

  agree(a, b, db => closing.preview(user, db, id))
}

pub fn gaps_of_round(a: State, b: State, user: User, now: Now, id: Text) -> Same {
  proved require look_alike(a, b, viewer_for(a, user))
  claim result

  proof lists_look_alike(a, b, viewer_for(a, user))
  agree(a, b, db => gaps.of_round(user, now, db, id))
}

// ## Every mutation that reaches the shifts

pub fn entering(edit a: State, edit b: State, tx: Tx, crew_id: Text, report: Report) -> Same {
  proved require look_alike(a, b, writer_for(a, tx))
  claim result

  proof own_shifts_look_alike(a, b, writer_for(a, tx))
  proof own_queues_look_alike(a, b, writer_for(a, tx))
  agree_on_change(
    edit a,
    edit b,
    tx,
    (edit db, edit own_tx) => shifts.add(edit db, edit own_tx, crew_id, report),
  )
}

pub fn editing(edit a: State, edit b: State, tx: Tx, id: Text, change: Edit<Report>) -> Same {
  proved require look_alike(a, b, writer_for(a, tx))
  claim result

  proof own_shifts_look_alike(a, b, writer_for(a, tx))
  agree_on_change(
    edit a,
    edit b,
    tx,
    (edit db, edit own_tx) => shifts.update(edit db, edit own_tx, id, change),
  )
}

pub fn removing(edit a: State, edit b: State, tx: Tx, seen: SeenShift) -> Same {
  proved require look_alike(a, b, writer_for(a, tx))
  claim result

  agree_on_change(
    edit a,
    edit b,
    tx,
    (edit db, edit own_tx) => shifts.remove(edit db, edit own_tx, seen),
  )
}

pub fn verifying(edit a: State, edit b: State, tx: Tx, seen: SeenShift) -> Same {
  proved require look_alike(a, b, writer_for(a, tx))
  claim result

  agree_on_change(
    edit a,
    edit b,
    tx,
    (edit db, edit own_tx) => reviews.verify(edit db, edit own_tx, seen),
  )
}

pub fn putting_back(edit a: State, edit b: State, tx: Tx, seen: Seen<reviews.EditedShift>) -> Same {
  proved require look_alike(a, b, writer_for(a, tx))
  claim result

  proof managed_shifts_look_alike(a, b, writer_for(a, tx))
  proof histories_look_alike(a, b, writer_for(a, tx))
  agree_on_change(
    edit a,
    edit b,
    tx,
    (edit db, edit own_tx) => reviews.put_back(edit db, edit own_tx, seen),
  )
}

pub fn sending_back(edit a: State, edit b: State, tx: Tx, seen: SeenShift, note: Note) -> Same {
  proved require look_alike(a, b, writer_for(a, tx))
  claim result

  agree_on_change(
    edit a,
    edit b,
    tx,
    (edit db, edit own_tx) => reviews.send_back(edit db, edit own_tx, seen, note),
  )
}

pub fn removing_a_crew(edit a: State, edit b: State, tx: Tx, seen: Seen<crews.Crew>) -> Same {
  proved require look_alike(a, b, writer_for(a, tx))
  claim result

  agree_on_change(
    edit a,
    edit b,
    tx,
    (edit db, edit own_tx) => crews.remove(edit db, edit own_tx, seen),
  )
}

pub fn closing_a_round(
  edit a: State,
  edit b: State,
  tx: Tx,
  seen: Seen<closing.RoundResult>,
) -> Same {
  proved require look_alike(a, b, writer_for(a, tx))
  claim result

  (id, viewer) = (seen.value.id, writer_for(a, tx))
  if a.rounds.get(id) is some(round) and viewer.manages(round.restaurant_id) {
    proof list_looks_alike(a, b, viewer, round.restaurant_id)
    same_board =
      agree(a, b, db => Scoreboard.load(db, viewer, round.restaurant_id, some(:round(id))))
    prove same_board
    same_placings = agree(a, b, db => closing.placings_in(db, viewer, id, round))
    prove same_placings
    same_shifts = agree(a, b, db => closing.unsettled_in(db, viewer, round))
    prove same_shifts
  }

  agree_on_change(
    edit a,
    edit b,
    tx,
    (edit db, edit own_tx) => closing.close(edit db, edit own_tx, seen),
  )
}

// ## Lemmas

proof fn lists_look_alike(a: State, b: State, viewer: Viewer) {
  require look_alike(a, b, viewer)
  claim every id: Text {
    identical(visible_at(a, viewer, id), visible_at(b, viewer, id))
  } by {
    list_looks_alike(a, b, viewer, id)
  }
}

proof fn list_looks_alike(a: State, b: State, viewer: Viewer, restaurant_id: Str) {
  require look_alike(a, b, viewer)
  claim identical(visible_at(a, viewer, restaurant_id), visible_at(b, viewer, restaurant_id))

  (in_a, in_b) = (visible_at(a, viewer, restaurant_id), visible_at(b, viewer, restaurant_id))
  list_has_those_in_view(a, viewer, restaurant_id)
  list_has_those_in_view(b, viewer, restaurant_id)
  prove every row in in_a { in_b.has(row) }
  prove every row in in_b { in_a.has(row) }
  same_members_sorted(in_a, in_b, (x, y) => x.0 < y.0)
}

proof fn list_has_those_in_view(db: State, viewer: Viewer, restaurant_id: Str) {
  spec list = visible_at(db, viewer, restaurant_id)
  claim list.strictly_sorted((x, y) => x.0 < y.0)
  claim every row in list {
    identical(shift_in_view(db, viewer, row.0), some(row.1))
      and row.1.restaurant_id == restaurant_id
  }

  claim every id: Text {
    if shift_in_view(db, viewer, id) is some(shift) and shift.restaurant_id == restaurant_id {
      list.has((id, shift))
    }
  }

  prove db.saved_shifts().strictly_sorted((x, y) => x.0 < y.0)
  prove every id: Text {
    if db.saved_shift(id) is some(shift) { db.saved_shifts().has((id, shift)) }
  }
}

proof fn own_shifts_look_alike(a: State, b: State, viewer: Viewer) {
  require look_alike(a, b, viewer)
  claim if viewer.crew_id() is some(own)
      and a.crews.row(own) is some(crew)
      and access.belongs_at(viewer, crew.restaurant_id) {
    every id: Text {
      if a.saved_shift(id)?.crew_id == own or b.saved_shift(id)?.crew_id == own {
        identical(a.saved_shift(id), b.saved_shift(id))
      }
    }
  }
}

proof fn own_queues_look_alike(a: State, b: State, viewer: Viewer) {
  require look_alike(a, b, viewer)
  claim if viewer.crew_id() is some(own)
      and a.crews.row(own) is some(crew)
      and access.belongs_at(viewer, crew.restaurant_id) {
    a.unverified_count(own) == b.unverified_count(own)
  }

  if viewer.crew_id() is some(own)
      and a.crews.row(own) is some(crew)
      and access.belongs_at(viewer, crew.restaurant_id) {
    own_shifts_look_alike(a, b, viewer)
    in_a = a.saved_shifts().filter(((_, shift)) => state.is_pending_for(shift, own))
    in_b = b.saved_shifts().filter(((_, shift)) => state.is_pending_for(shift, own))
    a.list_has_each_shift()
    b.list_has_each_shift()
    prove every row in in_a { in_b.has(row) }
    prove every row in in_b { in_a.has(row) }
    same_members_sorted(in_a, in_b, (x, y) => x.0 < y.0)
  }
}

proof fn managed_shifts_look_alike(a: State, b: State, viewer: Viewer) {
  require look_alike(a, b, viewer)
  claim every id: Text {
    if (a.saved_shift(id) is some(in_a) and access.manages_crew(a, viewer, in_a.crew_id))
        or (b.saved_shift(id) is some(in_b) and access.manages_crew(a, viewer, in_b.crew_id)) {
      identical(a.saved_shift(id), b.saved_shift(id))
    }
  }
}

proof fn histories_look_alike(a: State, b: State, viewer: Viewer) {
  require look_alike(a, b, viewer)
  claim every id: Text {
    access.sees_own_hand_in(a, viewer, id) == access.sees_own_hand_in(b, viewer, id)
  }

  claim every id: Text {
    access.sees_it_was_sent_back(a, viewer, id) == access.sees_it_was_sent_back(b, viewer, id)
  }

  claim every id: Text {
    identical(access.last_review_in_view(a, viewer, id), access.last_review_in_view(b, viewer, id))
  }
}
