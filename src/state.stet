// What the server saves, and the rules that it follows. Rows are held in memory, and each change is
// synced to a log on disk before the reply is sent.
part saved_rows
part state_rules

import time
import tzdata
import zone
import server/members
import server/private_rows { Private }
import server/saved_state
import server/store
import ../share/dates { Dates }
import ../share/reports { Report }
import ../share/roles { Role }
import ./names
import ./round_rules
import ./rules
import ./shift_rules

// A form shows the message that follows each `where`.
pub type UserName = Text
  where not it.is_blank() and it.char_count() <= 100, "Enter a name of up to 100 characters."

pub type Name = Text
  where not it.is_blank() and it.char_count() <= 40, "Enter a name of up to 40 characters."

// The time zone says which dates have begun there.
pub data Restaurant { name: Name, time_zone: Text }

fn Restaurant.clock_at(self, now: Moment) -> zone.LocalTime {
  // A zone is checked when it's saved, so UTC is only for one that the world has since dropped.
  (tzdata.load(@time_zone) else zone.Zone.new_utc()).to_local(now)
}

pub fn Restaurant.date_at(self, now: Moment) -> time.Date { @clock_at(now).date }

// A date's last shift is its late night, which is over at 08:00 on the next day.
pub fn Restaurant.first_unfinished_date(self, now: Moment) -> time.Date {
  clock = @clock_at(now)
  if clock.time.hour >= 8 { return clock.date }
  clock.date.plus_days(-1) else panic("today isn't the calendar's first day")
}

pub fn Restaurant.has_finished(self, date: time.Date, now: Moment) -> Bool {
  date < @first_unfinished_date(now)
}

// No index of names is unique, since older data may have two with one key.
pub data RestaurantIndexes { name: store.Index<Text> }

pub RestaurantIndexes is store.Indexes<Text, Restaurant> {
  fn add_keys(edit self, _id: Text, restaurant: Restaurant) {
    @name.add(names.key(restaurant.name))
  }
}

pub type Color = tomato | mustard | pickle | mint | blueberry | grape | raspberry | cola

pub data Crew { restaurant_id: Text, name: Name, color: Color }

pub data CrewIndexes { restaurant: store.Index<Text>, name: store.Index<(Text, Text)> }

pub CrewIndexes is store.Indexes<Text, Crew> {
  fn add_keys(edit self, _id: Text, crew: Crew) {
    @restaurant.add(crew.restaurant_id)
    @name.add((crew.restaurant_id, names.key(crew.name)))
  }
}

// Where someone works. Members and leaders have a crew, managers don't, and admins have no posting.
pub data Posting { restaurant_id: Text, crew_id: Text? }

pub data PostingIndexes { crew: store.Index<Text> }

pub PostingIndexes is store.Indexes<Text, Posting> {
  fn add_keys(edit self, _id: Text, posting: Posting) {
    if posting.crew_id is some(crew_id) { @crew.add(crew_id) }
  }
}

pub type Note = Text
  where not it.is_blank() and it.char_count() <= 300, "Say what's wrong, in up to 300 characters."

pub type Status = waiting | sent_back(note: Note) | verified(manager_id: Text)

// `last_verified` outlasts an edit, so that a manager can see what has changed, and put it back.
pub data Shift {
  restaurant_id: Text,
  crew_id: Text,
  report: Report,
  entered_by: Text,
  status: Status = :waiting,
  last_verified: Report? = none,
} where status is not :verified(_) or last_verified == report

pub fn Shift.is_verified(self) -> Bool { @status is :verified(_) }

// Gives the figures that were last verified, if an edit has replaced them.
pub fn Shift.verified_as(self) -> Report? {
  if @last_verified != @report { @last_verified } else { none }
}

pub fn Shift.stored(self) -> Private<Shift> { Private(@restaurant_id, self) }

pub data ShiftIndexes {
  restaurant: store.Index<Text>,
  unverified: store.Index<Text>,  // by restaurant
  unverified_of_crew: store.Index<Text>,
  crew: store.Index<Text>,
  worked: store.Index<(Text, time.Date, Int)>,  // by crew, date and daypart
  // The same for an edited shift's verified figures. In older data, two shifts may share a key.
  held: store.Index<(Text, time.Date, Int)>,
}

pub ShiftIndexes is store.Indexes<Text, Private<Shift>> {
  fn add_keys(edit self, _id: Text, stored: Private<Shift>) {
    shift = stored.read_for_index(@crew)
    @restaurant.add(shift.restaurant_id)
    if shift.status is not :verified(_) {
      @unverified.add(shift.restaurant_id)
      @unverified_of_crew.add(shift.crew_id)
    }

    @crew.add(shift.crew_id)
    @worked.add_unique((shift.crew_id, shift.report.date, Int(shift.report.daypart)))
    if shift.verified_as() is some(was) { @held.add((shift.crew_id, was.date, Int(was.daypart))) }
  }
}

// A shift as one change left it.
pub data Version { saved_at: Moment, saved_by: Text, report: Report, status: Status }

pub type LeastShifts = Int where 1 <= it <= 999, "Enter a whole number from 1 to 999."

// What a manager chooses about a round.
pub data Terms { name: Name, dates: Dates, least_shifts: LeastShifts }

// The records and places aren't saved, since they follow from shifts that can no longer change.
pub data Closing { closed_by: Text, closed_at: Moment, winner_ids: List<Text> }

pub data Round { restaurant_id: Text, terms: Terms, closing: Closing? = none }

pub data RoundIndexes { restaurant: store.Index<Text>, name: store.Index<(Text, Text)> }

pub RoundIndexes is store.Indexes<Text, Round> {
  fn add_keys(edit self, _id: Text, round: Round) {
    @restaurant.add(round.restaurant_id)
    @name.add((round.restaurant_id, names.key(round.terms.name)))
  }
}

pub type State {
  // By user id. Show these to others, and not email addresses.
  pub names: store.Table<Text, UserName> = store.Table(),
  pub restaurants: store.Table<Text, Restaurant, store.InMemory, RestaurantIndexes> = store.Table(),
  pub crews: store.Table<Text, Crew, store.InMemory, CrewIndexes> = store.Table(),
  // By user id.
  pub postings: store.Table<Text, Posting, store.InMemory, PostingIndexes> = store.Table(),
  // Each is owned by its restaurant.
  shifts: store.Table<Text, Private<Shift>, store.InMemory, ShiftIndexes> = store.Table(),
  // By shift id, and then counting from 0.
  history: store.Table<(Text, Int), Private<Version>> = store.Table(),
  pub rounds: store.Table<Text, Round, store.InMemory, RoundIndexes> = store.Table(),
}

pub State is store.Tables

// Even a count of these rows could give away a shift, so main.stet lists who may call these two.
pub inline fn State.shift_table(
  self,
) -> read store.Table<Text, Private<Shift>, store.InMemory, ShiftIndexes> {
  @shifts
}

pub inline fn State.history_table(self) -> read store.Table<(Text, Int), Private<Version>> {
  @history
}

pub fn State.new_shift_id(self, edit tx: saved_state.Tx) -> Text {
  id = tx.new_id()
  if @shifts.has(id) { panic("a new id is never in use") }
  id
}

pub fn State.remove_shift(edit self, shift_id: Str) {
  @shifts.remove(shift_id)
  _ = @history.remove_range(:under(shift_id))
}

pub fn State.save_shift(edit self, tx: saved_state.Tx, shift_id: Str, shift: Shift) {
  proved require shift.status is not :verified(_)

  @put_and_record(tx, shift_id, shift)
}

// main.stet lists who may call this.
pub fn State.save_verified_shift(edit self, tx: saved_state.Tx, shift_id: Str, shift: Shift) {
  @put_and_record(tx, shift_id, shift)
}

fn State.put_and_record(edit self, tx: saved_state.Tx, shift_id: Str, shift: Shift) {
  @shifts.put(shift_id, shift.stored())
  version = Version {
    saved_at: tx.now,
    saved_by: tx.user_id,
    report: shift.report,
    status: shift.status,
  }

  number = @history.count_under(shift_id)
  @history.insert((shift_id, number), Private(shift.restaurant_id, version))
}

pub const database = saved_state.Database<State>.new()

// Users sign in with an email address that they've shown is theirs. Their session is in a cookie.
pub const store_options: saved_state.Options = saved_state.Options {
  members: members.Options {
    token_transport: :cookie,
    names: :confirmed_emails,
    // So that an admin who leaves can be removed by another. Any admin can then demote or disable
    // the rest.
    top_role: Role.admin.rank(),
  },
}

pub State is saved_state.Stored {
  keeps_members = true
  keeps_jobs = true
  staff_role = Role.manager.rank()  // The lowest rank for an export that takes `Staff`.

  // This runs after every change, whichever mutation made it. If a rule is broken, nothing is
  // saved. The rules themselves are in state_rules.stet.
  fn rules(before: State, after: State, edit tx: saved_state.Tx) {
    // A new table won't compile until it's listed here, as a reminder to give it a rule.
    State { names: _, restaurants: _, crews: _, postings: _, shifts: _, history: _, rounds: _ } =
      after

    keep_setup_rules(before, after, edit tx)
    keep_shift_role_rules(before, after, edit tx)
    keep_shift_content_rules(before, after, edit tx)
    keep_history_rules(before, after, edit tx)
    keep_round_rules(before, after, edit tx)

    // From this, round_promises.stet proves that a closed round's result never changes.
    if not tx.skips_proof {
      proved require after.keeps_closed_rounds_of(before)
    }
  }

  // These are proved too, and a release also tests them on the rows that it starts with.
  fn invariants(before: State, after: State, edit checks: saved_state.Checks) {
    people_hold = rules.people_are_in_real_crews(before, after)
    kept_people = checks.keeps_rule("a person's crew is at their restaurant", people_hold)
    proved require kept_people

    shifts_hold = shift_rules.shifts_are_of_real_crews(before, after)
    kept_shifts = checks.keeps_rule("a shift's crew is at its restaurant", shifts_hold)
    proved require kept_shifts

    crews_hold = rules.crews_in_use_stay(before, after)
    kept_crews = checks.keeps_rule("a crew that's in use isn't removed", crews_hold)
    proved require kept_crews

    // Without this step, the proof for a server's start runs out of steps.
    prove if before.has_each_shifts_crew() and checks.have_passed() {
      every id: Text {
        if after.shifts.row(id) is some(stored) {
          after.crews.row(inside(stored).crew_id)?.restaurant_id == inside(stored).restaurant_id
        }
      }
    }

    proved require if before.has_each_shifts_crew() and checks.have_passed() {
      after.has_each_shifts_crew()
    }
  }
}
