// Who may see and do what. Queries and mutations get their rows from these functions, and don't
// test the caller themselves. Those about shifts are in the parts.
part shift_access
part shift_reading
part shift_searches
part visibility

import calls
import time
import server/backend { Tx, User }
import server/private_rows { Private }
import ../share/reports { Report }
import ../share/roles { Role }
import ./state { Crew, inside, is_pending_for, Posting, Restaurant, Round, Shift, State, Version }

// Who is asking. Only this module can make one, so nobody can ask as someone else.
pub check Viewer { pub readonly id: Text, rank: Int, posting: Posting? }

pub fn viewer_for(db: State, user: User) -> Viewer {
  // What's proved about who sees a shift rests on this.
  claim result.id == user.id
    and result.rank == user.role
    and result.posting == db.postings.get(user.id)

  Viewer { id: user.id, rank: user.role, posting: db.postings.get(user.id) }
}

// A mutation goes by its Tx, as the rules that judge it do.
pub fn writer_for(db: State, tx: Tx) -> Viewer {
  claim result.id == tx.user_id
    and result.rank == tx.role
    and result.posting == db.postings.get(tx.user_id)

  Viewer { id: tx.user_id, rank: tx.role, posting: db.postings.get(tx.user_id) }
}

pub fn Viewer.crew_id(self) -> Text? { (try @posting).crew_id }

pub fn Viewer.home_restaurant_id(self) -> Text? { @posting?.restaurant_id }

pub fn Viewer.is_admin(self) -> Bool { @rank >= Role.admin.rank() }

fn Viewer.works_at(self, restaurant_id: Str) -> Bool {
  @is_admin() or (@posting is some(posting) and posting.restaurant_id == restaurant_id)
}

pub fn Viewer.manages(self, restaurant_id: Str) -> Bool {
  @rank >= Role.manager.rank() and @works_at(restaurant_id)
}

pub fn Viewer.check_is_admin(self) {
  if not @is_admin() { fail calls.forbidden("Only an admin can do that.") }
}

// ## Restaurants and crews

pub fn restaurants(db: State, viewer: Viewer) -> List<(Text, Restaurant)> {
  db.restaurants.all().to_list().filter(((id, _)) => viewer.works_at(id))
}

pub fn restaurant(db: State, viewer: Viewer, id: Str) -> Restaurant {
  if viewer.works_at(id) and db.restaurants.get(id) is some(found) { return found }
  fail calls.not_found("That restaurant doesn't exist, or you don't work there.")
}

pub fn check_manages(db: State, viewer: Viewer, restaurant_id: Str) {
  _ = restaurant(db, viewer, restaurant_id)
  if not viewer.manages(restaurant_id) { fail calls.forbidden("Only a manager can do that.") }
}

// Gives a restaurant's crews with their ids, oldest first.
pub fn crews(db: State, viewer: Viewer, restaurant_id: Str) -> List<(Text, Crew)> {
  claim succeeds == may_visit(db, viewer, restaurant_id)
  claim if succeeds {
    result == db.crews.entries().filter(((_, it)) => it.restaurant_id == restaurant_id)
  }

  _ = restaurant(db, viewer, restaurant_id)
  rows = db.crews.all_with_key(it => it.restaurant, restaurant_id).to_list()
  proof state.walk_is_a_filter(
    rows,
    db.crews.entries(),
    ((_, it)) => it.restaurant_id == restaurant_id,
  )
  rows
}

pub fn crew(db: State, viewer: Viewer, id: Str) -> Crew {
  if db.crews.get(id) is some(found) and viewer.works_at(found.restaurant_id) { return found }
  fail calls.not_found("That crew has been removed, or isn't at your restaurant.")
}

pub fn crew_to_manage(db: State, viewer: Viewer, id: Str) -> Crew {
  found = crew(db, viewer, id)
  check_manages(db, viewer, found.restaurant_id)
  found
}

// ## Rounds

// Gives a restaurant's rounds with their ids.
pub fn rounds(db: State, viewer: Viewer, restaurant_id: Str) -> List<(Text, Round)> {
  _ = restaurant(db, viewer, restaurant_id)
  db.rounds.all_with_key(it => it.restaurant, restaurant_id).to_list()
}

const no_such_round = "That round has been removed, or isn't at your restaurant."

pub fn round(db: State, viewer: Viewer, id: Str) -> Round {
  if db.rounds.get(id) is some(found) and viewer.works_at(found.restaurant_id) { return found }
  fail calls.not_found(no_such_round)
}

// An admin may see every round, but can't ask for one restaurant's results in another's round.
pub fn round_at(db: State, viewer: Viewer, restaurant_id: Str, id: Str) -> Round {
  found = round(db, viewer, id)
  if found.restaurant_id != restaurant_id { fail calls.not_found(no_such_round) }
  found
}

pub fn round_to_manage(db: State, viewer: Viewer, id: Str) -> Round {
  found = round(db, viewer, id)
  check_manages(db, viewer, found.restaurant_id)
  found
}

pub fn round_to_change(db: State, viewer: Viewer, id: Str) -> Round {
  found = round_to_manage(db, viewer, id)
  if found.closing is not none {
    fail calls.forbidden("“{found.terms.name}” is closed, and its result is final.")
  }

  found
}

// Gives the name of the closed round that has this date.
pub fn closed_round_on(db: State, restaurant_id: Str, date: time.Date) -> Text? {
  claim (result is not none) == db.is_closed_on(restaurant_id, date)

  all = db.rounds.all_with_key(it => it.restaurant, restaurant_id).values()
  all.first_where(it => it.closing is not none and it.terms.dates.has(date))?.terms.name
}

// This comes before whatever a leader or a manager may otherwise do.
pub fn check_is_open(db: State, restaurant_id: Str, date: time.Date) {
  claim fails == db.is_closed_on(restaurant_id, date)

  if closed_round_on(db, restaurant_id, date) is some(name) {
    fail calls.invalid("“{name}” is closed, so no shift in its dates can be added or changed.")
  }
}

// ## People

// Admins have no posting, so they see each other on every restaurant's list.
pub fn is_on_roster(db: State, viewer: Viewer, restaurant_id: Str, person_id: Str) -> Bool {
  posting = db.postings.get(person_id) else return viewer.is_admin()
  posting.restaurant_id == restaurant_id and viewer.manages(restaurant_id)
}

// The accounts library makes the same test of rank, and this tells the page what to offer.
pub fn Viewer.outranks(self, person_id: Str, rank: Int) -> Bool {
  rank < @rank or (@is_admin() and person_id != @id)
}

pub fn Viewer.may_give(self, role: Role) -> Bool { role.is_in_a_crew() or @is_admin() }

pub fn manages_person(db: State, viewer: Viewer, person_id: Str) -> Bool {
  viewer.is_admin()
    or (db.postings.get(person_id) is some(posting) and viewer.manages(posting.restaurant_id))
}

pub fn check_manages_person(db: State, viewer: Viewer, person_id: Str) {
  if not manages_person(db, viewer, person_id) {
    fail calls.not_found("That person doesn't work at your restaurant.")
  }
}
