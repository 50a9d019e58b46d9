// The checks behind the rules about people, restaurants, crews and names. shift_rules.stet and
// round_rules.stet have the rest of those in `State.rules` and `State.invariants`. None shares code
// with access.stet, which the mutations ask, so a slip in either one is caught by the other.
import server/saved_state { Tx }
import ../share/roles { Role }
import ./names
import ./state { State }

pub fn manages(before: State, tx: Tx, restaurant_id: Str) -> Bool {
  tx.role >= Role.admin.rank()
    or (tx.role >= Role.manager.rank()
      and before.postings.get(tx.user_id) is some(posting)
      and posting.restaurant_id == restaurant_id)
}

pub fn leads(before: State, tx: Tx, crew_id: Str) -> Bool {
  tx.role == Role.leader.rank()
    and before.postings.get(tx.user_id) is some(posting)
    and posting.crew_id == crew_id
}

pub fn only_managers_name_others(before: State, after: State, tx: Tx) -> Bool {
  tx.role >= Role.manager.rank()
    or after.names.all_changes(before.names, (person_id, _, _) => person_id == tx.user_id)
}

// A name that's already saved may stay, even if it clashes.
pub fn new_names_are_free(before: State, after: State) -> Bool {
  after.restaurants.all_new_values(
    before.restaurants,
    it => it.name,
    name => after.restaurants.count_by(it => it.name, names.key(name)) == 1,
  )
    and after.crews.all_new_values(
      before.crews,
      it => (it.restaurant_id, it.name),
      ((id, name)) => after.crews.count_by(it => it.name, (id, names.key(name))) == 1,
    )
    and after.rounds.all_new_values(
      before.rounds,
      it => (it.restaurant_id, it.terms.name),
      ((id, name)) => after.rounds.count_by(it => it.name, (id, names.key(name))) == 1,
    )
}

pub fn only_admins_set_up_restaurants(before: State, after: State, tx: Tx) -> Bool {
  after.restaurants.all_changes(before.restaurants, (_, _, restaurant) => {
    restaurant is not none and tx.role >= Role.admin.rank()
  })
}

pub fn only_managers_run_crews(before: State, after: State, tx: Tx) -> Bool {
  after.crews.all_changes(before.crews, (_, old_crew, new_crew) => match (old_crew, new_crew) {
    (some(was), some(now)) =>
      was.restaurant_id == now.restaurant_id and manages(before, tx, was.restaurant_id)
    (some(crew), none) | (none, some(crew)) => manages(before, tx, crew.restaurant_id)
    (none, none) => true
  })
}

pub fn only_managers_post_people(before: State, after: State, tx: Tx) -> Bool {
  after.postings.all_old_rows(before.postings, it => manages(before, tx, it.restaurant_id))
    and after.postings.all_new_values(
      before.postings,
      it => it.restaurant_id,
      id => manages(before, tx, id),
    )
}

pub fn people_are_in_real_crews(before: State, after: State) -> Bool {
  after.postings.all_changes(before.postings, (_, _, new_posting) => {
    posting = new_posting else return true
    crew_id = posting.crew_id else return true
    after.crews.get(crew_id)?.restaurant_id == posting.restaurant_id
  })
}

pub fn crews_in_use_stay(before: State, after: State) -> Bool {
  after.crews.all_changes(before.crews, (id, old_crew, new_crew) => {
    was = old_crew else return true
    new_crew?.restaurant_id == was.restaurant_id
      or (after.postings.count_by(it => it.crew, id) == 0
        and after.shift_table().count_by(it => it.crew, id) == 0)
  })
}
