// Whether a shift can be at its date and part of the day. Entering, editing and putting back all
// ask this, and each words its own refusal.
import server/backend { Tx }
import ../share/reports { Report }
import ./access
import ./state { Shift, State }

pub type Fault = short_year | not_begun | worked_twice

// Gives the first reason why this shift can't be saved with these figures.
pub fn fault_of(db: State, tx: Tx, id: Str, shift: Shift, report: Report) -> Fault? {
  // The year 27 is shown just as 2027 might be, so a shift could be verified under both.
  if report.date.year < 1000 { return :short_year }

  restaurant = db.restaurants.get(shift.restaurant_id) else panic("no restaurant is ever removed")
  if report.date > restaurant.date_at(tx.now) { return :not_begun }

  other_id = try access.crew_shift_at(db, access.writer_for(db, tx), shift.crew_id, report)
  if other_id == id { none } else { :worked_twice }
}
