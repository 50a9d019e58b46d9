// A contest that's small enough to work out by hand.
//
//   Friday dinner    Reds    Feb 26    8 of 400, 2%   beats the Blues and the Greens
//                    Blues   Feb 19    3 of 100, 3%   beats the Greens
//                    Reds    Jan 29    9 of 300, 3%   draws with the Blues, and beats the Greens
//                    Greens  Feb 12   10 of 200, 5%
//   Tuesday lunch    Blues   Feb 23    3 of 301       beats the Reds, though both round to 1.00%
//                    Reds    Feb 16    1 of 100
//   Friday lunch     Blues   Feb 26    0 of 50        has no rival, since the Reds' isn't verified
//
// So the Reds have won 3, drawn 1 and lost 1, the Blues 2, 1 and 1, and the Greens have lost 3.
// The Golds haven't worked, and another restaurant's Friday dinner plays no part.
import ./cast { add_crew, Harbor, open_airport, open_harbor, worked }
import ./shifts

pub const best_dinner = worked("2027-02-26", :dinner, 400, 8)

// Also returns the id of the Reds' best dinner.
pub fn play_small_contest() -> (Harbor, Text) {
  harbor = open_harbor()
  (greens, _) = (add_crew(harbor.id, "Greens"), add_crew(harbor.id, "Golds", :mustard))
  gus = harbor.hire("Gus", :leader, greens)

  _ = harbor.work(harbor.ben, harbor.blues, worked("2027-02-19", :dinner, 100, 3))
  best_id = harbor.work(harbor.rae, harbor.reds, best_dinner)
  _ = harbor.work(harbor.rae, harbor.reds, worked("2027-01-29", :dinner, 300, 9))
  _ = harbor.work(gus, greens, worked("2027-02-12", :dinner, 200, 10))
  _ = harbor.work(harbor.ben, harbor.blues, worked("2027-02-23", :lunch, 301, 3))
  _ = harbor.work(harbor.rae, harbor.reds, worked("2027-02-16", :lunch, 100, 1))
  _ = harbor.work(harbor.ben, harbor.blues, worked("2027-02-26", :lunch, 50, 0))
  _ = harbor.rae.send(Server.shifts.add(harbor.reds, worked("2026-12-25", :lunch, 50, 5)))
  _ = open_airport().work(worked("2027-02-26", :dinner, 500, 0))
  (harbor, best_id)
}
