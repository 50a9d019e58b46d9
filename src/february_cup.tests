// A round that's small enough to work out by hand. It runs from Feb 1 to Feb 28, and its least
// number of shifts is 2.
//
//   Friday dinner      Reds    Jan 29   0 of 300       is before the Cup
//                      Greens  Feb 19   0 of 12, 0%    beats the Reds and the Blues
//                      Reds    Feb 5    4 of 200, 2%   beats the Blues
//                      Blues   Feb 12   9 of 300, 3%
//   Monday lunch       Reds    Feb 1    2 of 100, 2%   draws with the Blues
//                      Blues   Feb 8    4 of 200, 2%
//   Sunday late night  Reds    Feb 21   0 of 60        beats the Blues
//                      Blues   Feb 28   1 of 50
//   Tuesday breakfast  Greens  Feb 23   1 of 100       has no rival
//
// The Golds haven't worked.
import calls { Edit, Seen }
import ./act
import ./cast { add_crew, Harbor, open_harbor, round_seen_by, terms, worked }
import ./closing { RoundResult }
import ./periods { Period }
import ./rounds { Terms }
import ./standings

pub const cup_terms = terms("February Cup", "2027-02-01", "2027-02-28", least_shifts: 2)

pub const january_dinner = worked("2027-01-29", :dinner, 300, 0)
pub const red_dinner = worked("2027-02-05", :dinner, 200, 4)
pub const blue_dinner = worked("2027-02-12", :dinner, 300, 9)
pub const blue_lunch = worked("2027-02-08", :lunch, 200, 4)

// This isn't entered. It would lose to the Greens' breakfast.
pub const blue_breakfast = worked("2027-02-16", :breakfast, 100, 3)

pub const cup_table: List<Text> = [
  "1 Reds 2-1-1",
  "2 Blues 0-1-3",
  "– Greens 2-0-0 needs 1",
  "– Golds 0-0-0 needs 2",
]

pub data Cup {
  id: Text,
  harbor: Harbor,
  greens: Text,
  golds: Text,
  january_dinner_id: Text,
  red_dinner_id: Text,
  blue_dinner_id: Text,
  blue_lunch_id: Text,
  blue_late_id: Text,
}

pub fn play_cup(time_zone: Str = "UTC") -> Cup {
  harbor = open_harbor(time_zone)
  (greens, golds) = (add_crew(harbor.id, "Greens"), add_crew(harbor.id, "Golds", :mustard))
  (rae, ben, gus) = (harbor.rae, harbor.ben, harbor.hire("Gus", :leader, greens))
  _ = harbor.work(gus, greens, worked("2027-02-19", :dinner, 12, 0))
  _ = harbor.work(gus, greens, worked("2027-02-23", :breakfast, 100, 1))
  _ = harbor.work(rae, harbor.reds, worked("2027-02-01", :lunch, 100, 2))
  _ = harbor.work(rae, harbor.reds, worked("2027-02-21", :late, 60, 0))

  Cup {
    id: harbor.mia.send(Server.rounds.add(harbor.id, cup_terms)),
    greens,
    golds,
    january_dinner_id: harbor.work(rae, harbor.reds, january_dinner),
    red_dinner_id: harbor.work(rae, harbor.reds, red_dinner),
    blue_dinner_id: harbor.work(ben, harbor.blues, blue_dinner),
    blue_lunch_id: harbor.work(ben, harbor.blues, blue_lunch),
    blue_late_id: harbor.work(ben, harbor.blues, worked("2027-02-28", :late, 50, 1)),
    harbor,
  }
}

pub fn Cup.period(self) -> Period { some(:round(@id)) }

pub fn Cup.standings_address(self) -> Text { "/at/{@harbor.id}?round={@id}" }

pub fn Cup.change_terms(self, changed: Terms) {
  saved = round_seen_by(@harbor.mia, @harbor.id, @id).value.terms
  _ = @harbor.mia.send(Server.rounds.update(@id, Edit.of(saved, changed)))
}

// Gives what Mia would be asked to confirm now.
pub fn Cup.result_seen(self) -> Seen<RoundResult> {
  Seen.of(@harbor.mia.send(Server.closing.preview(@id)).to_confirm)
}

pub fn Cup.close(self) { act.close(@harbor.mia, @id) }

// Gives none while the Cup is open.
pub fn Cup.winners(self) -> List<Text>? {
  final = try round_seen_by(@harbor.ben, @harbor.id, @id).value.final
  final.winners.map(crew => Text(crew.name))
}

// Gives each crew's place, name, wins, draws and losses, and any shifts that it needs, as Ben is
// sent them.
pub fn Cup.table_for(self, period: Period) -> List<Text> {
  @harbor.ben.send(Server.standings.overview(@harbor.id, period)).standings.map(it => {
    place = if it.place is some(number) { "{number}" } else { "–" }
    needs = if it.shifts_needed > 0 { " needs {it.shifts_needed}" } else { "" }
    "{place} {it.crew.name} {it.record.wins}-{it.record.draws}-{it.record.losses}{needs}"
  })
}
