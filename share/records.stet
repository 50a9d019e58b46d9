// Wins, draws and losses, and the places that they earn.
import ./shares { Share }

pub type Outcome = win | draw | loss

pub data Record { wins: Size = 0, draws: Size = 0, losses: Size = 0 }

pub fn Record.matches(self) -> Int { @wins + @draws + @losses }

pub fn Record.add(edit self, other: Record) {
  @wins += other.wins
  @draws += other.draws
  @losses += other.losses
}

// A draw is half a win, so this counts in halves.
pub fn Record.winning_share(self) -> Share? {
  claim (result is none) == (@wins == 0 and @draws == 0 and @losses == 0)
  claim if result is some(share) {
    share.part == 2 * @wins + @draws and share.whole == 2 * (@wins + @draws + @losses)
  }

  if @matches() == 0 { return none }
  Share { part: 2 * @wins + @draws, whole: 2 * @matches() }
}

// Gives 1 for the best record. Equal ones share a place, and one with no matches has none.
pub fn Record.place_among(self, all: [Record]) -> Int? {
  claim (result is none) == (@matches() == 0)
  claim if result is some(place) { place == 1 + all.count(other => is_better(other, self)) }

  if @matches() == 0 { return none }
  1 + all.count(other => other.is_ahead_of(self))
}

fn Record.is_ahead_of(self, other: Record) -> Bool {
  claim result == is_better(self, other)

  (some(ours), some(theirs)) = (@winning_share(), other.winning_share()) else return false
  theirs.is_below(ours)
}

pub spec fn is_better(a: Record, b: Record) -> Bool {
  (2 * a.wins + a.draws) * (b.wins + b.draws + b.losses)
    > (2 * b.wins + b.draws) * (a.wins + a.draws + a.losses)
}

test "places go by the exact percentage, and not by the number of wins" {
  all = [
    Record { wins: 667, losses: 333 },
    Record { wins: 2, losses: 1 },
    Record { wins: 1, draws: 2 },
    Record { losses: 1 },
    Record {},
  ]

  expect all.map(it => it.winning_share()?.percent() else "")
    == ["66.7%", "66.7%", "66.7%", "0.0%", ""]
  expect all.map(it => it.place_among(all) else 0) == [1, 2, 2, 4, 0]
}
