import time
import ../share/reports { Report }
import ./cast { last_friday, worked }

fn verified(crew_id: Str, report: Report, restaurant_id: Str = "harbor") -> Shift {
  Shift {
    restaurant_id,
    crew_id,
    report,
    entered_by: "leader",
    status: :verified("manager"),
    last_verified: report,
  }
}

fn dinner(crew_id: Str, served: Int, remade: Int) -> Shift {
  verified(crew_id, worked(last_friday, :dinner, served, remade))
}

test "the lower share wins, and not the lower count" {
  expect outcome(dinner("reds", 400, 8), dinner("blues", 100, 3)) == some(:win)
  expect outcome(dinner("reds", 300, 9), dinner("blues", 100, 3)) == some(:draw)
}

test "shares that differ by a ten-billionth aren't a draw" {
  expect outcome(dinner("reds", 99_998, 1), dinner("blues", 99_999, 1)) == some(:loss)
}

test "a shift with no rival in its slot is neither a win nor a loss" {
  contest = Contest([
    dinner("reds", 200, 5),
    verified("reds", worked("2027-02-19", :dinner, 200, 9)),
    verified("blues", worked(last_friday, :lunch, 200, 9)),
    verified("blues", worked("2027-02-25", :dinner, 200, 9)),
    verified("jets", worked(last_friday, :dinner, 200, 9), "airport"),
    Shift { ..dinner("blues", 200, 9), status: :waiting },
  ])

  expect contest.crew_record(each("reds", "blues", "jets")) == Record {}
}

// The ranges are small, so that shifts often meet, and often tie.
type Few = Int where 0 <= it <= 2

data Sketch {
  crew: Few,
  week: Few,
  is_friday: Bool,
  is_lunch: Bool,
  good: Few,
  remade: Few,
  is_verified: Bool,
}

fn Sketch.shift(self) -> Shift {
  date = time.Date { year: 2027, month: 2, day: 7 * @week + if @is_friday { 5 } else { 6 } }
  report = Report {
    date,
    daypart: if @is_lunch { :lunch } else { :dinner },
    served: 1 + @good + @remade,
    remade: @remade,
  }

  shift = verified("{@crew}", report)
  if @is_verified { shift } else { Shift { ..shift, status: :waiting } }
}

// Every count of orders from 1 to 5 divides 60.
fn Sketch.remakes_in_sixty(self) -> Int { @remade * 60 / (1 + @good + @remade) }

test "the records are those of playing every pair by hand" (sketches: List<Sketch>) {
  var expected = List.filled(3, Record {})
  for i, a in sketches {
    for b in sketches[..i] {
      is_same_slot = a.is_friday == b.is_friday and a.is_lunch == b.is_lunch
      if a.crew == b.crew or not (is_same_slot and a.is_verified and b.is_verified) { continue }
      if a.remakes_in_sixty() == b.remakes_in_sixty() {
        for crew in [a.crew, b.crew] { expected[crew].draws += 1 }
        continue
      }

      (winner, loser) = if a.remakes_in_sixty() < b.remakes_in_sixty() { (a, b) } else { (b, a) }
      expected[winner.crew].wins += 1
      expected[loser.crew].losses += 1
    }
  }

  contest = Contest(sketches.map(sketch => sketch.shift()))
  expect ["0", "1", "2"].map(crew_id => contest.crew_record(crew_id)) == expected
}
