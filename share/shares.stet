// A part of a whole, such as the orders remade out of those served. It's kept as two whole numbers,
// and is only rounded to be shown.

pub data Share { part: Size, whole: Size } where part <= whole and whole > 0

// Multiplying across compares the two fractions exactly, with no division to round.
pub fn Share.is_below(self, other: Share) -> Bool {
  claim result == (@part * other.whole < other.part * @whole)

  i128(@part) * other.whole < i128(other.part) * @whole
}

// Rounds half up, but adds decimals sooner than call something 0% or 100% that isn't.
pub fn Share.percent(self, decimals: Int = 1) -> Text {
  var places = decimals
  while 0 < @part < @whole and not (0 < @rounded(places) < 100 * unit(places)) { places += 1 }
  (digits, one) = (@rounded(places), unit(places))
  "{digits / one}.{"{digits % one}".pad_start(places, '0')}%"
}

// Gives two decimals, or as many more as it takes for different shares to look different.
pub fn decimals_to_tell_apart(a: Share, b: Share) -> Int {
  var decimals = 2
  while (a.is_below(b) or b.is_below(a)) and a.rounded(decimals) == b.rounded(decimals) {
    decimals += 1
  }

  decimals
}

// Gives the percentage in units of its last decimal, so 4.5% to two decimals is 450.
fn Share.rounded(self, decimals: Int) -> i128 {
  (i128(@part) * 200 * unit(decimals) + @whole) / (i128(@whole) * 2)
}

fn unit(decimals: Int) -> i128 { Int(10).pow(decimals) }

expect Share { part: 9, whole: 200 }.percent(2) == "4.50%"
expect Share { part: 2, whole: 3 }.percent() == "66.7%"
expect Share { part: 1, whole: 16 }.percent() == "6.3%"
expect Share { part: 0, whole: 7 }.percent() == "0.0%"
expect Share { part: 7, whole: 7 }.percent() == "100.0%"
expect Share { part: 1, whole: 5_000 }.percent() == "0.02%"
expect Share { part: 4_999, whole: 5_000 }.percent() == "99.98%"
expect decimals_to_tell_apart(Share { part: 1, whole: 3 }, Share { part: 2, whole: 6 }) == 2

expect decimals_to_tell_apart(Share { part: 1, whole: 99_999 }, Share { part: 1, whole: 99_998 })
  == 8
