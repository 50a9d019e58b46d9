// How a round is shown wherever it's named.
import locale
import ../../share/dates { Dates }

pub fn from_to(dates: Dates) -> Text { "{locale.date(dates.first)} to {locale.date(dates.last)}" }

pub fn shortfall(shifts_needed: Int) -> Text {
  "Needs {shifts_needed.with_noun("more shift", "more shifts")}"
}
