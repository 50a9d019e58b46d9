// How a round is shown wherever it's named.
import locale
import ../../share/dates { Dates }

pub fn from_to(dates: Dates) -> Text { "{locale.date(dates.first)} to {locale.date(dates.last)}" }
