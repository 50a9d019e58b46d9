// A run of dates, such as a round's.
import time

// A form shows the message that follows each `where`.
pub type FullDate = time.Date where it.year >= 1000, "Enter the year in full."

// Both ends are included.
pub data Dates { first: FullDate, last: FullDate }
  where first <= last, "The last date can't be before the first."

pub fn Dates.has(self, date: time.Date) -> Bool { @first <= date and date <= @last }

pub fn Dates.overlaps(self, other: Dates) -> Bool { @has(other.first) or other.has(@first) }
