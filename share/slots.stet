// The times of the week at which shifts are worked.
import time

pub table Weekday | label: Str  | short_label: Str {
  monday          | "Monday"    | "Mon"
  tuesday         | "Tuesday"   | "Tue"
  wednesday       | "Wednesday" | "Wed"
  thursday        | "Thursday"  | "Thu"
  friday          | "Friday"    | "Fri"
  saturday        | "Saturday"  | "Sat"
  sunday          | "Sunday"    | "Sun"
}

pub table Daypart | label: Str {
  breakfast       | "Breakfast"
  lunch           | "Lunch"
  dinner          | "Dinner"
  late            | "Late night"
}

pub data Slot { weekday: Weekday, daypart: Daypart }

pub fn all() -> List<Slot> {
  Weekday.all.flat_map(weekday => Daypart.all.map(daypart => Slot { weekday, daypart }))
}

// The weekday comes from the date, so nobody can enter a quiet Tuesday as a Friday.
pub fn Slot.on(date: time.Date, daypart: Daypart) -> Slot {
  claim Int(result.weekday) + 1 == date.weekday() and result.daypart == daypart

  Slot { weekday: Weekday.all[date.weekday() - 1], daypart }
}

pub fn Slot.label(self) -> Text { "{@weekday.label} {@daypart.label.lower_ascii()}" }

expect Slot.on(time.Date { year: 2027, month: 2, day: 26 }, :dinner).label() == "Friday dinner"
expect Slot.on(time.Date { year: 2027, month: 2, day: 28 }, :late).label() == "Sunday late night"
