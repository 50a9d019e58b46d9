// The stretch of time that a screen's results cover.
import time
import ./access { Viewer }
import ./state { Shift, State, Terms }
import ./true_results { is_during, is_period_at, span_of }

pub type MonthOrRound = month(time.YearMonth) | round(id: Text)

// What a page asks for, which is none for all time.
pub type Period = MonthOrRound?

// A period, once its round has been looked up.
pub type Span = all_time | month(time.YearMonth) | round(Terms)

pub fn span(db: State, viewer: Viewer, restaurant_id: Str, period: Period) -> Span {
  claim if access.belongs_at(viewer, restaurant_id) {
    succeeds == is_period_at(db, restaurant_id, period)
  }

  claim if succeeds { result == span_of(db, period) }

  match period {
    none => :all_time
    some(:month(month)) => :month(month)
    some(:round(id)) => :round(access.round_at(db, viewer, restaurant_id, id).terms)
  }
}

pub fn Span.has(self, shift: Shift) -> Bool {
  claim result == is_during(self, shift)

  match self {
    :all_time => true
    :month(month) => month == shift.report.date.year_month()
    :round(terms) => terms.dates.has(shift.report.date)
  }
}
