// Narrowing the contest to one month. The month is kept in the address, as ?month=2027-02.
import locale
import router
import time
import ../../src/standings

pub view PeriodPicker(restaurant: Text, edit month: time.YearMonth?) {
  live months = Server.standings.months(restaurant)
  live choices = with_chosen(@months else [], @month)

  <select class="period" aria-label="Period" value={edit @month}>
    <option value="">"All time"</option>
    for choice in @choices key "{choice}" { <option value="{choice}">{month_name(choice)}</option> }
  </select>
}

// A link may name a month that has no shifts.
fn with_chosen(take months: List<time.YearMonth>, chosen: time.YearMonth?) -> List<time.YearMonth> {
  if chosen is some(month) and not months.has(month) { months.push(month) }
  months
}

pub fn month_name(month: time.YearMonth) -> Text { locale.date(month.first_day(), :month_and_year) }

// Makes a link keep the month, so that the figures it leads to explain the ones that it left.
pub fn in_period(to: Href) -> Href {
  if router.query("month") is none { to } else { router.with_current_query(to) }
}
