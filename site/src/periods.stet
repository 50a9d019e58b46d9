// Narrowing the contest to one month or one round. That's kept in the address, as ?month=2027-02 or
// as ?round= and the round's id.
import locale
import router
import time
import ../../src/periods { Period }
import ../../src/rounds
import ../../src/standings

// A screen that opens on a round shows all time at ?round=none.
const no_round = "none"

pub fn period_of(month: time.YearMonth?, round: Text?, opens_on: Text? = none) -> Period {
  match (month, round) {
    (_, some(id)) if id != no_round => some(:round(id))
    (some(chosen), _) => some(:month(chosen))
    (none, some(_)) => none
    (none, none) => some(:round(try opens_on))
  }
}

pub view PeriodPicker(
  restaurant: Text,
  edit month: time.YearMonth?,
  edit round: Text?,
  opens_on: Text? = none,
) {
  live months = Server.standings.months(restaurant)
  live all_rounds = Server.rounds.list(restaurant)
  live period = period_of(@month, @round, opens_on: opens_on)
  live choices = with_chosen(@months else [], @month)

  // An option's value is a month, a round's id, or nothing for all time.
  live chosen: Text = match @period {
    none => ""
    some(:month(month)) => "{month}"
    some(:round(id)) => id
  }

  fn choose(option: Str) {
    @month = time.YearMonth.parse(option)
    @round = if @month is none and not option.is_empty() { option } else { none }
    if option.is_empty() and opens_on is not none { @round = no_round }
  }

  <select class="period" aria-label="Period" value={@chosen} on.change={choose(value)}>
    <option value="">"All time"</option>

    // The rounds may still be on their way, or this one may have been removed.
    if @period is some(:round(id)) and not (@all_rounds else []).any(it => it.id == id) {
      <option value={id}>"Round"</option>
    }
    if @all_rounds is some(listed) and not listed.is_empty() {
      <optgroup label="Rounds">
        for choice in listed { <option value={choice.id}>{choice.terms.name}</option> }
      </optgroup>
    }
    for choice in @choices key "{choice}" { <option value="{choice}">{month_name(choice)}</option> }
  </select>
}

// A link may name a month that has no shifts.
fn with_chosen(take months: List<time.YearMonth>, chosen: time.YearMonth?) -> List<time.YearMonth> {
  if chosen is some(month) and not months.has(month) { months.push(month) }
  months
}

pub fn month_name(month: time.YearMonth) -> Text { locale.date(month.first_day(), :month_and_year) }

// Makes a link keep the period, so that the figures it leads to explain the ones that it left.
// The standings pass their round, since the address doesn't name the one that they open on.
pub fn in_period(to: Href, round_id: Text? = none) -> Href {
  if round_id is some(id) {
    return Href.on_this_site("{to}?round={id}") else panic("it's a path")
  }

  is_all_time = router.query("month") is none and router.query("round") is none
  if is_all_time { to } else { router.with_current_query(to) }
}
