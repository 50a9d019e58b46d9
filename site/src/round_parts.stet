// How a round is shown wherever it's named.
import locale
import ../../share/dates { Dates }
import ../../src/rounds { Round }

pub fn from_to(dates: Dates) -> Text { "{locale.date(dates.first)} to {locale.date(dates.last)}" }

pub fn shortfall(shifts_needed: Int) -> Text {
  "Needs {shifts_needed.with_noun("more shift", "more shifts")}"
}

pub view RoundSummary(round: Round) {
  live terms = round.terms

  <div class="round-summary">
    <h2>{@terms.name}</h2>
    <p class="muted">
      "{from_to(@terms.dates)} · A place takes {@terms.least_shifts.with_noun("shift", "shifts")} with a match"
    </p>
  </div>
}
