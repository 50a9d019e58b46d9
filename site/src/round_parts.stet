// How a round is shown wherever it's named.
import locale
import ../../share/dates { Dates }
import ../../src/rounds { Final, Round }

pub fn from_to(dates: Dates) -> Text { "{locale.date(dates.first)} to {locale.date(dates.last)}" }

pub fn shortfall(shifts_needed: Int, round: Round?) -> Text {
  verb = if round?.final is none { "Needs" } else { "Needed" }
  "{verb} {shifts_needed.with_noun("more shift", "more shifts")} with a match"
}

pub table how_many_gaps(count: Int) -> Text {
  0    => "There are no gaps."
  1    => "There is 1 gap."
  else => "There are {count.with_commas()} gaps."
}

pub view RoundSummary(round: Round) {
  live terms = round.terms

  <div class="round-summary">
    <hgroup>
      <h2>{@terms.name}</h2>
      <p>
        "{from_to(@terms.dates)} · A place takes {@terms.least_shifts.with_noun("shift", "shifts")} with a match"
      </p>
    </hgroup>
    if round.final is some(final) { <FinalResult final={final}/> }
  </div>
}

pub view FinalResult(final: Final) {
  live names = final.winners.map(crew => Text(crew.name)).join(", ")

  <span class="two-lines final">
    <span>
      <span class="badge success">"Final"</span>
      <strong>
        match final.winners.size {
          0 => " No winner"
          1 => " Winner: {@names}"
          else => " Winners: {@names}"
        }
      </strong>
    </span>
    <small>"Closed by {final.closed_by}, {locale.date_time(final.closed_at)}"</small>
  </span>
}
