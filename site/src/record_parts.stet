// How a record is shown.
import ../../share/records { Record }

pub fn percentage(record: Record) -> Text { record.winning_share()?.percent() else "–" }

pub fn tally(record: Record) -> Text {
  "{record.wins.with_commas()} won · {record.draws.with_commas()} drawn · {record.losses.with_commas()} lost"
}

// The tally, over a bar that's divided in the same proportions.
pub view RecordBar(record: Record) {
  <span class="record">
    if record.matches() == 0 {
      <small>"No rival yet"</small>
    } else {
      <small>{tally(record)}</small>
      <svg
        class="record-bar"
        viewBox="0 0 {record.matches()} 1"
        preserveAspectRatio="none"
        aria-hidden="true"
      >
        <rect class="win" width={record.wins} height="1"/>
        <rect class="draw" x={record.wins} width={record.draws} height="1"/>
      </svg>
    }
  </span>
}
