// How a shift is shown wherever it's listed.
import locale
import ../../share/reports { Report }
import ../../src/shift_lists { Status }

pub table status_label(status: Status) -> Str {
  :waiting   => "Waiting"
  :sent_back => "Sent back"
  :verified  => "Verified"
}

table status_tone(status: Status) -> Literal {
  :waiting   => "warning"
  :sent_back => "danger"
  :verified  => "success"
}

pub view StatusBadge(status: Status) {
  <span class="badge {status_tone(status)}">{status_label(status)}</span>
}

// In a table, this link covers its whole row.
pub view ShiftLink(restaurant: Str, id: Str, report: Report) {
  live slot = report.slot().label()
  live date = locale.date(report.date)

  <a class="row-link two-lines" href="/at/{restaurant}/shifts/{id}" aria-label="{@slot}, {@date}">
    <strong>{@slot}</strong>
    <small>{@date}</small>
  </a>
}

pub fn figures(report: Report) -> Text {
  "{report.remade.with_commas()} of {report.served.with_commas()}"
}
