// How a shift is shown wherever it's listed.
import locale
import ../../share/reports { Report }
import ../../src/shift_lists { ListedShift, SentBack, Status }
import ./periods { in_period }

pub table status_label(status: Status) -> Str {
  :waiting   => "Waiting"
  :sent_back => "Sent back"
  :verified  => "Verified"
}

table status_tone(status: Status) -> Literal {
  :waiting   => "warning"
  :sent_back => "danger"
  :verified  => "success"
}

pub view StatusBadge(status: Status) {
  <span class="badge {status_tone(status)}">{status_label(status)}</span>
}

// In a table, this link covers its whole row.
pub view ShiftLink(restaurant: Str, id: Str, report: Report) {
  <a
    class="row-link two-lines"
    href={in_period("/at/{restaurant}/shifts/{id}")}
    aria-label={occasion(report)}
  >
    <strong>{report.slot().label()}</strong>
    <small>{locale.date(report.date)}</small>
  </a>
}

pub view ShiftNotices(listed: ListedShift) {
  if listed.closed_round is some(name) {
    <p class="alert">
      "This shift is in “{name}”, which is closed, so nobody can edit it, send it back or remove it."
    </p>
  }
  if listed.sent_back is some(sent_back) { <ManagersNote sent_back={sent_back}/> }
  if listed.verified_as is some(was) {
    <p class="alert warning">
      "Edited since it was verified as {figures(was)} remade, at {occasion(was)}."
    </p>
  }
}

pub view ManagersNote(sent_back: SentBack, ...p) {
  SentBack { note, report } = sent_back

  <p class="alert danger" ...>
    "Sent back as {figures(report)} remade, at {occasion(report)}: “{note}”"
  </p>
}

pub fn occasion(report: Report) -> Text { "{report.slot().label()}, {locale.date(report.date)}" }

pub fn figures(report: Report) -> Text {
  "{report.remade.with_commas()} of {report.served.with_commas()}"
}
