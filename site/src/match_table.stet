// A shift's matches, with both sides' figures.
import locale
import extra/data_table
import ../../share/records { Outcome }
import ../../share/reports { Report }
import ../../share/shares
import ../../src/crews { Crew }
import ../../src/matches { Match }
import ./crew_parts { CrewMark }
import ./periods { in_period }
import ./shift_parts { figures }

pub view MatchTable(restaurant: Text, crew: Crew, ours: Report, played: List<Match>) {
  live columns = [
    data_table.column("crew.name", "Against"),
    data_table.column("ours", "This shift", has_data: false),
    data_table.column("theirs", "Their shift", has_data: false),
    data_table.column("outcome", "Result", cell_class: "card-top"),
  ]
  live table = data_table.table(played, rival => rival.id, @columns)

  // All of the bars are drawn to one scale.
  live longest = max(fraction(ours), played.map(rival => fraction(rival.report)).max() else 0.0)

  <data_table.Table table={@table} label="Each match">
    view cell(rival, field) {
      decimals = shares.decimals_to_tell_apart(ours.remakes(), rival.report.remakes())
      match field {
        "crew.name" => <RivalLink restaurant={restaurant} rival={rival}/>
        "ours" => <Side crew={crew} report={ours} decimals={decimals} longest={@longest}/>
        "theirs" => <Side
          crew={rival.crew}
          report={rival.report}
          decimals={decimals}
          longest={@longest}
        />
        else => <OutcomeBadge outcome={rival.outcome}/>
      }
    }
  </data_table.Table>
  if played.size > 10 { <data_table.Footer table={@table}/> }
}

view RivalLink(restaurant: Text, rival: Match) {
  <a class="row-link named" href={in_period("/at/{restaurant}/shifts/{rival.id}")}>
    <CrewMark crew={rival.crew}/>
    <span class="two-lines">
      <strong>{rival.crew.name}</strong> <small>{locale.date(rival.report.date)}</small>
    </span>
  </a>
}

view Side(crew: Crew, report: Report, decimals: Int, longest: F64) {
  live length = if report.remade == 0 { 0.0 } else { 100.0 * fraction(report) / longest }

  <span class="side-share color-{crew.color.name}">
    <span><b>{report.remakes().percent(decimals)}</b> <small>" {figures(report)}"</small></span>
    <svg viewBox="0 0 100 1" preserveAspectRatio="none" aria-hidden="true">
      <rect width={@length.round()} height="1"/>
    </svg>
  </span>
}

// This is only for drawing. No result depends on it.
fn fraction(report: Report) -> F64 { F64(report.remade) / F64(report.served) }

view OutcomeBadge(outcome: Outcome) {
  match outcome {
    :win => <span class="badge success">"Won"</span>
    :draw => <span class="badge warning">"Drawn"</span>
    :loss => <span class="badge">"Lost"</span>
  }
}
