// Verified shifts, each with its record against its rivals.
import extra/data_table
import ../../src/scoreboard { ShiftResult }
import ./crew_parts { CrewName }
import ./record_parts { RecordBar }
import ./shift_parts { ShiftLink }

pub view ResultsTable(restaurant: Text, results: List<ShiftResult>, shows_crew: Bool) {
  live columns = [
    data_table.column("report.date", "Shift"),
    data_table.column("crew.name", "Crew", hidden: not shows_crew, cell_class: "card-top"),
    data_table.column("report.served", "Served"),
    data_table.column("report.remade", "Remade"),
    data_table.column("share", "Share", numeric: true, has_data: false),
    data_table.column("matches", "Matches", has_data: false),
  ]
  live table = data_table.table(results, shift => shift.id, @columns)

  <data_table.Table
    table={@table}
    label="Verified shifts"
    empty="There are no verified shifts here yet."
  >
    view cell(shift, field) {
      match field {
        "report.date" => <ShiftLink restaurant={restaurant} id={shift.id} report={shift.report}/>
        "crew.name" => <CrewName crew={shift.crew}/>
        "share" => "{shift.report.remakes().percent(2)}"
        "matches" => <RecordBar record={shift.record}/>
        else => "{@table.cell_text(shift, field)}"
      }
    }
  </data_table.Table>
  if results.size > 10 { <data_table.Footer table={@table}/> }
}
