// A crew's own shifts, under the form in which its leader enters them. A manager sees every crew's.
import extra/data_table { FilterOption, Query }
import ../../src/crews
import ../../src/restaurants
import ../../src/reviews
import ../../src/shift_lists { ListedShift, Shift, Status }
import ./crew_parts { CrewName }
import ./restaurant_layout { RestaurantLayout }
import ./shift_forms { NewShiftForm }
import ./shift_parts { occasion, ShiftLink, status_label, StatusBadge }

view LogScreen(
  restaurant: Text,
  edit filter: Text = "",
  edit page: Int = 1,
  edit page_size: Int = 25,
) at "/at/{restaurant}/shifts" in RestaurantLayout {
  live here = await Server.restaurants.workplace(restaurant)
  live to_do = await Server.reviews.to_do(restaurant)
  live all_crews = await Server.crews.list(restaurant)
  live found = await Server.shift_lists.log(restaurant, Query {
    filter: @filter,
    page: @page,
    page_size: @page_size,
  })

  live query = Query { filter: @filter, page: @page, page_size: @page_size }
  live crew_options = @all_crews.map(crew => FilterOption { value: crew.id, label: crew.name })
  live table = data_table.table(
    @found.rows,
    listed => listed.shift.id,
    columns(if @here.is_manager { @crew_options } else { none }),
    @query,
    server_total: @found.total,
    is_loading: @found.query != @query,
    on.query: (@filter, @page, @page_size) = (value.filter, value.page, value.page_size),
  )

  <title>"Shifts"</title>
  <hgroup>
    <h1>
      if @here.crew is some(crew) { "Shifts for {crew.name}" } else { "All shifts" }
    </h1>
    <p>"A shift joins the contest once a manager has verified its figures."</p>
  </hgroup>
  for listed in @to_do key listed.shift.id {
    // A manager's list has waiting shifts, and one that was sent back earlier still has its note.
    // Only a leader's, which are sent back now, are something to check.
    (:sent_back, some(latest)) = (listed.shift.status, listed.sent_back) else continue
    <p class="alert danger">
      <span>
        <a href="/at/{restaurant}/shifts/{listed.shift.id}">
          "Check {occasion(listed.shift.report)}"
        </a>
        ". It was sent back: “{latest.note}”"
      </span>
    </p>
  }
  if @here.is_leader and @here.crew is some(crew) {
    // A shift that's entered before 08:00 is most likely the late night that began the day before.
    <NewShiftForm crew={crew} date_to_offer={@here.first_unfinished_date}/>
  }
  <div class="stack">
    <div class="row">
      for column in @table.all_columns.filter(it => it.filter) key column.field {
        <data_table.Filter table={@table} field={column.field}/>
      }
    </div>
    <data_table.Table table={@table} label="Shift log" empty="No shifts have been entered yet.">
      view cell(listed, field) {
        <LogCell restaurant={restaurant} listed={listed} field={field}/>
      }
    </data_table.Table>
    if @found.total > 10 { <data_table.Footer table={@table}/> }
  </div>
}

fn columns(crew_options: List<FilterOption>?) -> List<data_table.Column> {
  statuses = Status.all.map(it => FilterOption { value: it.name, label: status_label(it) })
  [
    data_table.column("shift", "Shift", sortable: false),
    data_table.column(
      "crew",
      "Crew",
      sortable: false,
      options: crew_options,
      hidden: crew_options is none,
    ),
    data_table.column("served", "Served", sortable: false, numeric: true),
    data_table.column("remade", "Remade", sortable: false, numeric: true),
    data_table.column("share", "Share", sortable: false, numeric: true),
    data_table.column(
      "status",
      "Status",
      sortable: false,
      options: statuses,
      cell_class: "card-top",
    ),
  ]
}

view LogCell(restaurant: Text, listed: ListedShift, field: Text) {
  Shift { id, report, status } = listed.shift

  match field {
    "shift" => <ShiftLink restaurant={restaurant} id={id} report={report}/>
    "crew" => <CrewName crew={listed.crew}/>
    "served" => "{report.served.with_commas()}"
    "remade" => "{report.remade.with_commas()}"
    "share" => "{report.remakes().percent(2)}"
    else => <StatusBadge status={status}/>
  }
}
