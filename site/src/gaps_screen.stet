// The times in a round at which no crew has a shift.
import locale
import extra/data_table
import ../../src/gaps { DateWithGaps }
import ../../src/restaurants
import ./restaurant_layout { RestaurantLayout }
import ./round_parts { from_to, how_many_gaps }

view GapsScreen(
  restaurant: Text,
  id: Text,
) at "/at/{restaurant}/rounds/{id}/gaps" in RestaurantLayout {
  live here = await Server.restaurants.workplace(restaurant)
  live found = await Server.gaps.of_round(id)
  live terms = @found.round.terms
  live latest = @found.gaps.latest

  <title>"Gaps in {@terms.name}"</title>
  <header>
    <hgroup class="gaps-heading">
      <h1>"Gaps in {@terms.name}"</h1>
      <p>
        "{from_to(@terms.dates)} · A gap is a part of a day at which no crew has a shift. A date counts from 08:00 on the next day."
      </p>
    </hgroup>
  </header>
  <h2>{how_many_gaps(@found.gaps.count)}</h2>

  // A closed round has only verified shifts, so everyone sees the same gaps in it.
  if not @here.is_manager and @found.round.final is none and not @latest.is_empty() {
    <p class="alert">
      "Another crew's shift only fills its gap here once it's verified, so your manager may see fewer."
    </p>
  }
  if @found.gaps.has_earlier {
    <p class="alert warning">
      "These are the latest {@latest.size} dates with gaps. There are earlier ones, which are counted too."
    </p>
  }
  if not @latest.is_empty() { <GapsTable dates={@latest}/> }
}

view GapsTable(dates: List<DateWithGaps>) {
  live columns = [
    data_table.column("date", "Date", sortable: false),
    data_table.column("parts", "Missing", has_data: false),
  ]
  live one_page = data_table.Query { page_size: dates.size }
  live table = data_table.table(dates, it => "{it.date}", @columns, @one_page)

  <data_table.Table table={@table} label="Dates with gaps">
    view cell(row, field) {
      match field {
        "date" => <strong>"{locale.date(row.date, :weekday)}, {locale.date(row.date)}"</strong>
        else => "{row.missing.map(daypart => daypart.label).join(", ")}"
      }
    }
  </data_table.Table>
}
