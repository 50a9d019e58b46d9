// Where a manager checks a round's standings, and makes them final.
import calls
import extra/data_table
import widgets/dialog
import ../../src/closing
import ../../src/gaps
import ../../src/restaurants
import ../../src/shift_lists { ListedShift }
import ./crew_parts { CrewName }
import ./leaderboard { Leaderboard }
import ./restaurant_layout { RestaurantLayout }
import ./round_parts { from_to, how_many_gaps, RoundSummary }
import ./shift_parts { occasion, ShiftLink, StatusBadge }

view ClosingScreen(
  restaurant: Text,
  id: Text,
) at "/at/{restaurant}/rounds/{id}/close" in RestaurantLayout {
  live here = await Server.restaurants.workplace(restaurant)
  live preview = await Server.closing.preview(id)
  live decision = calls.deciding_on(@preview.to_confirm)
  live terms = @preview.round.terms
  live is_open = @preview.round.final is none
  live is_over = @terms.dates.last < @here.first_unfinished_date

  action close() {
    skip if running

    // The gaps aren't part of what's confirmed, so a change to them doesn't stop the closing.
    found = await Server.gaps.of_round(id)
    detail = "This can't be undone. Its result will be final, and nobody will be able to add or change a shift from {from_to(@terms.dates)}. {how_many_gaps(found.gaps.count)}"
    if await dialog.confirm(
      "Close {@terms.name}?",
      detail,
      accept: "Close it for good",
      is_destructive: true,
    ) {
      await Server.closing.close(@decision.seen)
    }
  }

  <title>"Close {@terms.name}"</title>
  <header>
    if @is_open {
      <hgroup>
        <h1>"Close a round"</h1>
        <p>"Check the standings first. Closing makes them final, and can't be undone."</p>
      </hgroup>
      <button
        class="primary"
        disabled={not @is_over or not @preview.unsettled.is_empty()}
        on.click={close()}
      >
        "Close this round"
      </button>
    } else {
      <h1>"This round is closed"</h1>
    }
  </header>
  if @is_open and not @is_over {
    <p class="alert warning">
      "This round can't be closed until 08:00 at the restaurant on the day after its last date."
    </p>
  }
  if not @preview.unsettled.is_empty() {
    <UnsettledShifts restaurant={restaurant} shifts={@preview.unsettled}/>
  }
  <RoundSummary round={@preview.round}/>
  <p><a href="/at/{restaurant}/rounds/{id}/gaps">"See this round's gaps"</a></p>
  if @preview.standings.is_empty() {
    <p class="empty">"No crew has a verified shift in this round."</p>
  } else {
    <Leaderboard
      restaurant={restaurant}
      standings={@preview.standings}
      own_crew_id={none}
      round={@preview.round}
    />
  }
}

view UnsettledShifts(restaurant: Text, shifts: List<ListedShift>) {
  live columns = [
    data_table.column("when", "Shift", has_data: false),
    data_table.column("crew.name", "Crew", sortable: false),
    data_table.column("was", "Last verified as", has_data: false),
    data_table.column("status", "Status", cell_class: "card-top", has_data: false),
  ]
  live table = data_table.table(shifts, listed => listed.shift.id, @columns)

  <div class="stack">
    <p class="alert warning">
      "This round can't be closed until these shifts are verified, put back or removed."
    </p>
    <data_table.Table table={@table} label="Shifts that aren't verified">
      view cell(listed, field) {
        match field {
          "when" => <ShiftLink
            restaurant={restaurant}
            id={listed.shift.id}
            report={listed.shift.report}
          />
          "crew.name" => <CrewName crew={listed.crew}/>
          "was" => if listed.verified_as is some(was) { "{occasion(was)}" } else { "–" }
          else => <StatusBadge status={listed.shift.status}/>
        }
      }
    </data_table.Table>
    if shifts.size > 10 { <data_table.Footer table={@table}/> }
  </div>
}
