// A restaurant's rounds, and where its manager runs them.
import calls
import icons { Icon }
import extra/data_table
import widgets/dialog
import ../../src/restaurants
import ../../src/rounds { Round }
import ./restaurant_layout { RestaurantLayout }
import ./round_forms { NewRound, RoundEditor }
import ./round_parts { FinalResult, from_to }

view RoundsScreen(restaurant: Text) at "/at/{restaurant}/rounds" in RestaurantLayout {
  live here = await Server.restaurants.workplace(restaurant)
  live all_rounds = await Server.rounds.list(restaurant)
  live table = data_table.table(@all_rounds, round => round.id, columns(@here.is_manager))
  var is_adding = false

  <title>"Rounds"</title>
  <header>
    <hgroup>
      <h1>"Rounds"</h1><p>"Each round compares only the shifts that are dated in it."</p>
    </hgroup>
    if @here.is_manager {
      <button class="primary" on.click={@is_adding = true}>
        <Icon name={icons.plus}/>"Set up a round"
      </button>
    }
  </header>
  <data_table.Table table={@table} label="Rounds" empty="No rounds have been set up yet.">
    view cell(round, field) {
      match field {
        "terms.name" => <a href="/at/{restaurant}?round={round.id}">
          <strong>{round.terms.name}</strong>
        </a>
        "dates" => "{from_to(round.terms.dates)}"
        "terms.least_shifts" => "{round.terms.least_shifts}"
        "gaps" => <a
          href="/at/{restaurant}/rounds/{round.id}/gaps"
          aria-label="See gaps in {round.terms.name}"
        >
          "See gaps"
        </a>
        "result" => if round.final is some(final) {
          <FinalResult final={final}/>
        } else {
          <span class="muted">"Not final yet"</span>
        }
        else => if round.final is none { <RoundButtons restaurant={restaurant} round={round}/> }
      }
    }
  </data_table.Table>
  if @all_rounds.size > 10 { <data_table.Footer table={@table}/> }
  if @is_adding {
    <NewRound restaurant={restaurant} on.close={@is_adding = false}/>
  }
}

fn columns(is_manager: Bool) -> List<data_table.Column> {
  var shown: List<data_table.Column> = [
    data_table.column("terms.name", "Round", sortable: false),
    data_table.column("dates", "Dates", has_data: false),
    data_table.column("terms.least_shifts", "Least shifts", sortable: false),
    data_table.column("gaps", "Gaps", has_data: false),
    data_table.column("result", "Result", has_data: false),
  ]

  if is_manager { shown.push(data_table.actions_column("Actions", width: 176)) }
  shown
}

view RoundButtons(restaurant: Text, round: Round) {
  live decision = calls.deciding_on(round)
  live name = round.terms.name
  var is_editing = false

  action remove() {
    skip if running

    detail = "Its shifts stay as they are."
    if await dialog.confirm("Remove {@name}?", detail, accept: "Remove", is_destructive: true) {
      await Server.rounds.remove(@decision.seen)
    }
  }

  <div class="row round-buttons">
    <a
      class="button small"
      href="/at/{restaurant}/rounds/{round.id}/close"
      aria-label="Close {@name}"
    >
      "Close"
    </a>
    <button
      class="ghost icon"
      aria-label="Edit {@name}"
      data-tip="Edit"
      on.click={@is_editing = true}
    >
      <Icon name={icons.pencil}/>
    </button>
    <button class="ghost icon" aria-label="Remove {@name}" data-tip="Remove" on.click={remove()}>
      <Icon name={icons.trash_2}/>
    </button>
    if @is_editing {
      <RoundEditor round={round} on.close={@is_editing = false}/>
    }
  </div>
}
