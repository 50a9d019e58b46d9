// A restaurant's first screen.
import calls
import time
import ../../src/restaurants
import ../../src/scoreboard { ShiftResult, Standing }
import ../../src/standings { Overview }
import ./crew_parts { CrewMark }
import ./leaderboard { Leaderboard }
import ./periods { in_period, period_of, PeriodPicker }
import ./record_parts { RecordBar }
import ./restaurant_layout { RestaurantLayout }
import ./round_parts { RoundSummary }
import ./shift_parts { occasion }

view StandingsScreen(
  restaurant: Text,
  edit month: time.YearMonth? = none,
  edit round: Text? = none,
) at "/at/{restaurant}" in RestaurantLayout {
  live here = await Server.restaurants.workplace(restaurant)
  live period = period_of(@month, @round, opens_on: @here.todays_round_id)

  // This can't be awaited, since it depends on `here`. If it read the clock itself, the server
  // would work out the standings again every two seconds for each open page.
  live answer = Server.standings.overview(restaurant, @period)
  live overview = calls.keep_previous(@answer)
  live shown = if @answer.failure is none { @overview.value } else { none }

  <title>"Standings at {@here.name}"</title>
  <header>
    <hgroup>
      <h1>"Standings"</h1>
      <p>
        "Winning percentages"
        if @shown is some(results) { ", from {basis(results.standings)}" }
      </p>
    </hgroup>
    <PeriodPicker
      restaurant={restaurant}
      month={edit @month}
      round={edit @round}
      opens_on={@here.todays_round_id}
    />
    if @here.is_leader {
      <a class="button primary" href="/at/{restaurant}/shifts">"Enter a shift"</a>
    }
  </header>
  if @answer.failure is some(refusal) { <p class="empty">{refusal.message}</p> }
  if @shown is some(results) {
    <Results restaurant={restaurant} overview={results} own_crew_id={@here.crew?.id}/>
  }
}

fn basis(all: [Standing]) -> Text {
  shift_count = all.sum(standing => standing.shift_count)

  // Each match is in two crews' records.
  match_count = all.sum(standing => standing.record.matches()) / 2
  "{match_count.with_noun("match", "matches")} among {shift_count.with_noun("verified shift", "verified shifts")}"
}

view Results(restaurant: Text, overview: Overview, own_crew_id: Text?) {
  if overview.round is some(round) { <RoundSummary round={round}/> }
  if overview.standings.is_empty() and overview.round?.final is not none {
    <p class="empty">"No crew has a verified shift in this round."</p>
  } else if overview.standings.is_empty() {
    <p class="empty">
      "There are no crews yet. " <a href="/at/{restaurant}/team">"Set up the team"</a>
    </p>
  } else {
    <Leaderboard
      restaurant={restaurant}
      standings={overview.standings}
      own_crew_id={own_crew_id}
      round={overview.round}
    />
  }
  <div class="columns">
    <LatestResults restaurant={restaurant} latest={overview.latest} round_id={overview.round?.id}/>
    <HowItWorks/>
  </div>
}

view LatestResults(restaurant: Text, latest: List<ShiftResult>, round_id: Text?) {
  <section class="wide">
    <h2>"Latest shifts"</h2>
    if latest.is_empty() {
      <p class="empty">"Shifts appear here once they're verified."</p>
    }
    <ul class="list results">
      for shift in latest {
        <li>
          <CrewMark crew={shift.crew}/>
          <a
            class="two-lines"
            href={in_period("/at/{restaurant}/shifts/{shift.id}", round_id: round_id)}
          >
            <strong>"{shift.crew.name} remade {shift.report.remakes().percent(2)}"</strong>
            <small>{occasion(shift.report)}</small>
          </a>
          <RecordBar record={shift.record}/>
        </li>
      }
    </ul>
  </section>
}

view HowItWorks() {
  <section class="explainer">
    <h2>"How it works"</h2>
    <ol class="how">
      <li>
        <strong>"Like plays like. "</strong>
        "Each verified shift meets every other crew's shifts in its slot, such as Friday dinner."
      </li>
      <li>
        <strong>"The lower share wins. "</strong>
        "Remaking 8 orders of 400 beats remaking 3 of 100. Nothing is rounded, and an exact tie is half a win each."
      </li>
      <li>
        <strong>"No rival, no result. "</strong>
        "A shift that no other crew has matched is neither a win nor a loss."
      </li>
    </ol>
  </section>
}
