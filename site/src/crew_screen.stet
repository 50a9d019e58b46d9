// One crew's winning percentage, and where it comes from.
import time
import ../../share/records { Record }
import ../../src/rivalries { Rivalry }
import ./crew_parts { CrewMark, CrewName }
import ./periods { in_period, period_of, PeriodPicker }
import ./record_parts { percentage, RecordBar }
import ./restaurant_layout { RestaurantLayout }
import ./results_table { ResultsTable }
import ./round_parts { RoundSummary, shortfall }
import ../../src/standings

view CrewScreen(
  restaurant: Text,
  id: Text,
  edit month: time.YearMonth? = none,
  edit round: Text? = none,
) at "/at/{restaurant}/crews/{id}" in RestaurantLayout {
  live sheet = await Server.standings.crew_sheet(id, period_of(@month, @round))
  live standing = @sheet.standing
  live record = @standing.record

  <title>{@standing.crew.name}</title>
  <header>
    <h1><CrewName crew={@standing.crew}/></h1>
    <PeriodPicker restaurant={restaurant} month={edit @month} round={edit @round}/>
  </header>
  if @sheet.round is some(chosen) { <RoundSummary round={chosen}/> }
  <div class="board score">
    <div>
      <small>"Winning percentage"</small>
      <p class="percentage">{percentage(@record)}</p>
      <p class="working">{working(@record)}</p>
      if @standing.shifts_needed > 0 {
        <p class="shortfall">"{shortfall(@standing.shifts_needed, @sheet.round)} for a place"</p>
      }
    </div>
    <dl>
      <div>
        <dt>"Place"</dt>
        <dd>
          if @standing.place is some(place) { "{place}" } else { "–" }
        </dd>
      </div>
      <div><dt>"Won"</dt><dd>{@record.wins.with_commas()}</dd></div>
      <div><dt>"Drawn"</dt><dd>{@record.draws.with_commas()}</dd></div>
      <div><dt>"Lost"</dt><dd>{@record.losses.with_commas()}</dd></div>
    </dl>
  </div>
  if not @sheet.rivalries.is_empty() {
    <HeadToHead restaurant={restaurant} rivalries={@sheet.rivalries}/>
  }
  <section>
    <hgroup><h2>"Shift by shift"</h2><p>"Open a shift to see each of its matches."</p></hgroup>
    <ResultsTable restaurant={restaurant} results={@sheet.shifts} shows_crew={false}/>
  </section>
}

fn working(record: Record) -> Text {
  if record.matches() == 0 { return "It takes a rival in the same slot to play a match." }
  (wins, draws) = (record.wins.with_noun("win", "wins"), record.draws.with_noun("draw", "draws"))
  earned = if record.draws == 0 { wins } else { "{wins} and half of {draws}" }
  "{earned}, out of {record.matches().with_noun("match", "matches")}"
}

view HeadToHead(restaurant: Text, rivalries: List<Rivalry>) {
  <section>
    <h2>"Head to head"</h2>
    <ul class="crew-cards rivalries">
      for rivalry in rivalries key rivalry.rival.id {
        <li class="card">
          <CrewMark crew={rivalry.rival}/>
          <a class="covering" href={in_period("/at/{restaurant}/crews/{rivalry.rival.id}")}>
            "Against {rivalry.rival.name}"
          </a>
          <b>{percentage(rivalry.record)}</b>
          <RecordBar record={rivalry.record}/>
        </li>
      }
    </ul>
  </section>
}
