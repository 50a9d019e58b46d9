// One shift, and the matches that it has played.
import locale
import router
import time
import ../../src/history
import ../../src/matches { Match }
import ../../src/rounds { Round }
import ../../src/shift_lists { ListedShift }
import ./crew_parts { CrewName }
import ./match_table { MatchTable }
import ./periods { month_name, period_of, PeriodPicker }
import ./record_parts { percentage, tally }
import ./restaurant_layout { RestaurantLayout }
import ./shift_buttons { ShiftButtons }
import ./shift_history { ShiftHistory }
import ./shift_parts { ShiftNotices, StatusBadge }
import ./shift_watch { watching }

view ShiftScreen(
  restaurant: Text,
  id: Text,
  edit month: time.YearMonth? = none,
  edit round: Text? = none,
) at "/at/{restaurant}/shifts/{id}" in RestaurantLayout {
  live listed = await Server.shift_lists.one(id)
  live results = await Server.matches.of_shift(id, period_of(@month, @round))
  live steps = await Server.history.of_shift(id)
  live all_rounds = await Server.rounds.list(restaurant)
  live report = @listed.shift.report
  live watch = watching([@listed])

  <title>"{@listed.crew.name}, {@report.slot().label()}"</title>
  <header>
    <hgroup>
      <h1>{@report.slot().label()}</h1>
      <p class="row">
        <CrewName crew={@listed.crew}/>
        <span>"· {locale.date(@report.date, :long)}"</span>
        <StatusBadge status={@listed.shift.status}/>
      </p>
    </hgroup>
    <ShiftButtons
      listed={@listed}
      watch={@watch}
      on.remove={router.replace("/at/{restaurant}/shifts")}
    />
  </header>
  <ShiftNotices listed={@listed}/>
  <dl class="stats">
    <div><dt>"Served"</dt><dd>{@report.served.with_commas()}</dd></div>
    <div><dt>"Remade"</dt><dd>{@report.remade.with_commas()}</dd></div>
    <div><dt>"Share remade"</dt><dd>{@report.remakes().percent(2)}</dd></div>
    <div>
      <dt>"Winning percentage"</dt>
      <dd>{percentage(@results.record)}</dd>
      <dd>{tally(@results.record)}</dd>
    </div>
  </dl>
  <MatchSection
    restaurant={restaurant}
    listed={@listed}
    played={@results.played}
    chosen_round={@all_rounds.first_where(it => it.id == @round)}
    month={edit @month}
    round={edit @round}
  />
  if not @steps.is_empty() { <ShiftHistory steps={@steps}/> }
}

view MatchSection(
  restaurant: Text,
  listed: ListedShift,
  played: List<Match>,
  chosen_round: Round?,
  edit month: time.YearMonth?,
  edit round: Text?,
) {
  live report = listed.shift.report

  <section>
    <header>
      <hgroup>
        <h2>"Matches"</h2><p>"The lower share of remakes wins, however close it is."</p>
      </hgroup>
      <PeriodPicker restaurant={restaurant} month={edit @month} round={edit @round}/>
    </header>
    if listed.shift.status is not :verified {
      <p class="empty">"This shift plays no matches until a manager verifies it."</p>
    } else if chosen_round?.terms is some(terms) and not terms.dates.has(@report.date) {
      <p class="empty">"This shift wasn't worked in {terms.name}."</p>
    } else if @month is some(month) and month != @report.date.year_month() {
      <p class="empty">"This shift wasn't worked in {month_name(month)}."</p>
    } else if played.is_empty() {
      <p class="empty">
        "No other crew has a verified {@report.slot().label()} to compare, so this is neither a win nor a loss."
      </p>
    } else {
      <MatchTable restaurant={restaurant} crew={listed.crew} ours={@report} played={played}/>
    }
  </section>
}
