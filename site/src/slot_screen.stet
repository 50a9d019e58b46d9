// One slot's own standings, and every shift that has been worked in it.
import time
import ../../share/slots { Daypart, Slot, Weekday }
import ../../src/restaurants
import ../../src/week
import ./leaderboard { Leaderboard }
import ./periods { period_of, PeriodPicker }
import ./restaurant_layout { RestaurantLayout }
import ./results_table { ResultsTable }

view SlotScreen(
  restaurant: Text,
  weekday: Weekday,
  daypart: Daypart,
  edit month: time.YearMonth? = none,
  edit round: Text? = none,
) at "/at/{restaurant}/week/{weekday}/{daypart}" in RestaurantLayout {
  live here = await Server.restaurants.workplace(restaurant)
  live sheet =
    await Server.week.slot_sheet(restaurant, Slot { weekday, daypart }, period_of(@month, @round))
  live name = Slot { weekday, daypart }.label()

  <title>{@name}</title>
  <header>
    <hgroup><h1>{@name}</h1><p>"Winning percentages in this slot alone"</p></hgroup>
    <PeriodPicker restaurant={restaurant} month={edit @month} round={edit @round}/>
  </header>
  if not @sheet.standings.is_empty() {
    <Leaderboard restaurant={restaurant} standings={@sheet.standings} own_crew_id={@here.crew?.id}/>
  }
  <section>
    <hgroup>
      <h2>"Best shift first"</h2>
      <p>"Each one beats the other crews' shifts that have a higher share."</p>
    </hgroup>
    <ResultsTable restaurant={restaurant} results={@sheet.shifts} shows_crew={true}/>
  </section>
}
