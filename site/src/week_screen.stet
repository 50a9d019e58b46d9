// The whole week at a glance: how busy each slot is, and who leads it.
import time
import ../../share/slots { Daypart, Slot, Weekday }
import ../../src/week { SlotSummary }
import ./crew_parts { CrewMark }
import ./periods { in_period, period_of, PeriodPicker }
import ./restaurant_layout { RestaurantLayout }

view WeekScreen(
  restaurant: Text,
  edit month: time.YearMonth? = none,
  edit round: Text? = none,
) at "/at/{restaurant}/week" in RestaurantLayout {
  live worked = await Server.week.summaries(restaurant, period_of(@month, @round))
  live busiest = @worked.map(summary => summary.average_served).max() else 1

  <title>"The week"</title>
  <header>
    <hgroup>
      <h1>"The week"</h1>
      <p>
        "Who leads each slot, and what its average shift is like. The deeper the yellow, the bigger the rush."
      </p>
    </hgroup>
    <PeriodPicker restaurant={restaurant} month={edit @month} round={edit @round}/>
  </header>
  <div class="week">
    <span></span>
    for daypart in Daypart.all { <b>{daypart.label}</b> }
    for weekday in Weekday.all {
      <b class="weekday">{weekday.short_label}</b>
      for daypart in Daypart.all {
        if @worked.first_where(it => it.slot == Slot { weekday, daypart }) is some(summary) {
          <SlotTile restaurant={restaurant} summary={summary} busiest={@busiest}/>
        } else {
          <small class="slot unworked">"No shifts"</small>
        }
      }
    }
  </div>
}

view SlotTile(restaurant: Text, summary: SlotSummary, busiest: Int) {
  live slot = summary.slot

  // The style sheet has five shades.
  live rush = (5 * summary.average_served).ceil_div(busiest)

  <a
    class="slot rush-{@rush}"
    href={in_period("/at/{restaurant}/week/{@slot.weekday.name}/{@slot.daypart.name}")}
  >
    <span class="sr-only">{@slot.label()}</span>
    <span class="leaders">
      for crew in summary.leaders { <CrewMark crew={crew}/> }
      match summary.leaders {
        [] => <span>"No rival yet"</span>
        [crew] => <strong>{crew.name}</strong>
        else => <strong>"Tied"</strong>
      }
    </span>
    <small>
      <span>{summary.average_served.with_noun("order", "orders")}</span>
      <span>"{summary.remakes.percent()} remade"</span>
    </small>
  </a>
}
