// One shift.
import locale
import router
import ../../src/shift_lists
import ./crew_parts { CrewName }
import ./restaurant_layout { RestaurantLayout }
import ./shift_buttons { ShiftButtons }
import ./shift_parts { ShiftNotices, StatusBadge }

view ShiftScreen(restaurant: Text, id: Text) at "/at/{restaurant}/shifts/{id}" in RestaurantLayout {
  live listed = await Server.shift_lists.one(id)
  live report = @listed.shift.report

  <title>"{@listed.crew.name}, {@report.slot().label()}"</title>
  <header>
    <hgroup>
      <h1>{@report.slot().label()}</h1>
      <p class="row">
        <CrewName crew={@listed.crew}/>
        <span>{locale.date(@report.date, :long)}</span>
        <StatusBadge status={@listed.shift.status}/>
      </p>
    </hgroup>
    <ShiftButtons listed={@listed} on.remove={router.replace("/at/{restaurant}/shifts")}/>
  </header>
  <ShiftNotices listed={@listed}/>
  <dl class="stats">
    <div><dt>"Served"</dt><dd>{@report.served.with_commas()}</dd></div>
    <div><dt>"Remade"</dt><dd>{@report.remade.with_commas()}</dd></div>
    <div><dt>"Share remade"</dt><dd>{@report.remakes().percent(2)}</dd></div>
  </dl>
}
