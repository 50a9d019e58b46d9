// Where a manager checks the figures that leaders have entered.
import locale
import ../../src/reviews
import ../../src/shift_lists { ListedShift }
import ./crew_parts { CrewName }
import ./restaurant_layout { RestaurantLayout }
import ./shift_buttons { ShiftButtons }
import ./shift_parts { ShiftNotices }
import ./shift_watch { watching }

view VerifyScreen(restaurant: Text) at "/at/{restaurant}/verify" in RestaurantLayout {
  live unverified = await Server.reviews.queue(restaurant)
  live waiting = @unverified.filter(listed => listed.shift.status is :waiting)
  live sent_back = @unverified.filter(listed => listed.shift.status is :sent_back)
  live watch = watching(@unverified)

  <title>"Verify"</title>
  <hgroup>
    <h1>"Verify figures"</h1>
    <p>"Check each shift against the register. It plays no matches until you do."</p>
  </hgroup>
  if @waiting.is_empty() {
    <p class="empty">"You're all caught up. Nothing is waiting."</p>
  } else {
    <Tickets restaurant={restaurant} shifts={@waiting} watch={@watch}/>
  }
  if not @sent_back.is_empty() {
    <section class="stack">
      <h2>"Sent back to their leaders"</h2>
      <Tickets restaurant={restaurant} shifts={@sent_back} watch={@watch}/>
    </section>
  }
}

view Tickets(restaurant: Text, shifts: List<ListedShift>, watch: watching) {
  <ul class="tickets" tabindex="-1">
    for listed in shifts key listed.shift.id {
      <Ticket restaurant={restaurant} listed={listed} watch={watch}/>
    }
  </ul>
}

view Ticket(restaurant: Text, listed: ListedShift, watch: watching) {
  live report = listed.shift.report

  <li class="card ticket">
    <header>
      <a class="two-lines" href="/at/{restaurant}/shifts/{listed.shift.id}">
        <strong>{@report.slot().label()}</strong>
        <small>
          {locale.date(@report.date)}
          if listed.entered_by is some(name) { " · entered by {name}" }
        </small>
      </a>
      <CrewName crew={listed.crew}/>
    </header>
    <dl>
      <div><dt>"Served"</dt><dd>{@report.served.with_commas()}</dd></div>
      <div><dt>"Remade"</dt><dd>{@report.remade.with_commas()}</dd></div>
      <div><dt>"Share"</dt><dd>{@report.remakes().percent(2)}</dd></div>
    </dl>
    <ShiftNotices listed={listed}/>
    if not listed.may_verify {
      <p class="muted">"You had a hand in these figures, so another manager has to verify them."</p>
    }
    <ShiftButtons listed={listed} watch={watch}/>
  </li>
}
