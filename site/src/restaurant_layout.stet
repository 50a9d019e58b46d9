// The frame around one restaurant's screens.
import icons { Icon }
import router
import ../../src/account
import ../../src/restaurants
import ../../src/reviews
import ./layout { AccountMenu, Brand, Layout }

pub view RestaurantLayout(restaurant: Text, children: view()) at "/at/{restaurant}" in Layout {
  live name = await Server.account.my_name()
  live here = await Server.restaurants.workplace(restaurant)
  live to_do = await Server.reviews.to_do(restaurant)

  task live { await Server.follow_changes() }

  <div class="shell side">
    <header>
      <Brand caption={@here.name}/>
      <nav>
        <NavLink href="/at/{restaurant}" sections={["", "crews"]}>
          <Icon name={icons.trophy}/>"Standings"
        </NavLink>
        <NavLink href="/at/{restaurant}/week" sections={["week"]}>
          <Icon name={icons.calendar_days}/>"The week"
        </NavLink>
        <NavLink href="/at/{restaurant}/rounds" sections={["rounds"]}>
          <Icon name={icons.flag}/>"Rounds"
        </NavLink>
        <NavLink href="/at/{restaurant}/shifts" sections={["shifts"]}>
          <Icon name={icons.clipboard_list}/>"Shifts"
          if @here.is_leader { <ToDoCount count={@to_do.size}/> }
        </NavLink>
        if @here.is_manager {
          <NavLink href="/at/{restaurant}/verify" sections={["verify"]}>
            <Icon name={icons.badge_check}/>"Verify"
            <ToDoCount count={@to_do.size}/>
          </NavLink>
          <NavLink href="/at/{restaurant}/team" sections={["team"]}>
            <Icon name={icons.users}/>"Team"
          </NavLink>
        }
      </nav>
      <AccountMenu name={@name} may_switch={@here.is_admin}/>
    </header>
    <main class="flow">children()</main>
  </div>
}

// A section is the part of the path that follows the restaurant's id.
view NavLink(sections: [Str], children: view(), ...a) {
  live is_current = sections.has(router.segments().get(2) else "")

  <a aria-current={if @is_current { "page" }} ...>
    children()
  </a>
}

view ToDoCount(count: Int) {
  if count > 0 {
    <span class="badge to-do">"{count}"<span class="sr-only">" to do"</span></span>
  }
}
