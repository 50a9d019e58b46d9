// The frame around one restaurant's screens.
import icons { Icon }
import router
import ../../src/account
import ../../src/restaurants
import ./layout { AccountMenu, Brand, Layout }

pub view RestaurantLayout(restaurant: Text, children: view()) at "/at/{restaurant}" in Layout {
  live name = await Server.account.my_name()
  live here = await Server.restaurants.workplace(restaurant)
  live section = router.segments().get(2) else ""

  task live { await Server.follow_changes() }

  <div class="shell side">
    <header>
      <div class="masthead">
        <Brand/>
        <p>
          {@here.name}
          if @here.is_admin { " · " <a href="/">"Switch"</a> }
        </p>
      </div>
      <nav>
        if @here.is_manager {
          <a href="/at/{restaurant}/team" aria-current={if @section == "team" { "page" }}>
            <Icon name={icons.users}/>"Team"
          </a>
        }
      </nav>
      <AccountMenu name={@name}/>
    </header>
    <main class="flow">children()</main>
  </div>
}
