// The first screen. It lists the restaurants for an admin, and takes anyone else to their own.
import calls
import editing { Draft }
import icons { Icon }
import locale
import router
import widgets/combobox
import widgets/dialog
import ../../src/restaurants { Details, ListedRestaurant }
import ./layout { AccountLayout, Field }

view RestaurantsScreen() at "/" in AccountLayout {
  live home = await Server.restaurants.home()
  live listed = await Server.restaurants.list()

  task go_home {
    restart on @home

    if @home is :restaurant(id) { router.replace("/at/{id}") }
  }

  match @home {
    :everywhere => <RestaurantList listed={@listed}/>
    :nowhere => <p class="empty">
      "You aren't at a restaurant yet. Ask an admin to add you to one."
    </p>
    :restaurant(_) => {}
  }
}

view RestaurantList(listed: List<ListedRestaurant>) {
  var is_adding = false

  <title>"Restaurants"</title>
  <header>
    <hgroup><h1>"Restaurants"</h1><p>"Each one has a contest of its own."</p></hgroup>
    <button class="primary" on.click={@is_adding = true}>
      <Icon name={icons.plus}/>"Add a restaurant"
    </button>
  </header>
  if listed.is_empty() {
    <p class="empty">"Add your first restaurant. Then name its crews, and invite their leaders."</p>
  }
  <ul class="restaurants">
    for restaurant in listed { <RestaurantRow restaurant={restaurant}/> }
  </ul>
  if @is_adding { <NewRestaurant on.close={@is_adding = false}/> }
}

view RestaurantRow(restaurant: ListedRestaurant) {
  var is_editing = false

  <li class="card">
    <span class="logo"><Icon name={icons.store}/></span>
    <div class="two-lines">
      <a class="covering" href="/at/{restaurant.id}"><strong>{restaurant.details.name}</strong></a>
      <small>{restaurant.details.time_zone else ""}</small>
    </div>
    <button class="ghost" aria-label="Edit {restaurant.details.name}" on.click={@is_editing = true}>
      "Edit"
    </button>
    if @is_editing {
      <RestaurantEditor restaurant={restaurant} on.close={@is_editing = false}/>
    }
  </li>
}

view NewRestaurant(on.close) {
  var draft = Draft<Details>.blank().preset((edit new) => new.time_zone.set(locale.zone_name()))

  <dialog.Dialog aria-label="New restaurant" on.close={on.close()}>
    <form
      edits={edit @draft}
      key={1}
      on.submit={
        _ = await Server.restaurants.add(form)
        on.close()
      }
    >
      <h2>"New restaurant"</h2>
      <RestaurantFields draft={edit @draft} on.cancel={on.close()}/>
    </form>
  </dialog.Dialog>
}

view RestaurantEditor(restaurant: ListedRestaurant, on.close) {
  var draft = Draft.of(restaurant.details)

  <dialog.Dialog aria-label="Edit restaurant" on.close={on.close()}>
    <form
      edits={edit @draft}
      key={restaurant.id}
      on.submit={
        await Server.restaurants.update(restaurant.id, form)
        on.close()
      }
    >
      <h2>"Edit restaurant"</h2>
      <RestaurantFields draft={edit @draft} on.cancel={on.close()}/>
    </form>
  </dialog.Dialog>
}

view RestaurantFields(edit draft: Draft<Details>, on.cancel) {
  var search = ""
  live zones = Server.restaurants.time_zones(@search)

  <Field label="Name" value={edit @draft.name} required autofocus/>
  <div>
    <label>
      "Time zone"
      <combobox.SelectField
        value={edit @draft.time_zone}
        options={@zones.map(found => found.map(zone_option))}
        saved={(@draft.time_zone.value() else none).map(zone_option)}
        placeholder="Search by city"
        style.width="100%"
        required
        on.search={@search = value}
      />
    </label>
  </div>
  <footer>
    <button type="button" on.click={on.cancel()}>"Cancel"</button>
    <button class="primary">"Save"</button>
  </footer>
}

fn zone_option(zone: Text) -> combobox.Option {
  combobox.Option { value: zone, label: zone.replace("_", " ") }
}
