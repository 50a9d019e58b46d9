// A manager's view of who works at their restaurant.
import ../../src/crews
import ./crew_forms { CrewList }
import ./restaurant_layout { RestaurantLayout }

view TeamScreen(restaurant: Text) at "/at/{restaurant}/team" in RestaurantLayout {
  live all_crews = await Server.crews.list(restaurant)

  <title>"Team"</title>
  <h1>"Team"</h1>
  <CrewList restaurant={restaurant} all_crews={@all_crews}/>
}
