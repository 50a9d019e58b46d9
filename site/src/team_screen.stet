// A manager's view of who works at their restaurant.
import ../../src/crews
import ../../src/people
import ./crew_forms { CrewList }
import ./people_list { PeopleList }
import ./restaurant_layout { RestaurantLayout }

view TeamScreen(restaurant: Text) at "/at/{restaurant}/team" in RestaurantLayout {
  live all_crews = await Server.crews.list(restaurant)
  live roster = await Server.people.list(restaurant)

  <title>"Team"</title>
  <h1>"Team"</h1>
  <CrewList restaurant={restaurant} all_crews={@all_crews}/>
  <PeopleList restaurant={restaurant} roster={@roster}/>
}
