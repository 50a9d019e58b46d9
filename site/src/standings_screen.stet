// A restaurant's first screen.
import ./restaurant_layout { RestaurantLayout }

view StandingsScreen(restaurant: Text) at "/at/{restaurant}" in RestaurantLayout {
  <title>"Standings"</title>
  <h1>"Standings"</h1>
}
