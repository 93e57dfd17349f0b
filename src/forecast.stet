// What would become of the people in the maze if the mower were gone. This is for the player's
// eyes. Visitors know nothing of it.
import ./book { Entry }
import ./grid { Spot }
import ./maze { Maze, last_tick }
import ./ticks

// How far ahead a route is traced.
const route_ticks = 12 * ticks.per_second

pub data Forecast { entry: Entry, route: Set<Spot> }

// Returns a forecast for each visitor who's inside, by their place in the list of visits.
pub fn look_ahead(maze: Maze) -> Map<Int, Forecast> {
  claim terminates
  claim every place: Int { result.has(place) == maze.inside().has(place) }

  inside = maze.inside()
  var future = copy maze, routes = List.filled(maze.visits.size, Set<Spot>())
  while inside.any(index => future.visits[index].entry() is none) {
    invariant future.visits.size == maze.visits.size
    invariant every index in inside { future.visits[index].stage is :inside(_) | :gone(_, _) }

    decreases last_tick - future.now

    future.tick([])
    if future.now - maze.now > route_ticks { continue }
    for index in inside {
      if future.visits[index].spot() is some(spot) { _ = routes[index].add(spot) }
    }
  }

  Map.of(inside, index => {
    entry = future.visits[index].entry() else panic("the loop ran until they were gone")
    (index, Forecast { entry, route: routes[index] })
  })
}
