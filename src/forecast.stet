// What would become of the people in the maze if the mower were gone. This is for the player's
// eyes. Visitors know nothing of it.
import ./book { Entry }
import ./grid { Spot }
import ./maze { Maze, last_tick }
import ./ticks

// How far ahead a visitor's walk is traced.
const walk_ticks = 12 * ticks.per_second

// `entry` is the line that they'd get in the book, and `walk` is the cells that they'd stand on
// next.
pub data Forecast { entry: Entry, walk: Set<Spot> }

// Returns a forecast for each visitor who's inside, by their place in the list of visits.
pub fn look_ahead(maze: Maze) -> Map<Int, Forecast> {
  claim terminates
  claim every place: Int { result.has(place) == maze.inside().has(place) }

  inside = maze.inside()
  var future = copy maze, walks = List.filled(maze.visits.size, Set<Spot>())
  while inside.any(place => future.visits[place].entry() is none) {
    invariant future.visits.size == maze.visits.size
    invariant every place in inside { future.visits[place].stage is :inside(_) | :gone(_, _) }

    decreases last_tick - future.now

    future.tick([])
    if future.now - maze.now > walk_ticks { continue }
    for place in inside {
      if future.visits[place].spot() is some(spot) { _ = walks[place].add(spot) }
    }
  }

  Map.of(inside, place => {
    entry = future.visits[place].entry() else panic("the loop ran until they were gone")
    (place, Forecast { entry, walk: walks[place] })
  })
}
