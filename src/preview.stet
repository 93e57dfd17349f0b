// How a route will end if nobody steers. It's found by driving the route on a copy of the farm.
import ./farm { Farm }
import ./forecast { Forecast }
import ./grid { Spot }
import ./route { Ending, Route }

// `farm` and `forecasts` are as they'll be at the end. `steps_taken` is how many of the route's
// steps the mower will have taken. `walks` has the cells that each visitor will stand on meanwhile.
pub data Preview {
  ending: Ending,
  farm: Farm,
  forecasts: Map<Int, Forecast>,
  steps_taken: Int,
  walks: List<Set<Spot>>,
}

pub fn look_ahead(farm: Farm, route: Route) -> Preview? {
  if route.is_empty() { return none }
  var future = copy farm, rest = copy route, walks = List.filled(farm.maze.visits.size, Set<Spot>())
  loop {
    outcome = rest.follow(edit future)
    for place, visit in future.maze.visits {
      if visit.spot() is some(spot) { _ = walks[place].add(spot) }
    }

    ending = outcome else continue
    return Preview {
      ending,
      forecasts: forecast.look_ahead(future.maze),
      farm: future,
      steps_taken: route.steps.size - rest.steps.size,
      walks,
    }
  }
}

// Returns the cells that this visitor will stand on during the route, and in their forecast after
// it.
pub fn Preview.walk(self, place: Int) -> Set<Spot> {
  after = @forecasts.get(place) else return @walks[place]
  @walks[place].union(after.route)
}
