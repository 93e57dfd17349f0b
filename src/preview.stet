// How a route will end if nobody steers. It's found by driving the route on a copy of the farm.
import ./farm { Farm }
import ./forecast { Forecast }
import ./grid { Spot }
import ./maze { last_tick }
import ./route { Ending, Route }

// `farm` and `forecasts` are as they'll be at the end. `steps_taken` is how many of the route's
// steps the mower will have taken. `walks` has the cells that each visitor will stand on meanwhile.
pub data Preview {
  ending: Ending,
  farm: Farm,
  forecasts: Map<Int, Forecast>,
  steps_taken: Int,
  walks: List<Set<Spot>>,
}

// The farm at the end of the route, and how that comes about.
pub spec fn outcome(farm: Farm, route: Route) -> (Farm, Ending)? {
  decreases max(last_tick - farm.maze.now, 0)

  if route.is_empty() or farm.maze.is_over() { return none }
  (later, rest, ending) = try followed(farm, route)
  if ending is some(how) { (later, how) } else { outcome(later, rest) }
}

// The result is optional so that a recursive spec can call this. To a proof, it's none if memory
// runs out.
fn followed(take farm: Farm, take route: Route) -> (Farm, Route, Ending?)? {
  proved require not route.is_empty() and not farm.maze.is_over()
  claim if result is some((later, _, _)) { later.maze.now == (old farm).maze.now + 1 }

  ending = route.follow(edit farm)
  (farm, route, ending)
}

// Resuming forgets the mower's turns, which makes no difference to how its route ends.
pub proof fn turns_are_ignored(farm: Farm, route: Route) {
  require not route.is_empty() and not farm.maze.is_over()
  claim identical(outcome(farm.without_turns(), route), outcome(farm, route))

  prove identical(farm.without_turns().without_turns(), farm.without_turns())
  prove identical(followed(farm.without_turns(), route), followed(farm, route))
}

pub fn look_ahead(farm: Farm, route: Route) -> Preview? {
  proved require route.is_empty() or not farm.maze.is_over()
  claim terminates
  claim (result is none) == route.is_empty()
  claim if result is some(preview) {
    identical(outcome(farm, route), some((preview.farm, preview.ending)))
      and identical(preview.forecasts, forecast.look_ahead(preview.farm.maze))
  }

  if route.is_empty() { return none }
  var future = copy farm, rest = copy route, walks = List.filled(farm.maze.visits.size, Set<Spot>())
  loop {
    invariant identical(outcome(future, rest), outcome(farm, route))
    decreases last_tick - future.maze.now

    progress = rest.follow(edit future)
    for place, visit in future.maze.visits {
      if visit.spot() is some(spot) { _ = walks[place].add(spot) }
    }

    ending = progress else continue
    return Preview {
      ending,
      forecasts: forecast.look_ahead(future.maze),
      farm: future,
      steps_taken: route.steps.size - rest.steps.size,
      walks,
    }
  }
}

// Returns the cells that this visitor will stand on during the route, and in their forecast after
// it.
pub fn Preview.walk(self, place: Int) -> Set<Spot> {
  after = @forecasts.get(place) else return @walks[place]
  @walks[place].union(after.walk)
}
