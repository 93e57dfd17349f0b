// The state of the game. This module knows nothing about the screen.
import ./farm { Farm }
import ./forecast { Forecast }
import ./grid { Heading, Spot }

// Visitors are known by their place in the day's list of visits. `chosen` is the one whom the
// player last asked to watch.
pub type App {
  pub readonly farm: Farm,
  pub readonly forecasts: Map<Int, Forecast> = Map(),
  chosen: Int? = none,
}

pub fn App.new(seed: Int) -> App { App { farm: Farm.new(seed, :monday) } }

pub fn App.steer(edit self, heading: Heading) { @farm.steer(heading) }

pub fn App.tick(edit self) {
  @farm.tick()
  @forecasts = forecast.look_ahead(@farm.maze)
}

// Returns the visitor whose route is shown. Unless the player chose one who's still inside, it's
// whoever is due out first and can still be delighted.
pub fn App.watched(self) -> Int? {
  maze = @farm.maze
  inside = maze.inside()
  if @chosen is some(index) and inside.has(index) { return index }
  inside.min_by(index => {
    guest = maze.visits[index].guest
    (maze.now > guest.arrival + guest.longest(), guest.arrival + guest.wish)
  })
}

pub fn App.watched_route(self) -> Set<Spot> {
  index = @watched() else return Set()
  @forecasts.get(index)?.route else panic("everyone inside has a forecast")
}

pub fn App.watch_next(edit self) {
  current = @watched() else return
  inside = @farm.maze.inside()
  @chosen = inside.first_where(index => index > current) else inside.first()
}
