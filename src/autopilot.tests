// A player for the tests. It imagines a few errands for the mower, and runs the most promising.
import random
import ./app { App }
import ./farm { Farm }
import ./forecast
import ./grid { Heading, Spot }

const ticks_between_plans = 30
const ideas_per_plan = 4
const ticks_imagined = 150

// An errand is the crossings to drive to, in order.
type Autopilot { rng: random.Rng, errand: List<Spot> = [] }

// Starts the mower, and steers it until the exit book opens.
pub fn play_day(edit app: App) {
  var pilot = Autopilot { rng: random.new(0) }
  app.resume()
  while app.phase is :mowing {
    if pilot.next_key(app.farm) is some(heading) { app.steer(heading) }
    app.tick()
  }
}

// Returns the key to press before the next tick, if there is one.
fn Autopilot.next_key(edit self, farm: Farm) -> Heading? {
  if farm.maze.now % ticks_between_plans == 0 {
    var errands: List<List<Spot>> = [@errand]
    for _ in 0..ideas_per_plan { errands.push(@dream_up(farm)) }
    @errand = errands.max_by(errand => promise(farm, errand)) else panic("there's the old errand")
  }

  follow(edit @errand, farm)
}

fn Autopilot.dream_up(edit self, farm: Farm) -> List<Spot> {
  var errand = List.filled_by(4, _ => Spot { x: 1 + 2 * @rng.below(13), y: 1 + 2 * @rng.below(9) })
  if @rng.chance(0.6) and @rng.choice(farm.maze.people()) is some(person) {
    errand[0] = Spot { x: person.x | 1, y: person.y | 1 }
  }

  // This is the crossing just inside the exit.
  if @rng.chance(0.6) {
    errand[1 + @rng.below(2)] = Spot { x: grid.columns - 2, y: farm.maze.corn.gates.exit.y }
  }

  errand
}

fn follow(edit errand: List<Spot>, farm: Farm) -> Heading? {
  at = farm.mower.at
  if not at.is_crossing() or farm.mower.ticks_to_move > 1 { return none }
  while errand.first() == at { _ = errand.remove(0) }
  target = try errand.first()
  if target.y != at.y {
    if target.y < at.y { :north } else { :south }
  } else {
    if target.x < at.x { :west } else { :east }
  }
}

fn promise(farm: Farm, errand: [Spot]) -> Int {
  var future = copy farm, left = copy errand
  for _ in 0..ticks_imagined {
    if follow(edit left, future) is some(heading) { future.steer(heading) }
    future.tick()
  }

  // A visitor with no way out yet can still be helped, but a bored one is lost.
  outlooks = forecast.look_ahead(future.maze).values().map(each => each.entry)
  future.maze.book().sum(entry => if entry.stars() > 0 { 20 + entry.stars() } else { -20 })
    + outlooks.sum(entry => match entry.verdict() {
      :bored => -10
      :delighted => 10
      :stranded => 0
    })
}
