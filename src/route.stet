// A route that the player draws for the mower. It drives the mower by steering at the right
// moments, just as a player could, so the farm and its visitors know nothing of it.
import ./farm { Farm }
import ./grid { Heading, Spot }
import ./mower { Mower }

pub const max_legs = 40

// One move of the mower.
pub data Step { heading: Heading, to: Spot }

// A route with no legs is no route. A leg is two steps, but the first leg has one more if the mower
// has yet to reach the crossing where it starts, and one fewer if it's half driven.
pub type Route { pub readonly steps: List<Step> = [], pub readonly legs: Int = 0 }

// Why a key added no leg.
pub type Refusal = fence | full

// `blocked` has the place, in the day's list of visits, of whoever was in the way.
pub type Ending = arrived | blocked(Int) | closed

pub fn Route.new() -> Route { Route {} }

pub fn Route.is_empty(self) -> Bool { @legs == 0 }

// Adds a leg, or else returns why it can't.
pub fn Route.add_leg(edit self, mower: Mower, heading: Heading) -> Refusal? {
  if @legs == max_legs { return :full }
  start = @steps.last()?.to else mower.next_crossing()
  (between, end) = start.link(heading) else return :fence
  if @is_empty() and start != mower.at { @steps.push(Step { heading: mower.heading, to: start }) }
  @steps.push(Step { heading, to: between })
  @steps.push(Step { heading, to: end })
  @legs += 1
  none
}

pub fn Route.remove_leg(edit self) {
  if @legs <= 1 {
    self = Route.new()
  } else {
    @steps.truncate(@steps.size - 2)
    @legs -= 1
  }
}

// Lets one tick pass on the farm, with the mower on this route. Returns how the route ended, if it
// did. The steps that are left are those that the mower hasn't taken.
pub fn Route.follow(edit self, edit farm: Farm) -> Ending? {
  step = @steps.first() else panic("only a route with a leg is followed")
  is_due = farm.mower.ticks_to_move == 1
  farm.forget_turns()
  if is_due { farm.steer(step.heading) }
  farm.tick()

  if is_due {
    blocker = farm.maze.visits.find_last_where(visit => visit.spot() == step.to)
    if blocker is some(place) { return :blocked(place) }
    _ = @steps.remove(0)
    @legs = min(@legs, @steps.size.ceil_div(2))
  }

  if farm.maze.is_over() { :closed } else if @is_empty() { :arrived } else { none }
}
