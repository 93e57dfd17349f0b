// A route that the player draws for the mower. It drives the mower by steering at the right
// moments, just as a player could, so the farm and its visitors know nothing of it.
import ./farm { Farm }
import ./grid { Heading, Spot }
import ./mower { Mower }

pub const max_legs = 40

// One move of the mower.
pub data Step { heading: Heading, to: Spot }

// A route with no legs is no route. A leg is two steps, but the first leg has one more if the mower
// has yet to reach the crossing where it starts, and one fewer if it's half driven.
pub type Route { pub readonly steps: List<Step> = [], pub readonly legs: Int = 0 }
  claim 0 <= @legs <= 40  // This is the rule's number, so that it can judge `max_legs`.
  claim if @legs == 0 { @steps.is_empty() } else { 2 * @legs - 1 <= @steps.size <= 2 * @legs + 1 }

  // It's an unbroken path along the lanes, and each leg ends on a crossing.
  claim every index, step in @steps {
    step.to.is_lane() and step.to.is_crossing() == ((@steps.size - index) % 2 == 1)
  }

  claim every index in 1..@steps.size {
    @steps[index - 1].to.next(@steps[index].heading) == @steps[index].to
  }

// Why a key added no leg.
pub type Refusal = fence | full

// `blocked` has the place, in the day's list of visits, of whoever was in the way.
pub type Ending = arrived | blocked(Int) | closed

pub fn Route.new() -> Route { Route {} }

pub fn Route.is_empty(self) -> Bool { @legs == 0 }

// Whether its first step, if it has one, is from this cell.
pub spec fn Route.leaves_from(self, spot: Spot) -> Bool {
  if @steps.first() is some(step) { spot.next(step.heading) == step.to } else { true }
}

// Adds a leg, or else returns why it can't.
pub fn Route.add_leg(edit self, mower: Mower, heading: Heading) -> Refusal? {
  claim if (old self).leaves_from(mower.at) { @leaves_from(mower.at) }
  claim if result is none { @legs == old @legs + 1 } else { identical(self, old self) }

  // Only a full route or the fence refuses a leg, which goes two cells on from the route's end.
  spec from = (old @steps).last()?.to else mower.next_crossing()
  spec x = from.x + 2 * heading.dx
  spec y = from.y + 2 * heading.dy
  claim (result == :full) == (old @legs == 40)
  claim (result is none) == (old @legs < 40 and 1 <= x <= 25 and 1 <= y <= 17)
  claim if result is none {
    @steps.last() is some(step) and step.to.x == x and step.to.y == y
  }

  if @legs == max_legs { return :full }
  start = @steps.last()?.to else mower.next_crossing()
  (between, end) = start.link(heading) else return :fence
  if @is_empty() and start != mower.at { @steps.push(Step { heading: mower.heading, to: start }) }
  @steps.push(Step { heading, to: between })
  @steps.push(Step { heading, to: end })
  @legs += 1
  none
}

pub fn Route.remove_leg(edit self) {
  claim @legs == max(old @legs - 1, 0)
  claim every spot: Spot {
    if (old self).leaves_from(spot) { @leaves_from(spot) }
  }

  if @legs <= 1 {
    self = Route.new()
  } else {
    @steps.truncate(@steps.size - 2)
    @legs -= 1
  }
}

// Lets one tick pass on the farm, with the mower on this route. Returns how the route ended, if it
// did. The steps that are left are those that the mower hasn't taken.
pub fn Route.follow(edit self, edit farm: Farm) -> Ending? {
  proved require not @is_empty() and not farm.maze.is_over()
  claim never panics
  claim terminates
  claim farm.maze.now == old farm.maze.now + 1
  claim farm.maze.visits.size == (old farm.maze.visits).size
  claim farm.maze.count_past_delight() >= (old farm.maze).count_past_delight()
  claim farm.maze.home_count() == (old farm.maze).home_count()

  // The visitors move, and the mower keeps its pace, just as they would with no route.
  claim identical(farm.maze.visits, (old farm).ticked().maze.visits)
  claim (farm.mower.at != old farm.mower.at) == (old farm.mower.ticks_to_move == 1)

  // When it moves, it takes the next step, unless someone is there.
  claim if (old self).leaves_from(old farm.mower.at) {
    next = (old @steps)[0].to
    if old farm.mower.ticks_to_move > 1 {
      identical(self, old self) and result is not some(:blocked(_) | :arrived)
    } else if farm.maze.people().has(next) {
      identical(self, old self)
        and result is some(:blocked(place))
        and is_last_on(farm, place, next)
    } else {
      farm.mower.at == next and @steps == (old @steps)[1..] and result is not some(:blocked(_))
    }
  }

  claim (result == :closed) == farm.maze.is_over()
  claim (result == :arrived) == (@is_empty() and not farm.maze.is_over())
  claim if result is none { not @is_empty() }

  step = @steps[0]
  is_due = farm.mower.ticks_to_move == 1
  farm.forget_turns()
  if is_due { farm.steer(step.heading) }
  farm.tick()

  if is_due {
    blocker = farm.maze.visits.find_last_where(visit => visit.spot() == step.to)
    if blocker is some(place) { return :blocked(place) }
    _ = @steps.remove(0)
    @legs = min(@legs, @steps.size.ceil_div(2))
  }

  if farm.maze.is_over() { :closed } else if @is_empty() { :arrived } else { none }
}

// Whether this visitor is on the cell, and nobody who's later in the day's list is.
spec fn is_last_on(farm: Farm, place: Int, spot: Spot) -> Bool {
  farm.maze.visits.get(place) is some(visit)
    and visit.spot() == spot
    and every later, other in farm.maze.visits {
      if later > place { other.spot() != spot }
    }
}
