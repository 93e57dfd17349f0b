// One day on the farm: the maze and the mower together.
import random
import ./grid { Heading, Spot }
import ./layout
import ./maze { Maze, last_tick }
import ./mower { Mower }
import ./week { Day }

pub type Farm { pub readonly maze: Maze, pub readonly mower: Mower }
  // Corn never closes on the mower.
  claim @maze.corn.is_open(@mower.at)

  // Nobody is under the mower, or in its way back.
  claim not @maze.people().has(@mower.at) and not @maze.people().has(@mower.behind)

// The same seed and day always give the same maze and guests.
pub fn Farm.new(seed: Int, day: Day) -> Farm {
  claim result.maze.now == 0 and result.maze.visits.size == day.guests

  var rng = random.stream(seed, Int(day))
  corn = layout.cut_maze(edit rng)
  var maze = Maze.new(corn, day.guest_list(edit rng))
  mower = Mower.new()
  maze.mow(mower.at)
  Farm { maze, mower }
}

pub fn Farm.steer(edit self, heading: Heading) {
  // A key neither passes time nor holds the mower back.
  claim identical(@maze, old @maze)
  claim @mower.at == old @mower.at and @mower.ticks_to_move == old @mower.ticks_to_move

  @mower.steer(heading)
}

pub fn Farm.forget_turns(edit self) { @mower.forget_turns() }

// Claims use these two, since they can't make a call that edits.
pub fn Farm.without_turns(take self) -> Farm {
  @forget_turns()
  self
}

pub fn Farm.ticked(take self) -> Farm {
  proved require not @maze.is_over()
  claim never panics
  claim terminates

  @tick()
  self
}

pub fn Farm.tick(edit self) {
  // A cell is a tick closer to closing unless the mower or a visitor is on it.
  claim every spot: Spot {
    if spot != @mower.at and not @maze.people().has(spot) {
      @maze.corn.clearance(spot) == max((old @maze.corn).clearance(spot) - 1, 0)
    }
  }

  claim @maze.corn.gates == old @maze.corn.gates

  // The visitors have one tick, and look at the farm as it stood before it.
  claim @maze.now == old @maze.now + 1 and @maze.visits.size == (old @maze.visits).size
  claim every place, visit in @maze.visits {
    (old @maze.visits)[place].leads_to(visit, @maze.now, old @maze.corn)
  }

  claim every place, visit in @maze.visits {
    (old @maze.visits)[place].walks_to(visit, @maze.now, old @maze.corn, (old @maze).people(), [
      old @mower.at,
      old @mower.behind,
    ])
  }

  claim @maze.count_past_delight() >= (old @maze).count_past_delight()
  claim @maze.home_count() == (old @maze).home_count()

  // The mower moves, or is a tick closer to moving.
  claim @mower.at != old @mower.at or @mower.ticks_to_move == old @mower.ticks_to_move - 1

  @maze.tick([@mower.at, @mower.behind])
  @mower.drive(@maze.corn, @maze.people())
  @maze.mow(@mower.at)
}

// Lets nobody else in, and runs the day until those who are inside have come out.
pub fn Farm.close_early(edit self) {
  claim terminates
  claim @maze.is_over() and @maze.follows_early_close(old @maze)
  claim @maze.count_past_delight() >= (old @maze).count_past_delight()

  @maze.cancel_arrivals()
  while not @maze.is_over() {
    decreases last_tick - @maze.now

    @tick()
  }
}
