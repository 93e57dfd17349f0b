// One day on the farm: the maze and the mower together.
import random
import ./grid { Heading }
import ./layout
import ./maze { Maze }
import ./mower { Mower }
import ./week { Day }

pub type Farm { pub readonly maze: Maze, pub readonly mower: Mower }
  // Corn never closes on the mower.
  claim @maze.corn.is_open(@mower.at)

  // Nobody is under the mower, or in its way back.
  claim not @maze.people().has(@mower.at) and not @maze.people().has(@mower.behind)

// The same seed and day always give the same maze and guests.
pub fn Farm.new(seed: Int, day: Day) -> Farm {
  var rng = random.stream(seed, Int(day))
  corn = layout.cut_maze(edit rng)
  var maze = Maze.new(corn, day.guest_list(edit rng))
  mower = Mower.new()
  maze.mow(mower.at)
  Farm { maze, mower }
}

pub fn Farm.steer(edit self, heading: Heading) { @mower.steer(heading) }

pub fn Farm.tick(edit self) {
  @maze.tick([@mower.at, @mower.behind])
  @mower.drive(@maze.corn, @maze.people())
  @maze.mow(@mower.at)
}
