// Proofs of the rules in NOTES.md that compare two farms or span many ticks. Nothing calls these.
// Each is about the real Farm.tick, from any state that a farm can be in.
import ./farm { Farm }
import ./sight { Scene }
import ./visit { Visit, Walker }

// Rule 4. Two visitors with the same habit and the same view make the same move, whoever they are,
// whatever the time, and whatever else is on their farms.
pub proof fn moves_by_habit_and_sight(a: Farm, in_a: Size, b: Farm, in_b: Size, walker: Walker) {
  require in_a < a.maze.visits.size and in_b < b.maze.visits.size
  require a.maze.visits[in_a].stage == :inside(walker)
    and b.maze.visits[in_b].stage == :inside(walker)
  require a.maze.visits[in_a].guest.habit == b.maze.visits[in_b].guest.habit
  require is_due_to_step(a, in_a) == is_due_to_step(b, in_b)
  require sight.look_alike(walker.at, scene(a), scene(b))
  claim if ticked(a) returns a_later and ticked(b) returns b_later {
    have_moved_alike(a_later.maze.visits[in_a], b_later.maze.visits[in_b])
  }

  (one, other) = (scene(a), scene(b))
  sight.same_ways(walker.at, walker.facing, one, other)
  ways = sight.look_around(one.corn, walker.at, walker.facing, one.people, one.machinery)
  if a.maze.visits[in_a].guest.habit.choose(ways) is some(turn)
      and walker.at.next(walker.facing.after(turn)) is some(to) {
    prove sight.can_see(one.corn, one.machinery, walker.at, walker.facing.after(turn), to)
    prove (to == one.corn.gates.exit) == (to == other.corn.gates.exit)
  }

  prove walker.at != one.corn.gates.exit and walker.at != other.corn.gates.exit
  walks_in_scene(a, in_a)
  walks_in_scene(b, in_b)
}

proof fn walks_in_scene(farm: Farm, place: Size) {
  require place < farm.maze.visits.size
  claim if ticked(farm) returns later {
    (before, now) = (scene(farm), farm.maze.now + 1)
    place < later.maze.visits.size
      and farm.maze.visits[place].walks_to(
        later.maze.visits[place],
        now,
        before.corn,
        before.people,
        before.machinery,
      )
  }
}

fn ticked(take farm: Farm) -> Farm {
  farm.tick()
  farm
}

fn scene(farm: Farm) -> Scene {
  Scene {
    corn: farm.maze.corn,
    people: farm.maze.people(),
    machinery: [farm.mower.at, farm.mower.behind],
  }
}

spec fn is_due_to_step(farm: Farm, place: Int) -> Bool {
  farm.maze.visits.get(place) is some(visit) and (farm.maze.now + 1 - visit.guest.arrival) % 4 == 0
}

// The farmer may have fetched either, since that depends on their wish and isn't their choice.
spec fn have_moved_alike(one: Visit, other: Visit) -> Bool {
  match (one.stage, other.stage) {
    (:gone(_, true), _) | (_, :gone(_, true)) | (:gone(_, false), :gone(_, false)) => true
    (:inside(walker), :inside(twin)) => walker == twin
    else => false
  }
}
