// Proofs of the rules in NOTES.md that compare two farms or span many ticks. Nothing calls these.
// Each is about the real Farm.tick or App.tick, from any state that a farm or a game can be in.
import ./app { App }
import ./farm { Farm }
import ./grid { Heading, Spot, Turn }
import ./preview
import ./sight { Scene }
import ./visit { Visit, Walker }

// Rule 2. A cell that nobody is on for 600 ticks is corn at the end of them, whatever is pressed.
// `keys` has the keys that come before each tick.
pub fn closes_within_a_minute(take farm: Farm, spot: Spot, keys: [List<Heading>; 600]) -> Bool {
  claim result

  gates = farm.maze.corn.gates
  if spot == gates.entrance or spot == gates.exit { return true }
  for tick in 0..600 {
    invariant farm.maze.corn.gates == gates and farm.maze.corn.clearance(spot) <= 600 - tick

    play(edit farm, keys[tick])
    if farm.mower.at == spot or farm.maze.people().has(spot) { return true }
  }

  not farm.maze.corn.is_open(spot)
}

// Rule 3. Within three ticks the mower is on a neighboring cell, whatever is pressed.
pub fn mower_moves_on(take farm: Farm, keys: [List<Heading>; 3]) -> Bool {
  claim result

  from = farm.mower.at
  for tick in 0..3 {
    invariant farm.mower.at == from and farm.mower.ticks_to_move <= 3 - tick

    play(edit farm, keys[tick])
    to = farm.mower.at
    if to != from { return (to.x - from.x).abs() + (to.y - from.y).abs() == 1 }
  }

  false
}

fn play(edit farm: Farm, keys: [Heading]) {
  for key in keys { farm.steer(key) }
  farm.tick()
}

// Rule 4. Two visitors with the same habit and the same view make the same move, whoever they are,
// whatever the time, and whatever else is on their farms.
pub proof fn moves_by_habit_and_sight(
  a: Farm,
  place_in_a: Size,
  b: Farm,
  place_in_b: Size,
  walker: Walker,
) {
  require place_in_a < a.maze.visits.size and place_in_b < b.maze.visits.size
  require a.maze.visits[place_in_a].stage == :inside(walker)
    and b.maze.visits[place_in_b].stage == :inside(walker)
  require a.maze.visits[place_in_a].guest.habit == b.maze.visits[place_in_b].guest.habit
  require is_due_to_step(a, place_in_a) == is_due_to_step(b, place_in_b)
  require sight.look_alike(walker.at, scene(a), scene(b))
  claim if a.ticked() returns a_later and b.ticked() returns b_later {
    have_moved_alike(a_later.maze.visits[place_in_a], b_later.maze.visits[place_in_b])
  }

  // They see the same ways, and so choose the same one. It's the exit for both or for neither.
  (one, other) = (scene(a), scene(b))
  sight.same_ways(walker.at, walker.facing, one, other)
  ways = sight.look_around(one.corn, walker.at, walker.facing, one.people, one.machinery)
  if a.maze.visits[place_in_a].guest.habit.choose(ways) is some(turn)
      and walker.at.next(walker.facing.after(turn)) is some(to) {
    prove sight.can_see(one.corn, one.machinery, walker.at, walker.facing.after(turn), to)
    prove (to == one.corn.gates.exit) == (to == other.corn.gates.exit)
  }
}

// The exit never shuts. Someone who's next to it walks out with their next step, whatever their
// habit, the corn, the mower and the other visitors do.
pub proof fn exit_lets_people_out(farm: Farm, place: Size, walker: Walker, heading: Heading) {
  require place < farm.maze.visits.size and farm.maze.visits[place].stage == :inside(walker)
  require walker.at.next(heading) == farm.maze.corn.gates.exit and is_due_to_step(farm, place)
  claim if farm.ticked() returns later { later.maze.visits[place].stage is :gone(_, false) }

  // They can see it, and it's the only way that shows it.
  now = scene(farm)
  exit = now.corn.gates.exit
  prove sight.can_see(now.corn, now.machinery, walker.at, heading, exit)
  ways = sight.look_around(now.corn, walker.at, walker.facing, now.people, now.machinery)
  prove any turn: Turn { walker.facing.after(turn) == heading }
  prove ways.any(way => way.shows_exit)
  prove every way in ways {
    if way.shows_exit { walker.facing.after(way.turn) == heading }
  }
}

// Rule 7. If the player resumes and doesn't steer, the game runs until just the tick that the
// preview shows, and stops there with the same farm and forecasts, and for the same reason.
pub fn preview_comes_true(take app: App) -> ProofOnly<Bool> {
  claim result

  shown = copy app.preview else return proof_only(app.route.is_empty())
  proof preview.turns_are_ignored(app.farm, app.route)
  app.resume()
  while app.phase is :mowing {
    invariant app.is_bound_for(shown) or app.has_ended_as(shown)

    app.tick()
  }

  proof_only(app.has_ended_as(shown))
}

// Rule 8. Whatever is drawn and taken off, once the route is cleared the day resumes just as it
// would have. In `keys`, none is Backspace.
pub fn rubbing_out_changes_nothing(take app: App, keys: [Heading?]) -> Bool {
  claim result

  if app.phase is not :paused { return true }
  before = app.farm
  for key in keys {
    if key is some(heading) { app.add_leg(heading) } else { app.remove_leg() }
  }

  if not app.route.is_empty() { app.clear_route() }
  app.resume()
  app.farm == before and app.route.is_empty()
}

// All that can happen within one attempt at a day.
pub type Event =
  | tick
  | steer(Heading)
  | add_leg(Heading)
  | remove_leg
  | clear_route
  | watch_next
  | pause
  | ask_to_quit
  | stop_asking
  | resume
  | end_day

// Rule 9. Once the game calls a day lost, nothing that the player does wins it.
pub fn lost_day_is_never_won(take app: App, events: [Event]) -> Bool {
  claim result

  if not app.is_out_of_reach() { return true }
  for event in events {
    invariant app.is_lost()

    match event {
      :tick => app.tick()
      :steer(heading) => app.steer(heading)
      :add_leg(heading) => app.add_leg(heading)
      :remove_leg => app.remove_leg()
      :clear_route => app.clear_route()
      :watch_next => app.watch_next()
      :pause => app.pause()
      :ask_to_quit => app.ask_to_quit()
      :stop_asking => app.stop_asking()
      :resume => app.resume()
      :end_day => app.end_lost_day()
    }
  }

  prove app.farm.maze.missed_count() == app.farm.maze.count_past_delight()
  not app.is_won()
}

fn scene(farm: Farm) -> Scene {
  Scene {
    corn: farm.maze.corn,
    people: farm.maze.people(),
    machinery: [farm.mower.at, farm.mower.behind],
  }
}

spec fn is_due_to_step(farm: Farm, place: Int) -> Bool {
  farm.maze.visits.get(place) is some(visit) and (farm.maze.now + 1 - visit.guest.arrival) % 4 == 0
}

// The farmer may have fetched either, since that depends on their wish and isn't their choice.
spec fn have_moved_alike(one: Visit, other: Visit) -> Bool {
  match (one.stage, other.stage) {
    (:gone(_, true), _) | (_, :gone(_, true)) | (:gone(_, false), :gone(_, false)) => true
    (:inside(walker), :inside(twin)) => walker == twin
    else => false
  }
}
