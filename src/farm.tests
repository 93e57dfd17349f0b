// Plays whole days with random steering, and watches the rules from outside.
import ./grid { Spot }
import ./model { Model, cell_of, step_of }
import ./book
import ./habit
import ./route { Route }

fn distance(a: Spot, b: Spot) -> Int { (a.x - b.x).abs() + (a.y - b.y).abs() }

// Half of the time this heads for someone, since that's where the rules are under strain.
fn reckless_heading(farm: Farm, edit rng: random.Rng) -> Heading {
  if rng.chance(0.5) and rng.choice(farm.maze.people()) is some(target) {
    return Heading.all.min_by(heading => {
      distance(farm.mower.at.next(heading) else panic("the mower is inside the fence"), target)
    }) else panic("there are four headings")
  }

  Heading.all[rng.below(4)]
}

test "the rules hold all day, however the mower is driven" {
  (seed, day) = (each(0..4), each(Day.all))
  var farm = Farm.new(seed, day), rng = random.new(seed)
  var ticks_seen_inside = Map<Text, Int>(), last_touched = Map<Spot, Int>(), last_move = 0
  while not farm.maze.is_over() {
    before = farm
    if rng.chance(0.3) { farm.steer(reckless_heading(farm, edit rng)) }
    farm.tick()
    (corn, now) = (farm.maze.corn, farm.maze.now)

    if farm.mower.at != before.mower.at { last_move = now }
    expect now - last_move < 3 and distance(farm.mower.at, before.mower.at) <= 1
    expect corn.is_open(farm.mower.at)
    last_touched[farm.mower.at] = now

    for place, visit in farm.maze.visits {
      spot = visit.spot() else continue
      from = before.maze.visits[place].spot() else corn.gates.entrance
      expect distance(from, spot) <= 1 and before.maze.corn.is_open(spot)
      expect corn.is_open(spot) and spot != farm.mower.at
      ticks_seen_inside.increment(visit.guest.name)
      last_touched[spot] = now
    }

    if now % 50 == 0 {
      for spot in grid.all_spots().filter(spot => corn.is_open(spot) and not corn.is_gate(spot)) {
        expect spot.is_lane() and now - (last_touched.get(spot) else 0) < 600
      }
    }
  }

  book = farm.maze.book()
  expect book.size == day.guests
  expect Map.of(book, entry => (entry.guest.name, Int(entry.ticks))) == ticks_seen_inside
}

fn expect_same_visitors(farm: Farm, plain: Model) {
  for place, person in plain.people {
    match farm.maze.visits[place].stage {
      :expected => expect person.at is none and not person.has_gone
      :stayed_home => expect person.stays_home
      :inside(walker) => {
        expect (cell_of(walker.at), step_of(walker.facing)) == (person.at, person.facing)
      }
      :gone(ticks, was_fetched) => {
        expect person.has_gone and ticks == person.ticks and was_fetched == person.was_fetched
      }
    }
  }
}

fn expect_same_corn(farm: Farm, plain: Model) {
  for spot in grid.all_spots() {
    expect farm.maze.corn.clearance(spot) == plain.ticks_left(cell_of(spot))
  }
}

fn play_beside_model(take farm: Farm, edit rng: random.Rng) {
  var plain = Model.new(farm)
  while plain.people.any(person => not person.has_gone) {
    expect not farm.maze.is_over()
    while rng.chance(0.25) {
      heading = reckless_heading(farm, edit rng)
      farm.steer(heading)
      plain.steer(heading)
    }

    farm.tick()
    plain.tick()

    expect cell_of(farm.mower.at) == plain.mower.at
    expect cell_of(farm.mower.behind) == plain.mower.behind()
    expect_same_visitors(farm, plain)
    if plain.now % 25 == 0 { expect_same_corn(farm, plain) }
  }

  expect farm.maze.is_over()
}

test "all day, the farm does just what a plain model does" (seed: u32, day: Day) {
  set_time_limit(120s)
  var rng = random.new(seed)
  play_beside_model(Farm.new(seed, day), edit rng)
}

// A real day spreads its guests out, so this is where they meet most.
test "a crowd of any habits, close behind each other, walks as the model does" (seed: u32) {
  set_time_limit(120s)
  var rng = random.new(seed)
  guests = List.filled_by(12, place => book.Guest {
    name: "Guest {place}",
    habit: habit.Habit.all[rng.below(6)],
    wish: 100 + rng.below(300),
    arrival: 1 + rng.below(100),
  })

  farm = Farm.new(seed, :monday)
  play_beside_model(Farm { ..farm, maze: Maze.new(farm.maze.corn, guests) }, edit rng)
}

test "of several people on a route's next cell, it's the last one in who's in the way" {
  monday = Farm.new(3, :monday)
  ada = monday.maze.visits[0].guest
  latecomer = book.Guest { ..ada, arrival: 500 }
  var farm = Farm { ..monday, maze: Maze.new(monday.maze.corn, [ada, ada, latecomer]) }
  var route = Route.new()
  for leg in 0..8 {
    expect route.add_leg(farm.mower, if leg < 2 { :south } else { :west }) is none
  }

  for _ in 0..34 { expect route.follow(edit farm) is none }
  expect route.follow(edit farm) == :blocked(1)
}

test "a seed repeats its day, and another seed doesn't" {
  expect Farm.new(7, :friday) == Farm.new(7, :friday)
  expect Farm.new(7, :friday) != Farm.new(8, :friday)
}
