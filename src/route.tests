import random
import ./model { Model, cell_of }
import ./week { Day }

fn drawn(farm: Farm, headings: [Heading]) -> Route {
  var route = Route.new()
  for heading in headings { expect route.add_leg(farm.mower, heading) is none }
  route
}

fn Route.cells(self) -> List<(Int, Int)> { @steps.map(step => (Int(step.to.x), Int(step.to.y))) }

fn Route.follow_to_end(edit self, edit farm: Farm) -> Ending {
  loop {
    if @follow(edit farm) is some(ending) { return ending }
  }
}

test "between crossings it starts at the one ahead, even with a turn back remembered" {
  var farm = Farm.new(3, :monday)
  for _ in 0..2 { farm.tick() }
  farm.steer(:west)
  var route = drawn(farm, [:north])
  expect route.legs == 1 and route.cells() == [(15, 9), (15, 8), (15, 7)]
  expect route.follow_to_end(edit farm) == :arrived and farm.mower.at == Spot { x: 15, y: 7 }
}

test "a gate is as much in the way as the rest of the fence" {
  var farm = Farm.new(3, :monday), route = drawn(farm, [:east; 6])
  while route.add_leg(farm.mower, :north) is none {}
  while route.cells().last() != (25, Int(farm.maze.corn.gates.exit.y)) {
    expect route.add_leg(farm.mower, :south) is none
  }

  expect route.add_leg(farm.mower, :east) == :fence
}

test "a leg that's half driven counts, and can be taken off" {
  var farm = Farm.new(3, :monday), route = drawn(farm, [:north, :east])
  for _ in 0..2 { expect route.follow(edit farm) is none }
  expect route.legs == 2
  route.remove_leg()
  expect route.legs == 1 and route.cells() == [(13, 7)]
  route.remove_leg()
  expect route == Route.new()
}

test "all day, routes are drawn, rubbed out and followed as the model says" (seed: u32, day: Day) {
  set_time_limit(120s)
  var farm = Farm.new(seed, day), route = Route.new(), plain = Model.new(farm)
  var rng = random.new(seed)
  while not plain.is_over() {
    while route.is_empty() or rng.chance(0.1) {
      for _ in 0..rng.below(if rng.chance(0.1) { 60 } else { 4 }) {
        heading = Heading.all[rng.below(4)]
        expect (route.add_leg(farm.mower, heading) is none) == plain.draw(heading)
      }

      for _ in 0..rng.below(3) {
        route.remove_leg()
        _ = plain.legs.pop()
      }
    }

    expect route.legs == plain.legs.size
    expect route.steps.map(step => cell_of(step.to)) == plain.route_cells()

    plain.resume()
    plain.tick()
    ending = route.follow(edit farm)
    expect cell_of(farm.mower.at) == plain.mower.at
    expect farm.maze.people().map(spot => cell_of(spot))
      == plain.people.filter_map(person => person.at)
    expect (ending is none) == not plain.legs.is_empty() and (ending == :closed) == plain.is_over()
    expect plain.in_the_way == if ending is some(:blocked(place)) { place } else { none }
    if ending is not none { route = Route.new() }
  }
}
