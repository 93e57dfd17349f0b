import random
import ./field { Gates }
import ./layout

fn at(x: grid.Column, y: grid.Row) -> Spot { Spot { x, y } }

// Returns a field with one lane, from the entrance to the exit.
fn avenue() -> Field {
  var corn = Field.new(Gates { entrance: at(0, 1), exit: at(26, 1) })
  for x in 1..26 { corn.clear(at(x, 1), 10 * x) }
  corn
}

test "a visitor sees along open lanes, as far as the exit" {
  expect look_around(avenue(), at(5, 1), :north, [at(5, 1), at(9, 1), at(8, 1)], []) == [
    Way { turn: :right, length: 21, clearance: 60, nearest_person: 3, shows_exit: true },
    Way { turn: :left, length: 4, clearance: 40 },
  ]
}

test "the mower hides what's behind it" {
  ways = look_around(avenue(), at(1, 1), :east, [at(9, 1)], [at(7, 1), at(8, 1)])
  expect ways == [Way { turn: :ahead, length: 5, clearance: 20 }]
}

// Whether the two share a row or a column, with nothing but open cells between them.
fn is_in_view(corn: Field, from: Spot, to: Spot) -> Bool {
  (from.x == to.x or from.y == to.y) and grid.all_spots().all(spot => {
    is_within = min(from.x, to.x) <= spot.x <= max(from.x, to.x)
      and min(from.y, to.y) <= spot.y <= max(from.y, to.y)
    not is_within or spot == to or corn.is_open(spot)
  })
}

test "nothing that's out of view changes what a visitor sees" (seed: u32, facing: Heading) {
  var rng = random.new(seed)
  corn = layout.cut_maze(edit rng)
  from = at(1 + 2 * rng.below(13), 1 + 2 * rng.below(9))
  people = rng.sample(grid.all_spots(), 60)

  // Every hidden cell is mown, and has someone on it just if it didn't before.
  var other_corn = copy corn, other_people = List<Spot>()
  for spot in grid.all_spots() {
    is_hidden = not is_in_view(corn, from, spot)
    if is_hidden { other_corn.clear(spot, field.mown_ticks) }
    if people.has(spot) != is_hidden { other_people.push(spot) }
  }

  expect look_around(other_corn, from, facing, other_people, [])
    == look_around(corn, from, facing, people, [])
}
