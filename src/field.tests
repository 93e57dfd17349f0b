const gates = Gates { entrance: Spot { x: 0, y: 1 }, exit: Spot { x: 26, y: 17 } }
const middle = Spot { x: 13, y: 9 }

fn ticks_until_closed(edit field: Field, spot: Spot) -> Int {
  var count = 0
  while field.is_open(spot) {
    field.grow([])
    count += 1
  }

  count
}

test "a mown cell closes after 40 seconds" {
  var field = Field.new(gates)
  field.clear(middle, mown_ticks)
  expect ticks_until_closed(edit field, middle) == 400
}

test "feet keep a cell open for as long as they stay, and for 15 seconds more" {
  var field = Field.new(gates)
  field.clear(middle, 1)
  for _ in 0..1000 {
    field.grow([middle])
    expect field.is_open(middle)
  }

  expect ticks_until_closed(edit field, middle) == 150
}

test "feet don't make a freshly mown cell close sooner" {
  var field = Field.new(gates)
  field.clear(middle, mown_ticks)
  field.grow([middle])
  expect ticks_until_closed(edit field, middle) == 399
}

test "after a minute alone, only the gates are open" {
  var field = Field.new(gates)
  for spot in grid.all_spots() { field.clear(spot, mown_ticks) }
  for _ in 0..600 { field.grow([]) }
  expect grid.all_spots().filter(spot => field.is_open(spot)) == [gates.entrance, gates.exit]
}
