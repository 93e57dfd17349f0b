import ./field { Gates }

const standing_corn = Field.new(Gates { entrance: Spot { x: 0, y: 1 }, exit: Spot { x: 26, y: 9 } })

// Drives for this many cells, and returns where the mower is then.
fn Mower.travel(edit self, cells: Int, people: [Spot] = []) -> (Int, Int) {
  for _ in 0..cells {
    from = @at
    while @at == from { @drive(standing_corn, people) }
  }

  (@at.x, @at.y)
}

test "left alone, it goes straight on, and turns at the fence even where that has a gate" {
  var mower = Mower.new()
  expect mower.travel(12) == (25, 9)
  expect mower.travel(1) == (25, 10)
}

test "a turn waits for the next crossing, but turning back doesn't" {
  var mower = Mower.new()
  _ = mower.travel(1)
  mower.steer(:north)
  expect mower.travel(2) == (15, 8)
  mower.steer(:south)
  expect mower.travel(1) == (15, 9)
}

test "two quick turns are both taken, however long each key is held" {
  var mower = Mower.new()
  for heading in [Heading.north, :north, :north, :west, :west] { mower.steer(heading) }
  expect mower.travel(4) == (11, 7)
}

test "a turn into the fence is forgotten" {
  var mower = Mower.new()
  _ = mower.travel(13)
  mower.steer(:east)
  expect mower.travel(9) == (23, 17)
}

test "it turns aside from people: right, or else left, or else back" {
  (ahead, right, left) = (Spot { x: 14, y: 9 }, Spot { x: 13, y: 10 }, Spot { x: 13, y: 8 })
  var first = Mower.new(), second = Mower.new(), third = Mower.new()
  expect first.travel(1, [ahead]) == (13, 10)
  expect second.travel(1, [ahead, right]) == (13, 8)
  expect third.travel(1, [ahead, right, left]) == (12, 9)
}

test "it can't be steered into someone" {
  var mower = Mower.new()
  mower.steer(:north)
  expect mower.travel(1, [Spot { x: 13, y: 8 }]) == (14, 9)
}

test "standing corn slows it down" {
  var corn = standing_corn, mower = Mower.new()
  corn.clear(Spot { x: 15, y: 9 }, 1)
  var columns = List<Int>()
  for _ in 0..7 {
    mower.drive(corn, [])
    columns.push(mower.at.x)
  }

  expect columns == [13, 14, 14, 14, 15, 15, 16]
}
