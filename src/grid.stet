// Cells and directions on the farm. Inside the fence, lanes run along the odd rows and columns.
// The cells between them are never cut, so however much is mown, what's left is a maze.

pub const columns = 27
pub const rows = 19

pub type Column = Int where 0 <= it < columns
pub type Row = Int where 0 <= it < rows
pub data Spot { x: Column, y: Row }

pub table Heading | dx: Int | dy: Int {
  north           | 0       | -1
  east            | 1       | 0
  south           | 0       | 1
  west            | -1      | 0
}

pub table Turn | quarters: Int {
  ahead        | 0
  right        | 1
  back         | 2
  left         | 3
}

pub fn Heading.after(self, turn: Turn) -> Heading {
  // On the screen, y runs downward.
  claim (result.dx, result.dy) == match turn {
    :ahead => (@dx, @dy)
    :right => (-@dy, @dx)
    :back => (-@dx, -@dy)
    :left => (@dy, -@dx)
  }

  Heading.all[(Int(self) + turn.quarters) % 4]
}

// How many cells it is to `to` in a straight line along this heading, or 0 if it isn't that way.
pub spec fn Spot.cells_to(self, to: Spot, heading: Heading) -> Int {
  match heading {
    :north => if to.x == @x and to.y < @y { @y - to.y } else { 0 }
    :east => if to.y == @y and to.x > @x { to.x - @x } else { 0 }
    :south => if to.x == @x and to.y > @y { to.y - @y } else { 0 }
    :west => if to.y == @y and to.x < @x { @x - to.x } else { 0 }
  }
}

// Returns the neighboring cell, or none at the edge of the farm.
pub fn Spot.next(self, heading: Heading) -> Spot? {
  claim every to: Spot { (result == to) == (@cells_to(to, heading) == 1) }

  Spot { x: try Column.of(@x + heading.dx), y: try Row.of(@y + heading.dy) }
}

// Returns the cell that leads from this crossing to the next one, and that crossing.
pub fn Spot.link(self, heading: Heading) -> (Spot, Spot)? {
  between = try @next(heading)
  (between, try between.next(heading))
}

pub fn Spot.is_fence(self) -> Bool { @x == 0 or @x == columns - 1 or @y == 0 or @y == rows - 1 }

// A lane is a cell that can be mown, whether or not corn stands on it now.
pub fn Spot.is_lane(self) -> Bool { not @is_fence() and (@x % 2 == 1 or @y % 2 == 1) }

pub fn Spot.is_crossing(self) -> Bool { @x % 2 == 1 and @y % 2 == 1 }

pub fn all_spots() -> List<Spot> {
  var spots = List<Spot>()
  for y in 0..rows {
    for x in 0..columns { spots.push(Spot { x, y }) }
  }

  spots
}

expect Heading.north.after(:left) == :west and Heading.west.after(:right) == :north
expect Spot { x: 1, y: 1 }.next(:south) == Spot { x: 1, y: 2 }
expect Spot { x: 0, y: 1 }.next(:west) is none
expect Spot { x: 2, y: 1 }.is_lane() and not Spot { x: 2, y: 2 }.is_lane()
