// The corn, and how it's cut, trodden down and grows back.
import ./grid { Spot, columns, rows }
import ./ticks

// How long a cell stays open after it's mown, and after it's walked on.
pub const mown_ticks = 40 * ticks.per_second
pub const trodden_ticks = 15 * ticks.per_second

// The ticks until corn closes a cell. It's 0 where the corn is standing.
pub type Clearance = Int where 0 <= it <= mown_ticks

// The two gaps in the fence. They never grow over.
pub data Gates { entrance: Spot, exit: Spot }
  where entrance.is_fence() and exit.is_fence() and entrance != exit

pub type Field { pub readonly gates: Gates, cells: [[Clearance; columns]; rows] }

// Returns a field of standing corn.
pub fn Field.new(gates: Gates) -> Field { Field { gates, cells: [[0; columns]; rows] } }

pub fn Field.clearance(self, spot: Spot) -> Clearance { @cells[spot.y][spot.x] }

pub fn Field.is_gate(self, spot: Spot) -> Bool { spot == @gates.entrance or spot == @gates.exit }

pub fn Field.is_open(self, spot: Spot) -> Bool { @is_gate(spot) or @clearance(spot) > 0 }

// Keeps the cell open for at least this long.
pub fn Field.clear(edit self, spot: Spot, clearance: Clearance) {
  claim @gates == old @gates
  claim every other: Spot {
    @clearance(other) == max((old self).clearance(other), if other == spot { clearance } else { 0 })
  }

  @cells[spot.y][spot.x] = max(@clearance(spot), clearance)
}

// Lets one tick pass, with people standing at `feet`.
pub fn Field.grow(edit self, feet: [Spot]) {
  claim @gates == old @gates
  claim every spot in feet { @is_open(spot) }

  // Every other cell is a tick closer to closing.
  claim every spot: Spot {
    if not feet.has(spot) { @clearance(spot) == max((old self).clearance(spot) - 1, 0) }
  }

  for edit row in @cells { row = grown(row) }
  for spot in feet { @clear(spot, trodden_ticks) }
}

fn grown(take row: [Clearance; columns]) -> [Clearance; columns] {
  claim every x in 0..columns { result[x] == max((old row)[x] - 1, 0) }

  for edit clearance in row { clearance = max(clearance - 1, 0) }
  row
}
