// The maze that the farmer cuts before each day opens.
import random
import ./field { Field, Gates, mown_ticks }
import ./grid { Heading, Spot, columns, rows }

// The crossing just inside the entrance.
fn first_crossing(gates: Gates) -> Spot { Spot { x: 1, y: gates.entrance.y } }

// Returns a maze with just one way between any two crossings. Its far ends grow over first, so it
// shrinks toward the entrance and doesn't break into pieces.
pub fn cut_maze(edit rng: random.Rng) -> Field {
  gates = Gates {
    entrance: Spot { x: 0, y: lane_row(edit rng) },
    exit: Spot { x: columns - 1, y: lane_row(edit rng) },
  }

  depths = winding_paths(first_crossing(gates), edit rng)
  deepest = depths.values().max() else panic("the first crossing is always cut")
  var corn = Field.new(gates)
  for spot, depth in depths {
    corn.clear(spot, mown_ticks - mown_ticks * 3 / 4 * depth / deepest)
  }

  corn
}

fn lane_row(edit rng: random.Rng) -> grid.Row { 1 + 2 * rng.below(rows / 2) }

// Searches depth first in a random order. Returns each cell that's cut, with its distance from
// `start` along the paths.
fn winding_paths(start: Spot, edit rng: random.Rng) -> Map<Spot, Int> {
  var depths = Map.of_pairs([(start, 0)]), trail: List<Spot> = [start]
  while trail.last() is some(at) {
    uncut =
      Heading.all.filter_map(heading => at.link(heading)).filter(((_, to)) => not depths.has(to))
    if rng.choice(uncut) is some((between, to)) {
      depths[between] = 2 * trail.size - 1
      depths[to] = 2 * trail.size
      trail.push(to)
    } else {
      _ = trail.pop()
    }
  }

  depths
}
