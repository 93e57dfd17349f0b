// What a visitor can see: a straight line each way, as far as the corn, the fence or the mower.
part proofs/out_of_sight

import ./field { Clearance, Field }
import ./grid { Heading, Spot, Turn }

// A number of cells along a line of sight, which can't be as long as the farm is wide.
pub type Distance = Int where 1 <= it < grid.columns

// An open way, as it looks from where the visitor stands.
pub data Way {
  turn: Turn,
  length: Distance,
  clearance: Clearance,  // of its first cell
  nearest_person: Distance? = none,
  shows_exit: Bool = false,
}

// The rule for sight: `to` is along this heading, and nothing blocks it or a cell on the way.
pub spec fn can_see(
  corn: Field,
  machinery: [Spot],
  from: Spot,
  heading: Heading,
  to: Spot,
) -> Bool {
  from.cells_to(to, heading) > 0 and every spot: Spot {
    if 0 < from.cells_to(spot, heading) <= from.cells_to(to, heading) {
      corn.is_open(spot) and not machinery.has(spot) and spot != corn.gates.entrance
    }
  }
}

// Whether this way tells the truth about all that can be seen along `heading`.
spec fn Way.describes(
  self,
  corn: Field,
  people: [Spot],
  machinery: [Spot],
  from: Spot,
  heading: Heading,
) -> Bool {
  ends_on_the_farm = any last: Spot { from.cells_to(last, heading) == @length }
  has_right_length = ends_on_the_farm and every spot: Spot {
    can_see(corn, machinery, from, heading, spot) == (0 < from.cells_to(spot, heading) <= @length)
  }

  seen = people.filter(person => can_see(corn, machinery, from, heading, person))
  has_nearest_person = match @nearest_person {
    none => seen.is_empty()
    some(distance) => seen.any(person => from.cells_to(person, heading) == distance)
      and seen.all(person => from.cells_to(person, heading) >= distance)
  }

  has_right_length
    and has_nearest_person
    and @shows_exit == can_see(corn, machinery, from, heading, corn.gates.exit)
    and from.next(heading) is some(first)
    and @clearance == corn.clearance(first)
}

// Returns the ways that are open from `from`. `machinery` is the cells that the mower blocks.
pub fn look_around(
  corn: Field,
  from: Spot,
  facing: Heading,
  people: [Spot],
  machinery: [Spot],
) -> List<Way> {
  // No way is made up, and none is missed.
  claim every way in result {
    way.describes(corn, people, machinery, from, facing.after(way.turn))
  }

  claim every turn: Turn, spot: Spot {
    if can_see(corn, machinery, from, facing.after(turn), spot) {
      result.any(way => way.turn == turn)
    }
  }

  Turn.all.filter_map(turn => look(corn, from, facing, turn, people, machinery))
}

// Returns the way that this turn would take, or none if it's blocked.
fn look(
  corn: Field,
  from: Spot,
  facing: Heading,
  turn: Turn,
  people: [Spot],
  machinery: [Spot],
) -> Way? {
  claim if result is some(way) {
    way.turn == turn and way.describes(corn, people, machinery, from, facing.after(turn))
  } else {
    every spot: Spot { not can_see(corn, machinery, from, facing.after(turn), spot) }
  }

  line = line_of_sight(corn, from, facing.after(turn), machinery)
  first = try line.first()
  Way {
    turn,
    length: line.size,
    clearance: corn.clearance(first),
    nearest_person: line.find_where(spot => people.has(spot)).map(index => index + 1),
    shows_exit: line.has(corn.gates.exit),
  }
}

// The entrance is a turnstile, so it's no more a way out than the fence is.
fn line_of_sight(corn: Field, from: Spot, heading: Heading, machinery: [Spot]) -> List<Spot> {
  // It has just the cells that can be seen, with the nearest first.
  claim every spot: Spot {
    result.has(spot) == can_see(corn, machinery, from, heading, spot)
  }

  claim every index, spot in result { from.cells_to(spot, heading) == index + 1 }
  claim never panics
  claim terminates

  var line = List<Spot>(), at = from
  while at.next(heading) is some(to) {
    invariant if line.is_empty() { at == from } else { from.cells_to(at, heading) == line.size }
    invariant every spot: Spot {
      line.has(spot) == (0 < from.cells_to(spot, heading) <= line.size)
    }

    decreases grid.columns - line.size

    if not corn.is_open(to) or machinery.has(to) or to == corn.gates.entrance { break }
    line.push(to)
    at = to
  }

  line
}
