// What a visitor can see: a straight line each way, as far as the corn, the fence or the mower.
import ./field { Clearance, Field }
import ./grid { Heading, Spot, Turn }

// An open way, as it looks from where the visitor stands. Distances are in cells.
pub data Way {
  turn: Turn,
  length: Int,
  clearance: Clearance,  // of its first cell
  nearest_person: Int? = none,
  shows_exit: Bool = false,
}

// Returns the ways that are open from `from`. `machinery` is the cells that the mower blocks.
pub fn look_around(
  corn: Field,
  from: Spot,
  facing: Heading,
  people: [Spot],
  machinery: [Spot],
) -> List<Way> {
  claim every way in result {
    from.next(facing.after(way.turn)) is some(to) and corn.is_open(to) and not machinery.has(to)
  }

  var ways = List<Way>()
  for turn in Turn.all {
    line = line_of_sight(corn, from, facing.after(turn), machinery)
    first = line.first() else continue
    ways.push(Way {
      turn,
      length: line.size,
      clearance: corn.clearance(first),
      nearest_person: line.find_where(spot => people.has(spot)).map(index => index + 1),
      shows_exit: line.has(corn.gates.exit),
    })
  }

  ways
}

// The entrance is a turnstile, so it's no more a way out than the fence is.
fn line_of_sight(corn: Field, from: Spot, heading: Heading, machinery: [Spot]) -> List<Spot> {
  claim every spot in result { corn.is_open(spot) and not machinery.has(spot) }
  claim if result.size > 0 { from.next(heading) == result[0] }

  var line = List<Spot>(), at = from
  while at.next(heading) is some(to) {
    if not corn.is_open(to) or machinery.has(to) or to == corn.gates.entrance { break }
    line.push(to)
    at = to
  }

  line
}
