// Proves that nothing out of sight changes what a visitor sees.
part of sight

// All that `look_around` is told about the farm.
pub data Scene { corn: Field, people: List<Spot>, machinery: [Spot; 2] }

// Whether the same cells can be seen from here in both, with the same corn, people and exit.
pub spec fn look_alike(from: Spot, a: Scene, b: Scene) -> Bool {
  every heading: Heading, spot: Spot {
    is_seen = can_see(a.corn, a.machinery, from, heading, spot)
    is_seen == can_see(b.corn, b.machinery, from, heading, spot)
      and if is_seen {
        a.corn.clearance(spot) == b.corn.clearance(spot)
          and a.people.has(spot) == b.people.has(spot)
          and (spot == a.corn.gates.exit) == (spot == b.corn.gates.exit)
      }
  }
}

pub proof fn same_ways(from: Spot, facing: Heading, a: Scene, b: Scene) {
  require look_alike(from, a, b)
  claim look_around(a.corn, from, facing, a.people, a.machinery)
    == look_around(b.corn, from, facing, b.people, b.machinery)

  prove every turn: Turn {
    look(a.corn, from, facing, turn, a.people, a.machinery)
      == look(b.corn, from, facing, turn, b.people, b.machinery)
  } by {
    same_way(from, facing, turn, a, b)
  }
}

proof fn same_way(from: Spot, facing: Heading, turn: Turn, a: Scene, b: Scene) {
  require look_alike(from, a, b)
  claim look(a.corn, from, facing, turn, a.people, a.machinery)
    == look(b.corn, from, facing, turn, b.people, b.machinery)

  same_line(from, facing.after(turn), a, b)
}

proof fn same_line(from: Spot, heading: Heading, a: Scene, b: Scene) {
  require look_alike(from, a, b)
  claim line_of_sight(a.corn, from, heading, a.machinery)
    == line_of_sight(b.corn, from, heading, b.machinery)

  one = line_of_sight(a.corn, from, heading, a.machinery)
  other = line_of_sight(b.corn, from, heading, b.machinery)
  prove every index, spot in one {
    other.has(spot) and index < other.size and other[index] == spot
  }
}
