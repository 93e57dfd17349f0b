fn reachable(corn: Field) -> Set<Spot> {
  var seen = Set.of([corn.gates.entrance]), pending: List<Spot> = [corn.gates.entrance]
  while pending.pop() is some(at) {
    for heading in Heading.all {
      if at.next(heading) is some(to) and corn.is_open(to) and not seen.has(to) {
        _ = seen.add(to)
        pending.push(to)
      }
    }
  }

  seen
}

test "a new maze reaches every crossing and the exit, along lanes and with no loops" (seed: u32) {
  var rng = random.new(seed)
  corn = cut_maze(edit rng)
  open = grid.all_spots().filter(spot => corn.is_open(spot))
  expect Set.of(open) == reachable(corn)
  expect open.all(spot => spot.is_lane() or corn.is_gate(spot))

  // A tree over 13 by 9 crossings has one link fewer than that, and there are two gates.
  expect open.count(spot => spot.is_crossing()) == 117 and open.size == 117 + 116 + 2
}

test "a maze that's left alone shrinks toward the entrance" {
  var rng = random.new(each(0..5))
  var corn = cut_maze(edit rng)
  for _ in 0..250 { corn.grow([]) }
  left = reachable(corn)
  expect 10 < left.size < 200
  expect grid.all_spots().all(spot => left.has(spot) or corn.clearance(spot) == 0)
}
