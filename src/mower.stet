// The mower, which never stops. The player only chooses its turns.
import ./field { Field }
import ./grid { Heading, Spot, Turn }

// The ticks that it takes to cross an open cell, and to cut one of standing corn.
const open_pace = 2
const cutting_pace = 3

// Two turns are enough to double back around a corner with two quick keys.
const max_planned_turns = 2

// `behind` is the cell that the mower has just left. People keep off it, so the mower always has
// somewhere to go.
pub type Mower {
  pub readonly at: Spot,
  pub readonly behind: Spot,
  pub readonly heading: Heading,
  pub readonly ticks_to_move: Int,
  planned: List<Heading> = [],
}
  claim @at.is_lane() and @behind.is_lane() and @behind.next(@heading) == @at

  // It stays inside the fence, and off the corn between the lanes.
  claim 1 <= @at.x <= 25 and 1 <= @at.y <= 17 and not (@at.x % 2 == 0 and @at.y % 2 == 0)
  claim 1 <= @ticks_to_move <= 3  // This is the rule's number, so that it can judge the paces.

// Returns a mower in the middle of the field, heading east.
pub fn Mower.new() -> Mower {
  Mower {
    at: Spot { x: 13, y: 9 },
    behind: Spot { x: 12, y: 9 },
    heading: :east,
    ticks_to_move: open_pace,
  }
}

// Plans a turn, which is taken as soon as there's a lane that way.
pub fn Mower.steer(edit self, heading: Heading) {
  claim identical(self, Mower { ..old self, planned: @planned })

  if heading == (@planned.last() else @heading) { return }  // A key that's held down repeats.
  @planned.truncate(max_planned_turns - 1)
  @planned.push(heading)
}

pub fn Mower.forget_turns(edit self) {
  claim identical(self, Mower { ..old self, planned: [] })

  @planned.clear()
}

// Returns the crossing that it's on, or else the one that it's heading for.
pub fn Mower.next_crossing(self) -> Spot {
  if @at.is_crossing() { return @at }
  @at.next(@heading) else panic("a lane leads to a crossing")
}

// Lets one tick pass. The mower doesn't cut `corn` here, and only feels how hard it is to cross.
pub fn Mower.drive(edit self, corn: Field, people: [Spot]) {
  proved require not people.has(@at) and not people.has(@behind)
  claim not people.has(@at) and not people.has(@behind)

  // It's either a tick closer to its next move, or it has moved on by one cell.
  claim if old @ticks_to_move > 1 {
    @at == old @at and @ticks_to_move == old @ticks_to_move - 1
  } else {
    @at != old @at and (old @at).next(@heading) == @at
  }

  // It goes the way that it was asked to, if there's a lane there and nobody on it.
  claim if old @ticks_to_move == 1
      and (old @at).next((old @planned).first() else old @heading) is some(to) {
    if to.is_lane() and not people.has(to) { @at == to }
  }

  if @ticks_to_move > 1 {
    @ticks_to_move -= 1
    return
  }

  (heading, to) = @next_move(@take_planned_turn() else @heading, people)
  (@behind, @at, @heading) = (@at, to, heading)
  @ticks_to_move = if corn.is_open(to) { open_pace } else { cutting_pace }
}

// A turn waits for a crossing, unless it's a turn back. At the crossing it's used up even if the
// fence or a person is in the way, so that it can't surprise the player later.
fn Mower.take_planned_turn(edit self) -> Heading? {
  heading = try @planned.first()
  if not @at.is_crossing() and @free_lane(heading, []) is none { return none }
  @planned.remove(0)
}

fn Mower.next_move(self, wanted: Heading, people: [Spot]) -> (Heading, Spot) {
  for heading in [wanted, @heading, @heading.after(:right), @heading.after(:left)] {
    if @free_lane(heading, people) is some(to) { return (heading, to) }
  }

  (@heading.after(:back), @behind)
}

fn Mower.free_lane(self, heading: Heading, people: [Spot]) -> Spot? {
  to = try @at.next(heading)
  if to.is_lane() and not people.has(to) { to } else { none }
}
