// One guest's way through the maze, from before they arrive until they're in the exit book.
import ./book { Entry, Guest }
import ./field { Field }
import ./grid { Heading, Spot, Turn }
import ./habit { Habit }
import ./sight

// The ticks between one step and the next.
pub const pace = 4

pub data Walker { at: Spot, facing: Heading }

// A guest only stays home if the player ends the day before they come.
pub type Stage = expected | inside(Walker) | gone(ticks: Size, was_fetched: Bool) | stayed_home

pub data Visit { guest: Guest, stage: Stage = :expected }

pub fn Visit.spot(self) -> Spot? {
  if @stage is :inside(walker) { walker.at } else { none }
}

pub fn Visit.entry(self) -> Entry? {
  :gone(ticks, was_fetched) = @stage else return none
  Entry { guest: @guest, ticks, was_fetched }
}

// The rule for missing: out after a visit that wasn't within a quarter of the wish, or inside for
// more than five quarters of it.
pub spec fn Visit.is_past_delight(self, now: Int) -> Bool {
  if @stage is :gone(ticks, _) {
    not (3 * @guest.wish <= 4 * ticks <= 5 * @guest.wish)
  } else {
    @stage is :inside(_) and 4 * (now - @guest.arrival) > 5 * @guest.wish
  }
}

// Whether it's too late, at the tick `now`, for this guest to be delighted.
pub fn Visit.has_missed(self, now: Size) -> Bool {
  claim result == @is_past_delight(now)

  match @stage {
    :expected | :stayed_home => false
    :inside(_) => now > @guest.arrival + @guest.longest()
    :gone(ticks, _) => @guest.verdict(ticks) is not :delighted
  }
}

// A guest is inside from their arrival, and has gone by their time limit. Nobody is fetched early.
pub spec fn Visit.is_on_schedule(self, now: Int) -> Bool {
  match @stage {
    :expected => now < @guest.arrival
    :inside(_) => @guest.arrival <= now < @guest.arrival + @guest.time_limit()
    :gone(ticks, was_fetched) => @guest.arrival + ticks <= now
      and if was_fetched { ticks == @guest.time_limit() } else { ticks <= @guest.time_limit() }
    :stayed_home => true
  }
}

// What one tick may do to a visit, where `now` is the new tick and `corn` is what stood before it.
pub spec fn Visit.leads_to(self, later: Visit, now: Int, corn: Field) -> Bool {
  later.guest == @guest and match (@stage, later.stage) {
    (:expected, :expected) => true
    (:expected, :inside(walker)) => now == @guest.arrival and walker.at == corn.gates.entrance
    (:inside(walker), :inside(moved)) => moved.at != corn.gates.exit
      and (moved.at == walker.at or (are_neighbors(walker.at, moved.at) and corn.is_open(moved.at)))
    (:inside(walker), :gone(ticks, was_fetched)) => ticks == now - @guest.arrival
      and if was_fetched {
        ticks == @guest.time_limit()
      } else {
        walker.at == corn.gates.exit or are_neighbors(walker.at, corn.gates.exit)
      }
    (:gone(_, _) | :stayed_home, _) => later.stage == @stage
    else => false
  }
}

// The rule for walking. On every fourth tick of a visit, the visitor goes one cell the way that
// their habit chooses from what they see. They're out if that's the exit.
pub spec fn Visit.walks_to(
  self,
  later: Visit,
  now: Int,
  corn: Field,
  people: [Spot],
  machinery: [Spot],
) -> Bool {
  :inside(walker) = @stage else return true
  choice = @guest.habit.choose(sight.look_around(corn, walker.at, walker.facing, people, machinery))
  moved = if (now - @guest.arrival) % 4 == 0 { walker.after(choice) } else { walker }
  match later.stage {
    :expected | :stayed_home => false
    :inside(later_walker) => later_walker == moved and moved.at != corn.gates.exit
    :gone(_, was_fetched) => was_fetched == (moved.at != corn.gates.exit)
  }
}

spec fn Walker.after(self, choice: Turn?) -> Walker {
  turn = choice else return self
  Walker { at: @at.next(@facing.after(turn)) else @at, facing: @facing.after(turn) }
}

spec fn are_neighbors(a: Spot, b: Spot) -> Bool { (a.x - b.x).abs() + (a.y - b.y).abs() == 1 }

// Returns this visit as it is at the tick `now`, which is one later than it was.
pub fn Visit.at_tick(self, now: Size, corn: Field, people: [Spot], machinery: [Spot]) -> Visit {
  proved require @is_on_schedule(now - 1)
  claim result.is_on_schedule(now) and @leads_to(result, now, corn)
  claim @walks_to(result, now, corn, people, machinery)
  claim if result.spot() is some(spot) {
    @spot() == spot or spot == corn.gates.entrance or not machinery.has(spot)
  }

  stage: Stage = match @stage {
    :expected if now == @guest.arrival => :inside(Walker { at: corn.gates.entrance, facing: :east })
    :inside(walker) => {
      ticks: Size = now - @guest.arrival
      moved = if ticks % pace == 0 {
        walker.step(@guest.habit, corn, people, machinery)
      } else {
        walker
      }

      if moved.at == corn.gates.exit {
        :gone(ticks, false)
      } else if ticks >= @guest.patience() {
        :gone(ticks, true)
      } else {
        :inside(moved)
      }
    }
    else => @stage
  }

  Visit { guest: @guest, stage }
}

fn Walker.step(self, habit: Habit, corn: Field, people: [Spot], machinery: [Spot]) -> Walker {
  claim result == self
    or (are_neighbors(@at, result.at) and corn.is_open(result.at) and not machinery.has(result.at))
  claim result == @after(habit.choose(sight.look_around(corn, @at, @facing, people, machinery)))

  turn = habit.choose(sight.look_around(corn, @at, @facing, people, machinery)) else return self
  facing = @facing.after(turn)
  Walker { at: @at.next(facing) else panic("a way in sight is on the farm"), facing }
}
