// One guest's way through the maze, from before they arrive until they're in the exit book.
import ./book { Entry, Guest }
import ./field { Field }
import ./grid { Heading, Spot }
import ./habit { Habit }
import ./sight

// The ticks between one step and the next.
pub const pace = 4

pub data Walker { at: Spot, facing: Heading }

pub type Stage = expected | inside(Walker) | gone(ticks: Size, was_fetched: Bool)

pub data Visit { guest: Guest, stage: Stage = :expected }

pub fn Visit.spot(self) -> Spot? {
  if @stage is :inside(walker) { walker.at } else { none }
}

pub fn Visit.entry(self) -> Entry? {
  :gone(ticks, was_fetched) = @stage else return none
  Entry { guest: @guest, ticks, was_fetched }
}

// Returns this visit as it is at the tick `now`, which is one later than it was.
pub fn Visit.at_tick(self, now: Size, corn: Field, people: [Spot], machinery: [Spot]) -> Visit {
  stage: Stage = match @stage {
    :expected if now == @guest.arrival => :inside(Walker { at: corn.gates.entrance, facing: :east })
    :inside(walker) => {
      ticks: Size = now - @guest.arrival
      moved = if ticks % pace == 0 {
        walker.step(@guest.habit, corn, people, machinery)
      } else {
        walker
      }

      if moved.at == corn.gates.exit {
        :gone(ticks, false)
      } else if ticks >= @guest.patience() {
        :gone(ticks, true)
      } else {
        :inside(moved)
      }
    }
    else => @stage
  }

  Visit { guest: @guest, stage }
}

fn Walker.step(self, habit: Habit, corn: Field, people: [Spot], machinery: [Spot]) -> Walker {
  turn = habit.choose(sight.look_around(corn, @at, @facing, people, machinery)) else return self
  facing = @facing.after(turn)
  Walker { at: @at.next(facing) else panic("a way in sight is on the farm"), facing }
}
