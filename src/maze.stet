// The corn and the day's visitors, which carry on with or without a mower.
import ./book { Entry, Guest }
import ./field { Field, mown_ticks }
import ./grid { Spot }
import ./visit { Visit }

// There's one visit for each of the day's guests, and it keeps its place in the list all day.
pub type Maze {
  pub readonly corn: Field,
  pub readonly visits: List<Visit>,
  pub readonly now: Size = 0,
}

pub fn Maze.new(take corn: Field, guests: [Guest]) -> Maze {
  Maze { corn, visits: guests.map(guest => Visit { guest }) }
}

// Returns the cells that people are standing on.
pub fn Maze.people(self) -> List<Spot> { @visits.filter_map(visit => visit.spot()) }

// Returns the places in `visits` of those who are in the maze now.
pub fn Maze.inside(self) -> List<Int> {
  var places = List<Int>()
  for place, visit in @visits {
    if visit.stage is :inside(_) { places.push(place) }
  }

  places
}

// Returns the exit book, in the order that people left.
pub fn Maze.book(self) -> List<Entry> {
  @visits.filter_map(visit => visit.entry()).sorted_by(entry => entry.departure())
}

pub fn Maze.is_over(self) -> Bool { @visits.all(visit => visit.stage is :gone(_, _)) }

pub fn Maze.mow(edit self, spot: Spot) { @corn.clear(spot, mown_ticks) }

// Lets one tick pass. Everyone looks before anyone moves, so their order doesn't matter.
pub fn Maze.tick(edit self, machinery: [Spot]) {
  people = @people()
  @now += 1
  @visits = @visits.map(visit => visit.at_tick(@now, @corn, people, machinery))
  @corn.grow(@people())
}
