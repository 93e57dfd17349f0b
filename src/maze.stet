// The corn and the day's visitors, which carry on with or without a mower.
import ./book { Entry, Guest }
import ./field { Field, mown_ticks }
import ./grid { Spot }
import ./visit { Visit }
import ./week { count_within_wish }

// No Arrival is later than tick 6000, and no Wish has a time limit over 1600.
pub const last_tick = 6000 + 1600

// There's one visit for each of the day's guests, and it keeps its place in the list all day.
pub type Maze {
  pub readonly corn: Field,
  pub readonly visits: List<Visit>,
  pub readonly now: Size = 0,
}
  // Corn never closes on a visitor.
  claim every visit in @visits {
    if visit.stage is :inside(walker) { @corn.is_open(walker.at) }
  }

  // Whoever reaches the exit is out at once.
  claim every visit in @visits {
    if visit.stage is :inside(walker) { walker.at != @corn.gates.exit }
  }

  // Everyone comes in unless they stay home, and nobody stays in for ever.
  claim every visit in @visits { visit.is_on_schedule(@now) }

pub fn Maze.new(take corn: Field, guests: [Guest]) -> Maze {
  claim result.now == 0 and result.visits.size == guests.size
  claim every place, visit in result.visits {
    visit.guest == guests[place] and visit.stage is :expected
  }

  Maze { corn, visits: guests.map(guest => Visit { guest }) }
}

// Returns the cells that people are standing on.
pub fn Maze.people(self) -> List<Spot> {
  claim every spot: Spot {
    result.has(spot)
      == any visit in @visits { visit.stage is :inside(walker) and walker.at == spot }
  }

  spots_of(@visits)
}

fn spots_of(visits: [Visit]) -> List<Spot> {
  claim every spot: Spot {
    result.has(spot) == any visit in visits { visit.spot() == spot }
  }

  visits.filter_map(visit => visit.spot())
}

// Returns the places in `visits` of those who are in the maze now.
pub fn Maze.inside(self) -> List<Int> {
  claim every place: Int {
    result.has(place) == (@visits.get(place)?.stage is some(:inside(_)))
  }

  claim result.is_sorted()

  var places = List<Int>()
  for place, visit in @visits {
    if visit.stage is :inside(_) { places.push(place) }
  }

  places
}

// Returns the exit book, in the order that people left.
pub fn Maze.book(self) -> List<Entry> {
  // It has one line for each visit that has ended, with that visit's own guest and ticks.
  claim result.size == @visits.count(visit => visit.stage is :gone(_, _))
  claim every visit in @visits {
    if visit.stage is :gone(ticks, was_fetched) {
      result.has(Entry { guest: visit.guest, ticks, was_fetched })
    }
  }

  // No line is repeated, even for two guests who are just alike.
  claim every line: Entry {
    result.count(entry => entry == line) == @visits.count(
      visit => visit.guest == line.guest and visit.stage == :gone(line.ticks, line.was_fetched)
    )
  }

  // Its delighted guests are those who are out and haven't missed.
  claim count_within_wish(result)
    == @visits.count(visit => visit.stage is :gone(_, _) and not visit.is_past_delight(@now))

  @visits.filter_map(visit => visit.entry()).sorted_by(entry => entry.departure())
}

pub fn Maze.is_over(self) -> Bool {
  claim result == (@book().size + @home_count() == @visits.size)
  claim result or @now < last_tick

  @visits.all(visit => visit.stage is :gone(_, _) | :stayed_home)
}

pub spec fn Maze.count_past_delight(self) -> Int {
  @visits.count(visit => visit.is_past_delight(@now))
}

pub fn Maze.missed_count(self) -> Size {
  claim result == @count_past_delight()

  // Nobody who has missed is among the book's delighted.
  claim count_within_wish(@book()) + result <= @visits.size

  @visits.count(visit => visit.has_missed(@now))
}

pub fn Maze.home_count(self) -> Size { @visits.count(visit => visit.stage is :stayed_home) }

// Tells everyone who hasn't come in yet to stay home.
pub fn Maze.cancel_arrivals(edit self) {
  claim @now == old @now and identical(@corn, old @corn) and @visits.size == (old @visits).size
  claim every place, visit in @visits {
    before = (old @visits)[place]
    visit.guest == before.guest
      and visit.stage == if before.stage is :expected { :stayed_home } else { before.stage }
  }

  for edit visit in @visits {
    if visit.stage is :expected { visit.stage = :stayed_home }
  }
}

// Whether just those who hadn't come in by `before` have stayed home, and its book still stands.
pub spec fn Maze.follows_early_close(self, before: Maze) -> Bool {
  @visits.size == before.visits.size and every place, visit in @visits {
    earlier = before.visits[place]
    visit.guest == earlier.guest and match earlier.stage {
      :expected | :stayed_home => visit.stage is :stayed_home
      :inside(_) => visit.stage is :inside(_) | :gone(_, _)
      :gone(_, _) => visit.stage == earlier.stage
    }
  }
}

pub fn Maze.mow(edit self, spot: Spot) { @corn.clear(spot, mown_ticks) }

// Lets one tick pass. Everyone looks before anyone moves, so their order doesn't matter.
pub fn Maze.tick(edit self, machinery: [Spot]) {
  claim @now == old @now + 1 and @visits.size == (old @visits).size
  claim every place, visit in @visits { (old @visits)[place].leads_to(visit, @now, old @corn) }

  // Whoever has missed stays missed, and no tick makes a guest stay home.
  claim @count_past_delight() >= (old self).count_past_delight()
  claim @home_count() == (old self).home_count()

  // Everyone is shown the corn and the people as they really stood.
  claim every place, visit in @visits {
    (old @visits)[place].walks_to(visit, @now, old @corn, (old self).people(), machinery)
  }

  // Nobody steps into the mower's way.
  claim every spot in machinery {
    if spot.is_lane() and not (old self).people().has(spot) { not @people().has(spot) }
  }

  // The corn grows wherever nobody is standing.
  claim every spot: Spot {
    if not @people().has(spot) {
      @corn.clearance(spot) == max((old @corn).clearance(spot) - 1, 0)
    }
  }

  people = @people()
  @now += 1
  @visits = @visits.map(visit => visit.at_tick(@now, @corn, people, machinery))
  @corn.grow(spots_of(@visits))
}
