// Guests, what they paid for, and how the exit book grades their visits.
import ./habit { Habit }
import ./ticks

// The ticks for which a guest wants to be lost.
pub type Wish = Int where 10 * ticks.per_second <= it <= 120 * ticks.per_second

// The tick of the day at which a guest comes in.
pub type Arrival = Int where 1 <= it <= 600 * ticks.per_second

pub data Guest { name: Text, habit: Habit, wish: Wish, arrival: Arrival }

pub type Verdict = bored | delighted | stranded

// A line of the exit book. `ticks` is the length of the visit.
pub data Entry { guest: Guest, ticks: Size, was_fetched: Bool = false }

// How long the farmer waits for a stranded guest before going in after them.
const fetch_delay = 10 * ticks.per_second

// The shortest and the longest visit that would delight this guest.
pub fn Guest.shortest(self) -> Size { @wish - @wish / 4 }
pub fn Guest.longest(self) -> Size { @wish + @wish / 4 }

// The rule for the farmer, who comes 100 ticks after five quarters of the wish. Claims use this
// and not `patience`, so that a slip in the code can't move their limit too.
pub spec fn Guest.time_limit(self) -> Int { 5 * @wish / 4 + 100 }

// The length of a visit that ends with the farmer.
pub fn Guest.patience(self) -> Size {
  claim result == @time_limit()

  @longest() + fetch_delay
}

pub fn Guest.verdict(self, visit_ticks: Size) -> Verdict {
  claim (result is :bored) == (4 * visit_ticks < 3 * @wish)
  claim (result is :stranded) == (4 * visit_ticks > 5 * @wish)

  if visit_ticks < @shortest() {
    :bored
  } else if visit_ticks > @longest() {
    :stranded
  } else {
    :delighted
  }
}

pub fn Entry.verdict(self) -> Verdict {
  // The book goes by the ticks alone, however the guest got out.
  claim (result is :bored) == (4 * @ticks < 3 * @guest.wish)
  claim (result is :stranded) == (4 * @ticks > 5 * @guest.wish)

  @guest.verdict(@ticks)
}

// A delighted guest gives more stars the closer the visit was to their wish.
pub fn Entry.stars(self) -> Int {
  claim 0 <= result <= 3 and (result > 0) == (@verdict() is :delighted)
  claim (result == 3) == (20 * (@ticks - @guest.wish).abs() <= @guest.wish)
  claim (result >= 2) == (8 * (@ticks - @guest.wish).abs() <= @guest.wish)

  if @verdict() is not :delighted { return 0 }
  miss = (@ticks - @guest.wish).abs()
  if miss <= @guest.wish / 20 { 3 } else if miss <= @guest.wish / 8 { 2 } else { 1 }
}

// Returns the tick of the day at which the visit ended.
pub fn Entry.departure(self) -> Int { @guest.arrival + @ticks }
