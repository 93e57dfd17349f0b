// How visitors choose their turns. A choice is given a habit and the ways in sight, and nothing
// else: no map, no clock and no memory.
import ./grid { Turn }
import ./sight { Way }

// `instinct` is the order in which a habit tries the ways that it likes equally.
pub table Habit | title: Str   | description: Str                 | instinct: [Turn; 4] {
  left_wall     | "left wall"  | "keeps a hand on the left wall"  | [:left, :ahead, :right, :back]
  right_wall    | "right wall" | "keeps a hand on the right wall" | [:right, :ahead, :left, :back]
  chaser        | "chaser"     | "runs after anyone in sight"     | [:ahead, :left, :right, :back]
  strider       | "strider"    | "takes the longest lane"         | [:ahead, :right, :left, :back]
  loner         | "loner"      | "turns away from other people"   | [:ahead, :right, :left, :back]
  explorer      | "explorer"   | "takes the most overgrown lane"  | [:left, :right, :ahead, :back]
}

// Whether this habit, as the briefing describes it, would rather take `other` than `taken`.
spec fn Habit.would_rather(self, other: Way, taken: Way) -> Bool {
  (is_other_empty, is_taken_empty) = (other.nearest_person is none, taken.nearest_person is none)
  if self is :loner and is_other_empty != is_taken_empty { return is_other_empty }
  if other.turn is :back { return false }
  if taken.turn is :back { return true }

  match self {
    :left_wall => (other.turn, taken.turn) is (:left, :ahead | :right) | (:ahead, :right)
    :right_wall => (other.turn, taken.turn) is (:right, :ahead | :left) | (:ahead, :left)
    :chaser =>
      other.nearest_person is some(distance) and distance < (taken.nearest_person else grid.columns)
    :strider => other.length > taken.length
    :loner => false
    :explorer => other.clearance < taken.clearance
  }
}

// Returns the turn to take, or none if the visitor is shut in.
pub fn Habit.choose(self, ways: [Way]) -> Turn? {
  claim never panics
  claim (result is none) == ways.is_empty()

  // Whatever their habit, nobody walks past an exit that they can see.
  claim if ways.any(way => way.shows_exit) {
    any way in ways { way.shows_exit and result == way.turn }
  }

  // Otherwise they take a way that their habit likes best.
  claim if result is some(turn) and not ways.any(way => way.shows_exit) {
    any taken in ways {
      taken.turn == turn and not ways.any(other => @would_rather(other, taken))
    }
  }

  if ways.first_where(way => way.shows_exit) is some(way_out) { return way_out.turn }
  ways.min_by(way => (@reluctance(way), @rank(way.turn)))?.turn
}

fn Habit.rank(self, turn: Turn) -> Int { @instinct.find(turn) else panic("every turn is listed") }

// Returns a key that's lowest for the way that this habit likes best. Only a loner turns back
// before a dead end, or two chasers would just dance around each other.
fn Habit.reluctance(self, way: Way) -> (Bool, Int) {
  is_back = way.turn is :back
  match self {
    :left_wall | :right_wall => (is_back, 0)
    :chaser => (is_back, way.nearest_person else grid.columns)
    :strider => (is_back, -way.length)
    :loner => (way.nearest_person is not none, 0)
    :explorer => (is_back, way.clearance)
  }
}
