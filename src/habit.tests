import ./field

fn way(turn: Turn, length: Int = 2, clearance: field.Clearance = 100, person: Int? = none) -> Way {
  Way { turn, length, clearance, nearest_person: person }
}

test "wall followers take the turn on their side, or else go on" {
  crossing = Turn.all.map(turn => way(turn))
  expect Habit.left_wall.choose(crossing) == :left
  expect Habit.right_wall.choose(crossing) == :right
  expect Habit.left_wall.choose([way(:back), way(:right), way(:ahead)]) == :ahead
  expect Habit.right_wall.choose([way(:back), way(:left)]) == :left
}

test "a chaser follows the nearest person who isn't behind them" {
  ways = [way(:ahead), way(:left, person: 2), way(:right, person: 1), way(:back, person: 1)]
  expect Habit.chaser.choose(ways) == :right
  expect Habit.chaser.choose([way(:left), way(:ahead), way(:back, person: 1)]) == :ahead
}

test "a strider takes the longest lane onward" {
  expect Habit.strider.choose([way(:ahead, 4), way(:left, 6), way(:back, 9)]) == :left
}

test "a loner turns off, or even back, to avoid people" {
  expect Habit.loner.choose([way(:ahead, person: 2), way(:left), way(:back)]) == :left
  expect Habit.loner.choose([way(:ahead, person: 2), way(:back)]) == :back
  expect Habit.loner.choose([way(:ahead, person: 2), way(:back, person: 1)]) == :ahead
}

test "an explorer takes the lane that's closest to growing over" {
  ways = [way(:left, clearance: 90), way(:ahead, clearance: 30), way(:back, clearance: 5)]
  expect Habit.explorer.choose(ways) == :ahead
}

test "everyone turns back at a dead end, waits if shut in, and makes for an exit in sight" {
  habit = each(Habit.all)
  expect habit.choose([way(:back)]) == :back
  expect habit.choose([]) is none
  expect habit.choose([way(:left), way(:ahead), Way { ..way(:right), shows_exit: true }]) == :right
}
