import ./field { Gates }
import ./habit { Habit }

fn at(x: grid.Column, y: grid.Row) -> Spot { Spot { x, y } }

// Returns a maze whose open cells are drawn as dots, from the top left corner inside the fence.
fn drawn(lines: [Str], exit_row: grid.Row, guests: [Guest]) -> Maze {
  var maze = Maze.new(Field.new(Gates { entrance: at(0, 1), exit: at(26, exit_row) }), guests)
  for y, line in lines {
    for x, byte in line.bytes {
      if byte == '.' { maze.mow(at(x + 1, y + 1)) }
    }
  }

  maze
}

fn guest(habit: Habit, wish: book.Wish = 120, arrival: book.Arrival = 7) -> Guest {
  Guest { name: habit.title, habit, wish, arrival }
}

fn Maze.finish(edit self) -> List<(Text, Int, book.Verdict)> {
  while not @is_over() { @tick([]) }
  @book().map(entry => (entry.guest.name, entry.ticks, entry.verdict()))
}

test "a straight walk of 26 steps takes 104 ticks, whenever it starts" {
  var maze = drawn(["........................."], 1, [guest(:loner, arrival: each(1, 2, 50))])
  expect maze.finish() == [("loner", 104, :delighted)]
}

test "a side path keeps one habit lost and not another, and a shortcut changes that" {
  lines = [
    "...######################",
    ".#.######################",
    ".#.......................",
    ".########################",
    ".........................",
  ]

  guests = [guest(:right_wall, wish: 300), guest(:left_wall, wish: 300)]
  var maze = drawn(lines, 3, guests)
  expect maze.finish() == [("left wall", 112, :bored), ("right wall", 336, :delighted)]

  var with_shortcut = drawn(lines, 3, guests)
  with_shortcut.mow(at(25, 4))
  expect with_shortcut.finish() == [("left wall", 112, :bored), ("right wall", 128, :bored)]
}

test "someone who walks out too late is stranded, but wasn't fetched" {
  lines = [".........................", "########################.", "########################."]
  var maze = drawn(lines + lines[1..] + lines[1..] + lines[1..], 9, [guest(:strider, wish: 100)])
  expect maze.finish() == [("strider", 136, :stranded)]
  expect not maze.book()[0].was_fetched
}

test "the corn closes around someone, but not on them, until the farmer comes" {
  var maze = drawn(["."], 1, [guest(each(Habit.all), wish: 1000)])
  for _ in 0..1356 { maze.tick([]) }
  expect maze.people() == [at(1, 1)] and maze.corn.is_open(at(1, 1))
  expect maze.finish() == [(maze.visits[0].guest.name, 1350, :stranded)]
  expect maze.book()[0].was_fetched
}

test "pacing keeps a short lane open, while the corn takes one that nobody uses" {
  var maze = drawn([".....#..."], 1, [guest(:left_wall, wish: 1000)])
  for _ in 0..900 { maze.tick([]) }
  expect maze.corn.is_open(at(1, 1)) and maze.corn.is_open(at(5, 1))
  expect not maze.corn.is_open(at(8, 1))
}

test "a guest waits at an entrance that has grown over, and their time runs" {
  var maze = drawn(["#........................"], 1, [guest(:chaser)])
  for _ in 0..47 { maze.tick([]) }
  expect maze.people() == [at(0, 1)]
  maze.mow(at(1, 1))
  expect maze.finish() == [("chaser", 144, :delighted)]
}

// Returns where someone who comes to the crossing at (3, 1) goes next, with another guest at
// `other`.
fn next_cell(habit: Habit, other: Spot) -> Spot? {
  visits = [(habit, at(3, 1)), (Habit.strider, other)].map(((each_habit, spot)) => Visit {
    guest: guest(each_habit, arrival: 1),
    stage: :inside(visit.Walker { at: spot, facing: :east }),
  })

  var maze = Maze { ..drawn([".......", "##.###.", "##....."], 1, []), visits, now: 4 }
  maze.tick([])
  maze.visits[0].spot()
}

test "a chaser turns toward someone in sight, a loner turns away, and neither sees round a corner" {
  (ahead, down_the_side_lane, round_a_corner) = (at(7, 1), at(3, 3), at(5, 3))
  expect next_cell(:chaser, down_the_side_lane) == at(3, 2)
  expect next_cell(:chaser, round_a_corner) == at(4, 1)
  expect next_cell(:loner, ahead) == at(3, 2)
  expect next_cell(:loner, at(7, 2)) == at(4, 1)
}

test "people turn back from the mower" {
  var maze = drawn(["........................."], 1, [guest(:strider)])
  for _ in 0..100 {
    maze.tick([at(5, 1), at(6, 1)])
    expect maze.people().all(spot => spot.x < 5)
  }
}
