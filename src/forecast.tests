import ./farm { Farm }

test "a forecast comes true if nothing more is mown" {
  var farm = Farm.new(each(0..6), :saturday)
  for _ in 0..300 { farm.tick() }
  forecasts = look_ahead(farm.maze)
  expect not forecasts.is_empty() and forecasts.keys() == farm.maze.inside()

  var maze = copy farm.maze
  for _ in 0..40 { maze.tick([]) }
  for place, forecast in forecasts {
    if maze.visits[place].spot() is some(spot) { expect forecast.walk.has(spot) }
  }

  while not maze.is_over() { maze.tick([]) }
  for place, forecast in forecasts { expect maze.visits[place].entry() == forecast.entry }
}

expect look_ahead(Farm.new(1, :monday).maze).is_empty()
