// Whole days and weeks, to check that the game is fair: skill wins, and idling doesn't.
import ./autopilot
import ./week

fn App.leave_alone(edit self) {
  @resume()
  while @phase is :mowing { @tick() }
}

fn delighted_share(play: fn(edit App)) -> F64 {
  var delighted = 0, guests = 0
  for seed, day in Day.all {
    var app = App.new(Seed(seed), day)
    play(edit app)
    delighted += week.delighted_count(app.farm.maze.book())
    guests += day.guests
  }

  F64(delighted) / F64(guests)
}

test "few guests are delighted by luck, and most are by planning" {
  set_time_limit(120s)
  expect delighted_share((edit app) => app.leave_alone()) < 0.3
  expect delighted_share(autopilot.play_day) > 0.7
}

test "a day that's won leads to the next, and keeps its stars through a restart" {
  set_time_limit(120s)
  var app = App.new(1, :monday)
  autopilot.play_day(edit app)
  stars = app.stars()
  expect app.is_won() and stars >= 2
  app.leave_book()
  expect app.day == :tuesday and app.phase == :briefing and app.stars() == stars

  autopilot.play_day(edit app)
  expect app.stars() > stars
  app.restart_day()
  expect app.day == :tuesday and app.stars() == stars
}

test "after Saturday is won, a new week begins" {
  set_time_limit(120s)
  var app = App.new(1, :saturday)
  autopilot.play_day(edit app)
  expect app.is_won()
  app.leave_book()
  expect app == App.new(2, :monday)
}

test "a day that's one guest short is played again, and only its own stars are dropped" {
  var app = App { ..App.new(1, :monday), earlier_stars: 7 }
  app.leave_alone()
  expect week.delighted_count(app.farm.maze.book()) == 1 and app.stars() > 7
  app.leave_book()
  expect app == App { ..App.new(1, :monday), earlier_stars: 7 }
}
