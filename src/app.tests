// Whole days and weeks, to check that the game is fair: skill wins, and idling doesn't.
import ./autopilot { Autopilot }
import ./week

fn delighted_share(ideas: Size?) -> F64 {
  var delighted = 0, guests = 0
  for seed, day in Day.all {
    var farm = Farm.new(seed, day), pilot = ideas.map(count => Autopilot.new(count))
    while not farm.maze.is_over() {
      if edit pilot is some(driver) and driver.next_key(farm) is some(key) { farm.steer(key) }
      farm.tick()
    }

    delighted += week.delighted_count(farm.maze.book())
    guests += day.guests
  }

  F64(delighted) / F64(guests)
}

test "few guests are delighted by luck, and most are by planning" {
  set_time_limit(120s)
  expect delighted_share(none) < 0.3
  expect delighted_share(4) > 0.7
}

fn App.play_day(edit self) {
  var pilot = Autopilot.new(4)
  @carry_on()
  while @phase is :mowing {
    if pilot.next_key(@farm) is some(key) { @steer(key) }
    @tick()
  }
}

test "a day that's won leads to the next, and keeps its stars through a restart" {
  set_time_limit(120s)
  var app = App.new(1, :monday)
  app.play_day()
  stars = app.stars()
  expect app.is_won() and stars >= 2
  app.carry_on()
  expect app.day == :tuesday and app.phase == :briefing and app.stars() == stars

  app.play_day()
  expect app.stars() > stars
  app.restart_day()
  expect app.day == :tuesday and app.stars() == stars
}

test "after Saturday is won, a new week begins" {
  set_time_limit(120s)
  var app = App.new(1, :saturday)
  app.play_day()
  expect app.is_won()
  app.carry_on()
  expect app == App.new(2, :monday)
}

test "a day that's one guest short is played again, and only its own stars are dropped" {
  var app = App { ..App.new(1, :monday), earlier_stars: 7 }
  app.carry_on()
  while app.phase is :mowing { app.tick() }
  expect week.delighted_count(app.farm.maze.book()) == 1 and app.stars() > 7
  app.carry_on()
  expect app == App { ..App.new(1, :monday), earlier_stars: 7 }
}
