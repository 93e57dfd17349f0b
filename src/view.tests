// The keys, the pause, the heading and the terminal's size. Routes are in planning.tests, q is in
// quitting.tests, and e is in lost_day.tests.
import ./app { Phase }
import ./game { Game }
import ./player { Player, down, left, right, up }

test "the arrows, WASD and HJKL all steer" {
  (keys, glyphs) = each((up, "▲▲"), ("s", "▼▼"), ("h", "◄◄"), ("", "►►"))
  var player = Player.mowing(:monday)
  player.press(keys)
  player.wait(200ms)
  expect player.shows(glyphs)
}

test "each steering key plans the turn that README.md gives it" {
  (heading, keys) = each(
    (Heading.north, [up, "w", "k"]),
    (Heading.east, [right, "d", "l"]),
    (Heading.south, [down, "s", "j"]),
    (Heading.west, [left, "a", "h"]),
  )

  // The mower starts eastward, so a first turn is needed for east to be a change.
  var player = Player.mowing(:monday)
  if heading is :east { player.press("w") }
  var steered = copy player.app
  steered.steer(heading)
  expect steered != player.app
  key = keys[each(0..3)]
  player.press(key)
  expect player.app == steered

  // In a pause, it draws a leg that way.
  player.press(" {key}")
  expect player.app.route.steps.map(step => step.heading) == [heading, heading]
}

test "the W that the help line names steers as a capital too" {
  var player = Player.mowing(:monday)
  expect player.shows("WASD")
  player.press("W")
  player.wait(200ms)
  expect player.shows("▲▲")
}

test "on every screen, each letter does the same with Caps Lock on" {
  var player = Player.at_briefing(:monday)
  phase = each(Phase.all)
  if phase is not :briefing { player.press("\r") }
  if phase is :paused { player.press(each(" ", "q")) }
  if phase is :closed { player.mow_until_closed() }

  // The mower starts eastward, so a first turn is needed for east to be a change.
  if each(false, true) { player.press(up) }
  player.session.resize(each((80, 24), (79, 24)))
  _ = player.screen()
  expect player.app.phase == phase

  for letter in "abcdefghijklmnopqrstuvwxyz".chars {
    var small = copy player, capital = copy player
    small.press("{letter}")
    capital.press("{letter.upper_ascii()}")
    expect capital.session.has_quit() == small.session.has_quit()
    expect capital.app == small.app
  }
}

test "two keys that arrive together are taken in the order that they were typed" {
  (keys, x, y) = each(("wa", 12, 7), ("aw", 11, 8))
  var player = Player.mowing(:monday)
  player.press(keys)
  for _ in 0..3 {
    from = player.app.farm.mower.at
    while player.app.farm.mower.at == from { player.wait(100ms) }
  }

  expect player.app.farm.mower.at == grid.Spot { x, y }
}

test "a pause stops every clock" {
  var player = Player.mowing(:monday)
  player.wait(5s)
  player.press(" ")
  before = player.app.farm
  player.press("w")
  player.wait(5s)
  expect player.shows("Paused") and player.app.farm == before
  player.press("c ")
  player.wait(1s)
  expect player.now() == 60
}

test "in a pause, Tab still picks another visitor, and Enter mows on" {
  var player = Player.mowing(:monday)
  player.mow_until(300)
  player.press(" \t")
  expect player.shows("►Bram") and player.app.phase == :paused
  player.press("\r")
  expect player.app.phase == :mowing and player.shows("►Bram")
  player.press(" ")
  expect player.shows("►Bram")
}

test "the day can be restarted from a pause" {
  var player = Player.mowing(:monday)
  player.wait(5s)
  player.press(" r")
  expect player.app == App.new(1, :monday)
}

test "the game waits while the terminal is too small" {
  var player = Player.mowing(:monday)
  player.session.resize(each((79, 24), (80, 23), (1, 1)))
  _ = player.screen()
  player.wait(1s)
  expect player.now() == 0
  player.session.resize((131, 50))
  _ = player.screen()
  player.wait(1s)
  expect player.now() == 10 and player.shows("OUT")
}

test "the game is centered in a larger terminal" {
  var player = Player.at_briefing(:monday, 3)
  player.session.resize((101, 31))
  player.press(" ")
  screen = player.as_drawn()
  expect screen.text(3, 10, 17) == " MOWING" and screen.text(26, 10, 17) == " Paused"
}

test "no run of keys and waits breaks the screen" (day: week.Day, choices: List<u8>) {
  var player = Player.at_briefing(day)
  for choice in choices.first_items(30) {
    events = player.session.active_events()
    player.session.send_event(events[choice % events.size])
    expect player.shows("MOWING THE LIVING MAZE")
    if player.session.has_quit() { return }
    player.wait(300ms)
  }
}

test "the longest seed leaves room for the score" {
  day = each(week.Day.all)
  var player = Player.mowing(day, 4_294_967_295)
  heading = player.screen().lines()[0].words().list().join(" ")
  expect heading.ends_with("{day.title} Delighted 0/{day.quota} Stars 0 seed 4294967295")
}

test "the stars of a day that was won are still shown on the next" {
  var game = Game.new(:monday, 6)
  while game.player.app.phase is :mowing { game.tick() }
  stars = game.plain.people.sum(person => person.stars())
  _ = game.player.as_drawn()
  game.player.press("\r")
  game.player.press("\r")
  expect stars > 0
    and game.player.as_drawn().words(0).ends_with("Tuesday Delighted 0/2 Stars {stars} seed 6")
}
