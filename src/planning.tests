// Drawing and driving routes from the keyboard. Each test begins at Monday's briefing.
import ./app { App, Seed }
import ./display { list_column }
import ./game { Game }
import ./grid { Heading }
import ./player { Player, backspace, down, left, right, up }

fn after_pressing(keys: Str, seed: Seed = 3) -> Player {
  var player = Player.at_briefing(:monday, seed)
  player.press(keys)
  player
}

fn Player.mower_at(self) -> (Int, Int) { (@app.farm.mower.at.x, @app.farm.mower.at.y) }

// Resumes, and returns the tick on which the game stops by itself, just as the preview said.
fn Player.drive(edit self) -> Int {
  promised = @app.preview else panic("there's no route")
  @press(" ")
  while @app.phase is :mowing { @wait(100ms) }
  expect @app.farm == promised.farm and @app.forecasts == promised.forecasts
  expect @app.route.is_empty() and not @shows("Route:")
  @now()
}

test "Space on a briefing pauses, and a route pauses again at its last crossing" {
  var player = after_pressing(" ")
  player.wait(1s)
  expect player.shows("Paused") and player.now() == 0
  player.press("{up}{up}{right}")
  expect player.shows("Route: 3 legs. It ends after 1.3s.")
  expect player.drive() == 13 and player.mower_at() == (15, 5) and player.shows("Paused")
}

test "the fence refuses a leg, and Backspace takes off the last one" {
  var player = after_pressing(" {up.repeat(5)}")
  expect player.shows("Route: 4 legs. It ends after 1.7s.")
    and player.shows("The fence is in the way.")
  var unshortened = copy player
  expect unshortened.drive() == 17 and unshortened.mower_at() == (13, 1)
  expect not unshortened.shows("fence")

  player.press(each(backspace, "\x08"))
  expect player.shows("Route: 3 legs. It ends after 1.3s.") and not player.shows("fence")
  expect player.drive() == 13 and player.mower_at() == (13, 3)
}

test "someone in the way ends the route, and is named" {
  var player = after_pressing(" {down.repeat(2)}{left.repeat(6)}")
  expect player.shows("Route: 8 legs. Ada will be in the way after 3.5s.")
  var longer = copy player
  longer.press("{up}{up}")
  expect longer.shows("Route: 10 legs. Ada will be in the way after 3.5s.")

  expect player.drive() == 35 and player.mower_at() == (3, 13)
  expect player.app.farm.mower.behind == grid.Spot { x: 2, y: 13 }
  expect player.shows("Paused") and player.shows("Ada was in the way")
  player.press(" ")
  expect not player.shows("in the way")
}

test "steering on the way drops the route without a pause, and steers as usual" {
  var player = after_pressing(" {up}{up}{right} ")
  player.wait(200ms)
  expect player.shows("Route: 3 legs. It ends after 1.1s.")
  player.press(left)
  expect not player.shows("Route:") and player.app.preview is none
  player.wait(300ms)
  expect player.mower_at() == (13, 7)
  player.wait(100ms)
  expect player.mower_at() == (12, 7)
  player.wait(1s)
  expect player.now() == 16
}

test "even the key for the way that it's going drops the route" {
  var player = after_pressing(" {up}{up}{right} ")
  player.wait(200ms)
  player.press(up)
  expect player.app.route.is_empty() and player.app.phase == :mowing
}

test "a pause on the way keeps the unfinished legs, to lengthen or shorten" {
  (keys, tick, end) = each(("", 13, (15, 5)), (backspace, 9, (13, 5)), (left, 17, (13, 5)))
  var player = after_pressing(" {up}{up}{right} ")
  player.wait(200ms)
  player.press(" ")
  expect player.shows("Route: 3 legs")
  player.press(keys)
  expect player.drive() == tick and player.mower_at() == end
}

test "a remembered turn outlasts a route that's rubbed out, but not one that's resumed" {
  (keys, next) =
    each(("c ", (13, 8)), ("{backspace.repeat(3)} ", (13, 8)), (" ", (13, 10)), ("  c ", (14, 9)))
  var player = after_pressing("\r{up} {down}{right}{keys}")
  player.wait(200ms)
  expect player.now() == 2 and player.mower_at() == next
}

test "drawing and rubbing out leaves the game just as it was" {
  var player = after_pressing("\r")
  player.wait(4100ms)
  player.press("{up}{left} ")
  before = player.app
  player.press("{down.repeat(9)}{left}{each("c", "C", backspace.repeat(10))}")
  expect player.app == before
}

test "a restart drops the route" {
  expect after_pressing(" {up.repeat(5)}r").app == App.new(3, :monday)
}

test "routes of 40 legs, one after another, last until the day closes" {
  set_time_limit(120s)
  shuttle = "{left}{right}".repeat(20)
  var player = after_pressing(" {shuttle}")
  full = player.app.route
  player.press(left)
  expect player.app.route == full
  expect player.shows("Route: 40 legs. It ends after 16.1s.")
  expect player.shows("can't have more than 40 legs")

  for pause in [161, 301, 461, 621, 781, 941] {
    expect player.drive() == pause and player.shows("Paused")
    expect player.shows("Ada was in the way") == (pause == 301)
    player.press(shuttle)
  }

  expect player.shows("Route: 40 legs. The day will close after 6.4s.")
  expect player.shows("►Cleo left wall   41/30s") and player.shows("  47.5s stranded")
  expect player.drive() == 1005 and player.shows("exit book") and player.shows("try again")
  expect player.book() == "Bram 475 stranded, Ada 850 stranded, Cleo 475 stranded"
}

test "a guest who isn't in yet has a preview, and it comes true" {
  var game = Game.new(:monday, 2)
  game.draw([Heading.east, :east, :east, :east, :east, :south, :south])
  expect game.player.as_drawn().words(22) == "Route: 7 legs. It ends after 3.1s."
  expect game.player.as_drawn().words(3, list_column) == "in 3s no way out :("

  game.draw([Heading.east])
  expect game.player.as_drawn().words(22) == "Route: 8 legs. It ends after 3.6s."
  expect game.player.as_drawn().words(3, list_column) == "in 3s out at 32 :)"
  expect game.player.as_drawn().glyphs(1, 1).starts_with("a")

  game.resume()
  while game.player.app.phase is :mowing { game.tick() }
  screen = game.player.as_drawn()
  expect game.player.now() == 36 and screen.words(23).starts_with("Paused")
  expect screen.glyphs(25, 13) == "►►"
  expect screen.glyphs(1, 1).contains("A")
  expect screen.words(3, list_column + 10) == "out at 32 :)"
}
