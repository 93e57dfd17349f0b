// Days that can no longer be won, played from the keyboard.
import ./app { Seed }
import ./player { Player }
import ./week { Day }

const lost_line = " Today's quota is out of reach. Press e to end the day."
const up = "\x1b[A"
const right = "\x1b[C"

fn mowing(day: Day, seed: Seed) -> Player {
  var player = Player.at_briefing(day, seed)
  player.press("\r")
  player
}

fn Player.now(self) -> Int { @app.farm.maze.now }

// Mows on with no steering, and draws only the last tick.
fn Player.mow_until(edit self, tick: Int) {
  while @app.phase is :mowing and @now() < tick { @app.tick() }
  expect @now() == tick
  _ = @screen()
}

fn Player.shows(edit self, text: Str) -> Bool { @screen().contains(text) }

fn Player.under_map(edit self) -> List<Text> { @screen().lines()[20..23].map(line => "{line}") }

fn Player.book(self) -> Text {
  @app.farm.maze.book()
    .map(entry => "{entry.guest.name} {entry.ticks} {entry.verdict()}")
    .join(", ")
}

test "the line appears on the tick that the day is lost, and the mower goes on" {
  var player = mowing(:monday, 7)
  player.mow_until(447)
  expect not player.shows(lost_line) and player.book() == "Ada 296 bored"
  player.wait(100ms)
  expect player.under_map()[2] == lost_line and player.book() == "Ada 296 bored, Bram 168 bored"
  player.wait(1s)
  expect player.now() == 458 and player.shows(lost_line)

  player.mow_until(698)
  expect player.book() == "Ada 296 bored, Bram 168 bored, Cleo 168 bored"
  expect player.shows("try again") and not player.shows("out of reach")
}

test "a guest who's stranded inside has missed, but a forecast doesn't count" {
  var player = mowing(:monday, 2)
  player.mow_until(1000)
  expect player.app.farm.maze.book().map(entry => "{entry.guest.name} {entry.verdict()}")
    == ["Bram bored", "Ada delighted"]
  expect player.shows("no way out") and not player.shows(lost_line)
  player.mow_until(1092)
  expect not player.shows(lost_line)
  player.mow_until(1093)
  expect player.shows(lost_line) and player.shows("56/45s")
  player.mow_until(1192)
  expect player.app.phase == :closed and player.book().ends_with("Cleo 662 stranded")
}

test "a day that's won is never called lost, though a guest is stranded" {
  var player = mowing(:monday, 6)
  while player.app.phase is :mowing {
    expect not player.app.is_out_of_reach()
    player.app.tick()
  }

  expect player.now() == 1005 and player.app.is_won() and player.book().count("stranded") == 1
}

test "the route's line, a message and the lost day's line all fit" {
  var player = mowing(:saturday, 22)
  player.mow_until(845)
  expect not player.shows(lost_line)
  player.mow_until(846)
  expect player.shows(lost_line) and player.book().ends_with("Finn 216 bored")
  player.mow_until(865)
  expect (player.app.farm.mower.at.x, player.app.farm.mower.at.y) == (1, 1)

  player.press(" {right}{up}")
  lines = player.under_map()
  expect lines[0].starts_with(" Route: 1 leg.") and lines[1] == " The fence is in the way."
  expect lines[2] == lost_line and player.shows("Paused")
}

test "the three lines fit even when the day is lost with nobody in the book" {
  var player = mowing(:monday, 5)
  player.mow_until(781)
  expect player.under_map() == [" The exit book is still blank.", "", lost_line]

  player.press(" {up.repeat(9)}")
  lines = player.under_map()
  expect lines[0].starts_with(" Route:") and lines[1..] == [" The fence is in the way.", lost_line]
}
