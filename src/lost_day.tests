// When a day is called lost, and when e ends it. The page that follows is in exit_book.tests.
import ./app { App }
import ./player { Player, right, up }

const lost_line = " Today's quota is out of reach. Press e to end the day."

fn Player.under_map(edit self) -> List<Text> { @screen().lines()[20..23].map(line => "{line}") }

test "the line appears on the tick that the day is lost, and the mower goes on" {
  var player = Player.at_briefing(:monday, 7)
  player.expect_nothing_from("eE")
  player.press("\r")
  player.mow_until(330)
  player.expect_nothing_from("eE")
  player.mow_until(447)
  expect not player.shows(lost_line) and player.book() == "Ada 296 bored"
  player.wait(100ms)
  expect player.under_map()[2] == lost_line and player.book() == "Ada 296 bored, Bram 168 bored"
  player.wait(1s)
  expect player.now() == 458 and player.shows(lost_line)

  player.mow_until(698)
  expect player.book() == "Ada 296 bored, Bram 168 bored, Cleo 168 bored"
  expect player.shows("try again") and not player.shows("out of reach")
  expect not player.shows("home")
  player.expect_nothing_from("eE")
}

test "a guest who's stranded inside has missed, but a forecast doesn't count" {
  var player = Player.mowing(:monday, 2)
  player.mow_until(1000)
  expect player.app.farm.maze.book().map(entry => "{entry.guest.name} {entry.verdict()}")
    == ["Bram bored", "Ada delighted"]
  expect player.shows("no way out") and not player.shows(lost_line)
  player.mow_until(1092)
  expect not player.shows(lost_line)
  player.expect_nothing_from("eE")
  player.mow_until(1093)
  expect player.shows(lost_line) and player.shows("56/45s")
  player.mow_until(1192)
  expect player.app.phase == :closed and player.book().ends_with("Cleo 662 stranded")
}

test "a day that's won is never called lost, though a guest is stranded" {
  var player = Player.mowing(:monday, 6)
  while player.app.phase is :mowing {
    expect not player.app.is_out_of_reach()
    if player.now() == 950 { player.expect_nothing_from("eE") }
    player.app.tick()
  }

  expect player.now() == 1005 and player.app.is_won() and player.book().count("stranded") == 1
}

test "the route's line, a message and the lost day's line all fit, and E ends the day" {
  var player = Player.mowing(:saturday, 22)
  player.mow_until(845)
  expect not player.shows(lost_line)
  player.mow_until(846)
  expect player.shows(lost_line) and player.book().ends_with("Finn 216 bored")
  player.mow_until(865)
  expect (player.app.farm.mower.at.x, player.app.farm.mower.at.y) == (1, 1)

  player.press(" {right}{up}")
  lines = player.under_map()
  expect lines[0].starts_with(" Route: 1 leg.") and lines[1] == " The fence is in the way."
  expect lines[2] == lost_line and player.shows("Paused")

  player.press("E")
  expect player.app.route.is_empty() and not player.shows("PREVIEW") and not player.shows("…")

  player.press("\r")
  expect player.app == App.new(22, :saturday) and player.shows("Stars 0")
}

test "the three lines fit even when the day is lost with nobody in the book" {
  var player = Player.mowing(:monday, 5)
  player.mow_until(781)
  expect player.under_map() == [" The exit book is still blank.", "", lost_line]

  player.press(" {up.repeat(9)}")
  lines = player.under_map()
  expect lines[0].starts_with(" Route:") and lines[1..] == [" The fence is in the way.", lost_line]
}

test "e does nothing while the terminal is too small to show the line" {
  var player = Player.mowing(:monday, 7)
  player.mow_until(450)
  player.session.resize((79, 24))
  player.expect_nothing_from("eE")
}
