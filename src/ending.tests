// Days that can no longer be won, played from the keyboard.
import ./app { App, Seed }
import ./player { Player, right, up }

const lost_line = " Today's quota is out of reach. Press e to end the day."

fn Player.under_map(edit self) -> List<Text> { @screen().lines()[20..23].map(line => "{line}") }

// Returns the rows of the exit book's page that aren't blank, without the guests' remarks.
fn Player.page(edit self) -> List<Text> {
  var rows = List<Text>()
  for line in @screen().lines() {
    row = line.strip_prefix("│") else continue
    words = row.replace("│", "").cut('"').0.words().list().join(" ")
    if not words.is_empty() { rows.push(words) }
  }

  rows
}

test "the line appears on the tick that the day is lost, and the mower goes on" {
  var player = Player.at_briefing(:monday, 7)
  player.expect_nothing_from("eE")
  player.press("\r")
  player.mow_until(330)
  player.expect_nothing_from("eE")
  player.mow_until(447)
  expect not player.shows(lost_line) and player.book() == "Ada 296 bored"
  player.wait(100ms)
  expect player.under_map()[2] == lost_line and player.book() == "Ada 296 bored, Bram 168 bored"
  player.wait(1s)
  expect player.now() == 458 and player.shows(lost_line)

  player.mow_until(698)
  expect player.book() == "Ada 296 bored, Bram 168 bored, Cleo 168 bored"
  expect player.shows("try again") and not player.shows("out of reach")
  expect not player.shows("home")
  player.expect_nothing_from("eE")
}

test "a guest who's stranded inside has missed, but a forecast doesn't count" {
  var player = Player.mowing(:monday, 2)
  player.mow_until(1000)
  expect player.app.farm.maze.book().map(entry => "{entry.guest.name} {entry.verdict()}")
    == ["Bram bored", "Ada delighted"]
  expect player.shows("no way out") and not player.shows(lost_line)
  player.mow_until(1092)
  expect not player.shows(lost_line)
  player.expect_nothing_from("eE")
  player.mow_until(1093)
  expect player.shows(lost_line) and player.shows("56/45s")
  player.mow_until(1192)
  expect player.app.phase == :closed and player.book().ends_with("Cleo 662 stranded")
}

test "a day that's won is never called lost, though a guest is stranded" {
  var player = Player.mowing(:monday, 6)
  while player.app.phase is :mowing {
    expect not player.app.is_out_of_reach()
    if player.now() == 950 { player.expect_nothing_from("eE") }
    player.app.tick()
  }

  expect player.now() == 1005 and player.app.is_won() and player.book().count("stranded") == 1
}

test "the route's line, a message and the lost day's line all fit, and E ends the day" {
  var player = Player.mowing(:saturday, 22)
  player.mow_until(845)
  expect not player.shows(lost_line)
  player.mow_until(846)
  expect player.shows(lost_line) and player.book().ends_with("Finn 216 bored")
  player.mow_until(865)
  expect (player.app.farm.mower.at.x, player.app.farm.mower.at.y) == (1, 1)

  player.press(" {right}{up}")
  lines = player.under_map()
  expect lines[0].starts_with(" Route: 1 leg.") and lines[1] == " The fence is in the way."
  expect lines[2] == lost_line and player.shows("Paused")

  player.press("E")
  expect player.app.route.is_empty() and not player.shows("PREVIEW") and not player.shows("…")
  expect player.page().map(row => row.cut_text(" of ").0).first_items(8) == [
    "Bram 32.4s",
    "Cleo 22.4s",
    "Ada 53.6s",
    "Dev 21.6s",
    "Edie 20.8s",
    "Finn 21.6s",
    "Gus 11.2s",
    "2 guests stayed home.",
  ]
  expect player.page()[2].ends_with("delighted **")
  expect player.page().count(row => row.ends_with("bored")) == 6

  player.press("\r")
  expect player.app == App.new(22, :saturday) and player.shows("Stars 0")
}

test "the three lines fit even when the day is lost with nobody in the book" {
  var player = Player.mowing(:monday, 5)
  player.mow_until(781)
  expect player.under_map() == [" The exit book is still blank.", "", lost_line]

  player.press(" {up.repeat(9)}")
  lines = player.under_map()
  expect lines[0].starts_with(" Route:") and lines[1..] == [" The fence is in the way.", lost_line]
}

test "e opens the book at once, and whoever hasn't come stays home" {
  var player = Player.mowing(:monday, 7)
  player.mow_until(450)
  player.press("e")
  expect player.now() == 450 and not player.shows("out of reach")
  expect player.page() == [
    "Ada 29.6s of 45s bored",
    "Bram 16.8s of 30s bored",
    "1 guest stayed home.",
    "0 delighted, and you needed 2. The farmer says to try Monday again.",
    "enter try again q quit",
  ]

  player.press("\r")
  expect player.app == App.new(7, :monday)
}

test "a guest who's still inside finishes their visit, and is in the book" {
  (seed, tick, last_line) = each(
    (Seed(2), 1093, "Cleo 662 stranded"),
    (7, 530, "Cleo 168 bored"),  // She comes in on this very tick.
  )
  var player = Player.mowing(:monday, seed)
  player.mow_until(tick)
  player.press(each("e", "E", " e"))
  expect player.app.phase == :closed and player.app.farm.maze.book().size == 3
  expect player.book().ends_with(last_line) and not player.shows("home")
}

test "e does nothing while the terminal is too small to show the line" {
  var player = Player.mowing(:monday, 7)
  player.mow_until(450)
  player.session.resize((79, 24))
  player.expect_nothing_from("eE")
}

test "the page says that the last visit finished unseen, just under the entries" {
  var player = Player.mowing(:thursday, 0)
  player.mow_until(990)
  player.press("e")
  expect player.page()[5].starts_with("Edie 60.0s") and player.page()[5].ends_with("stranded")
  expect player.page()[6] == "The last visit finished unseen, with nobody steering."
  expect not player.shows("home")
}

test "the page counts the unseen visits before those who stayed home, and it all fits" {
  var player = Player.mowing(:saturday, 9)
  player.mow_until(771)
  player.press("e")
  page = player.page()
  expect page[..5].map(row => row.cut(' ').0) == ["Ada", "Bram", "Cleo", "Edie", "Finn"]
  expect page[..5].all(row => row.ends_with("bored"))
  expect page[5].starts_with("Dev 48.0s") and page[6].starts_with("Gus 72.0s")
  expect page[5..7].all(row => row.ends_with("delighted *"))
  expect page[7..9]
    == ["The last 2 visits finished unseen, with nobody steering.", "2 guests stayed home."]
  expect player.shows("try again") and not player.shows("…")
}

test "nothing is said of unseen visits if nobody was inside, or the day closed by itself" {
  var player = Player.mowing(:monday, 7)
  player.mow_until(each(450, 698))
  player.press("e")
  expect player.shows("try again") and not player.shows("unseen")
}

test "one attempt's unseen visits aren't put down to the next" {
  var player = Player.mowing(:monday, 7)
  player.mow_until(530)
  player.press("e")
  expect player.shows("unseen")
  player.press("\r\r")
  player.mow_until(698)
  expect player.shows("try again") and not player.shows("unseen")
}
