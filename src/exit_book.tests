// What the exit book says, after a day that closed by itself and after one that was ended early.
import random
import extra/tui
import ./app { Seed }
import ./autopilot
import ./display { Screen, list_column, read_back }
import ./game { Game, random_legs }
import ./grid { Heading }
import ./player { Player, right, up }
import ./screen_checks { expect_true_heading, expect_true_list }
import ./screen_model { signers }
import ./week { Day }
import ./roster

const bram = book.Guest { name: "Bram", habit: :chaser, wish: 400, arrival: 1 }

test "a remark fits the visit, and only someone who was fetched speaks of a rescue" {
  expect remark(Entry { guest: bram, ticks: 299 }) == "That was a corridor, not a maze."
  expect remark(Entry { guest: bram, ticks: 300 }) == "I swear the walls moved!"
  expect remark(Entry { guest: bram, ticks: 400 }) == "Perfectly, gloriously lost!"
  expect remark(Entry { guest: bram, ticks: 600 }) == "I've missed my bus."
  expect remark(Entry { guest: bram, ticks: 600, was_fetched: true })
    == "Rescued. In a wheelbarrow."
}

// Returns the rows of the exit book's page that aren't blank, without the guests' remarks.
fn Player.page(edit self) -> List<Text> {
  var rows = List<Text>()
  for line in @screen().lines() {
    row = line.strip_prefix("│") else continue
    words = row.replace("│", "").cut('"').0.words().list().join(" ")
    if not words.is_empty() { rows.push(words) }
  }

  rows
}

// Expects the page to own up to this many entries that the player didn't see come about.
fn expect_true_unseen_line(screen: Screen, count: Int) {
  rows = List.filled_by(24, row => screen.words(row, 1, 79))
  expect rows.count(row => row.contains("unseen")) == min(count, 1)
  if count == 0 { return }
  last_entry = rows.find_last_where(row => row.contains("\"")) else panic("the book is blank")
  visits = if count == 1 { "visit" } else { "{count} visits" }
  expect rows[last_entry + 1] == "The last {visits} finished unseen, with nobody steering."
}

// Left alone on Monday, seed 1 delights one guest and seed 6 delights two, which is the quota.
test "the exit book has everyone once, in the order that they left, and says who's hired" {
  (day, seed, outcome) = each(
    (Day.monday, Seed(1), "1 delighted, and you needed 2. The farmer says to try Monday again."),
    (:monday, 6, "2 delighted, and you needed 2. You're hired for Tuesday."),
    (:saturday, 1, "1 delighted, and you needed 5. The farmer says to try Saturday again."),
  )
  var game = Game.new(day, seed)
  while game.player.app.phase is :mowing { game.tick() }
  expect game.plain.people.all(person => person.has_gone)
  expect game.player.as_drawn().book_lines(1, 24)
    == signers(game.plain).map(person => screen_model.book_line(person))
  expect_true_unseen_line(game.player.as_drawn(), 0)
  screen = game.player.screen()
  expect screen.contains(outcome) and not screen.contains("steer")

  is_won = outcome.contains("hired")
  expect screen.contains("go on") == is_won and screen.contains("try again") != is_won
}

test "a day with no steering ends at the exit book, and has to be played again" {
  var player = Player.mowing(:saturday)
  player.mow_until_closed()
  screen = player.screen()
  expect screen.contains("try Saturday") and not screen.contains("…")
  for entry in player.app.farm.maze.book() {
    expect screen.lines().any(
      line => line.contains("{entry.guest.name} ")
        and line.contains("{entry.ticks / 10}.{entry.ticks % 10}s")
        and line.contains(entry.verdict().name)
    )
  }

  player.press("\r")
  expect player.app == App.new(1, :saturday)
}

test "the last page gives the week's stars" {
  set_time_limit(120s)
  var player = Player.mowing(:saturday)
  autopilot.play_day(edit player.app)
  screen = player.screen()
  expect screen.contains("That's the week, with {player.app.stars()} stars")
  expect screen.contains("go on") and not screen.contains("…")
}

test "e opens the book at once, and whoever hasn't come stays home" {
  var player = Player.mowing(:monday, 7)
  player.mow_until(450)
  player.press("e")
  expect player.now() == 450 and not player.shows("out of reach")
  expect player.page() == [
    "Ada 29.6s of 45s bored",
    "Bram 16.8s of 30s bored",
    "1 guest stayed home.",
    "0 delighted, and you needed 2. The farmer says to try Monday again.",
    "enter try again q quit",
  ]

  player.press("\r")
  expect player.app == App.new(7, :monday)
}

test "a guest who's still inside finishes their visit, and is in the book" {
  (seed, tick, last_line) = each(
    (Seed(2), 1093, "Cleo 662 stranded"),
    (7, 530, "Cleo 168 bored"),  // She comes in on this very tick.
  )
  var player = Player.mowing(:monday, seed)
  player.mow_until(tick)
  player.press(each("e", "E", " e"))
  expect player.app.phase == :closed and player.app.farm.maze.book().size == 3
  expect player.book().ends_with(last_line) and not player.shows("home")
}

test "a day that's ended with a route drawn has its entries, and then who stayed home" {
  var player = Player.mowing(:saturday, 22)
  player.mow_until(865)
  player.press(" {right}{up}E")
  expect player.page().map(row => row.cut_text(" of ").0).first_items(8) == [
    "Bram 32.4s",
    "Cleo 22.4s",
    "Ada 53.6s",
    "Dev 21.6s",
    "Edie 20.8s",
    "Finn 21.6s",
    "Gus 11.2s",
    "2 guests stayed home.",
  ]
  expect player.page()[2].ends_with("delighted **")
  expect player.page().count(row => row.ends_with("bored")) == 6
}

test "the page says that the last visit finished unseen, just under the entries" {
  var player = Player.mowing(:thursday, 0)
  player.mow_until(990)
  player.press("e")
  expect player.page()[5].starts_with("Edie 60.0s") and player.page()[5].ends_with("stranded")
  expect player.page()[6] == "The last visit finished unseen, with nobody steering."
  expect not player.shows("home")
}

test "the page counts the unseen visits before those who stayed home, and it all fits" {
  var player = Player.mowing(:saturday, 9)
  player.mow_until(771)
  player.press("e")
  page = player.page()
  expect page[..5].map(row => row.cut(' ').0) == ["Ada", "Bram", "Cleo", "Edie", "Finn"]
  expect page[..5].all(row => row.ends_with("bored"))
  expect page[5].starts_with("Dev 48.0s") and page[6].starts_with("Gus 72.0s")
  expect page[5..7].all(row => row.ends_with("delighted *"))
  expect page[7..9]
    == ["The last 2 visits finished unseen, with nobody steering.", "2 guests stayed home."]
  expect player.shows("try again") and not player.shows("…")
}

test "nothing is said of unseen visits if nobody was inside, or the day closed by itself" {
  var player = Player.mowing(:monday, 7)
  player.mow_until(each(450, 698))
  player.press("e")
  expect player.shows("try again") and not player.shows("unseen")
}

test "one attempt's unseen visits aren't put down to the next" {
  var player = Player.mowing(:monday, 7)
  player.mow_until(530)
  player.press("e")
  expect player.shows("unseen")
  player.press("\r\r")
  player.mow_until(698)
  expect player.shows("try again") and not player.shows("unseen")
}

// The page covers some of the list, so this draws the list alone.
fn list_alone(app: App) -> Screen {
  var frame = tui.Frame.new((roster.width, 23))
  roster.draw(edit frame, app, :ansi256)
  margin = List.filled(list_column, (' ', Style {}))
  Screen { rows: [margin + margin] + read_back(frame).rows.map(row => margin + row) }
}

test "whenever a lost day is ended, the book has just those who came in" (day: Day, seed: Seed) {
  set_time_limit(120s)
  var game = Game.new(day, seed), rng = random.new(seed)
  while not game.plain.is_lost(day.quota) or rng.chance(0.98) {
    if game.plain.is_over() { return }
    if rng.chance(0.1) { game.steer(Heading.all[rng.below(4)]) }
    game.tick()
  }

  if game.plain.is_over() { return }
  if rng.chance(0.5) { game.draw(random_legs(game.plain, edit rng)) }
  if rng.chance(0.5) { game.resume() }
  game.expect_true_screen()
  came_in = game.plain.people.count(person => person.guest.arrival <= game.plain.now)
  seen = signers(game.plain).map(person => screen_model.book_line(person))
  game.player.press("e")
  game.plain.end_day()

  lines = game.player.as_drawn().book_lines(1, 24)
  expect lines.size == came_in
    and lines == signers(game.plain).map(person => screen_model.book_line(person))
  expect lines[..seen.size] == seen
  expect_true_unseen_line(game.player.as_drawn(), came_in - seen.size)
  expect_true_heading(game.player.as_drawn(), game.plain, day, seed)
  expect_true_list(list_alone(game.player.app), game.plain, none)
  (screen, at_home) = (game.player.screen(), day.guests - came_in)
  expect screen.contains("try again") and not screen.contains("…")
  expect screen.contains("home") == (at_home > 0)
  expect at_home == 0
    or screen.contains(" {at_home} guest{if at_home > 1 { "s" } else { "" }} stayed")
}
