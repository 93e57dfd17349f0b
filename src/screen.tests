// The player steers by what the screen says. These tests read it back, character by character,
// and compare it with the plain model.
import random
import ./app { Seed }
import ./display { list_column }
import ./game { Game, random_legs }
import ./grid { Heading }
import ./model { Model, Person }
import ./player { up }
import ./week { Day }

// Whether someone's color has just changed, or is about to.
fn is_on_the_edge(plain: Model) -> Bool {
  plain.people.any(
    person => person.at is not none
      and Person { ..person, ticks: person.ticks - 1 }.verdict()
        != Person { ..person, ticks: person.ticks + 1 }.verdict()
  )
}

test "all day, the screen says what's true, whether or not the player uses Tab" {
  set_time_limit(120s)
  (day, uses_tab) = (each(Day.all), each(false, true))
  var game = Game.new(day, Seed(Int(day))), rng = random.new(Int(day))
  while game.player.app.phase is :mowing {
    if game.plain.now % 23 == 0 or is_on_the_edge(game.plain) { game.expect_true_screen() }
    if rng.chance(0.1) { game.steer(Heading.all[rng.below(4)]) }
    if uses_tab and rng.chance(0.01) { game.press_tab() }
    expect game.player.app.is_out_of_reach() == game.plain.is_lost(day.quota)
    game.tick()
  }
}

test "all day, paused or not, the screen previews each route truly" {
  set_time_limit(120s)
  day = each(Day.all)
  var game = Game.new(day, Seed(Int(day))), rng = random.new(Int(day))
  while not game.plain.is_over() {
    if game.player.app.phase is :paused or game.plain.now == 0 or rng.chance(0.01) {
      game.expect_true_screen()
      game.resume()
      game.draw(random_legs(game.plain, edit rng))
      if rng.chance(0.3) { game.press_tab() }
      game.expect_true_screen()
      game.resume()
    }

    game.tick()
    if game.plain.now % 37 == 0 and not game.plain.is_over() { game.expect_true_screen() }
  }
}

test "a guest who isn't in yet has a preview, and it comes true" {
  var game = Game.new(:monday, 2)
  game.draw([Heading.east, :east, :east, :east, :east, :south, :south])
  expect game.player.as_drawn().words(22) == "Route: 7 legs. It ends after 3.1s."
  expect game.player.as_drawn().words(3, list_column) == "in 3s no way out :("

  game.draw([Heading.east])
  expect game.player.as_drawn().words(22) == "Route: 8 legs. It ends after 3.6s."
  expect game.player.as_drawn().words(3, list_column) == "in 3s out at 32 :)"
  expect game.player.as_drawn().glyphs(1, 1).starts_with("a")

  game.resume()
  while game.player.app.phase is :mowing { game.tick() }
  screen = game.player.as_drawn()
  expect game.player.now() == 36 and screen.words(23).starts_with("Paused")
  expect screen.glyphs(25, 13) == "►►"
  expect screen.glyphs(1, 1).contains("A")
  expect screen.words(3, list_column + 10) == "out at 32 :)"
}

test "the map shows who'll be in the way, and what won't be reached" {
  var game = Game.new(:monday, 3)
  game.draw([Heading.south, :south, :west, :west, :west, :west, :west, :west])
  screen = game.player.as_drawn()
  expect screen.glyphs(1, 13) == "a×"
  expect screen.glyphs(2, 13).ends_with("←")
  expect screen.glyphs(3, 13).ends_with("@")
}

test "a route that ends where it began shows both the mower and its end" {
  var game = Game.new(:monday, 3)
  game.draw([Heading.west, :east])
  expect game.player.as_drawn().glyphs(13, 9) == "►@"
}

test "any day opens with a true screen" (day: Day, seed: Seed) {
  set_time_limit(120s)
  var game = Game.new(day, seed)
  game.expect_true_screen()
}

test "corn that stands behind the mower at the start is drawn as corn" {
  var game = Game.new(:monday, 2)
  behind = game.plain.mower.behind()
  expect game.plain.ticks_left(behind) == 0
  expect game.player.as_drawn().glyphs(behind.x, behind.y) == "ΨΨ"
}

test "the lanes can still be told from the corn between them once they've grown over" {
  var game = Game.new(:monday, 3)
  for _ in 0..600 { game.tick() }
  expect game.player.as_drawn().text(9, 22, 32) == "ΨΨ▓▓ΨΨ▓▓ΨΨ"
}

test "a cell with several visitors shows the last one in, and that it's shared" {
  var game = Game.new(:saturday, 3)
  loop {
    game.tick()
    cells = game.plain.people.filter_map(person => person.at)
    shared = cells.first_where(cell => cells.count(other => other == cell) > 1) else continue
    last = game.plain.people.last_where(person => person.at == shared) else panic("they're there")
    expect game.player.as_drawn().glyphs(shared.x, shared.y) == "{last.guest.name[..1]}+"
    return
  }
}

test "the list says when someone will be out, once the mower has cut them a way" {
  var game = Game.new(:monday, 1)
  for _ in 0..200 { game.tick() }
  expect game.player.as_drawn().words(3, list_column) == "■■■──════ no way out :("
  for _ in 0..50 { game.tick() }
  expect game.player.as_drawn().words(3, list_column) == "■■■──════ out at 40 :)"
}

test "the stars of a day that was won are still shown on the next" {
  var game = Game.new(:monday, 6)
  while game.player.app.phase is :mowing { game.tick() }
  stars = game.plain.people.sum(person => person.stars())
  _ = game.player.as_drawn()
  game.player.press("\r")
  game.player.press("\r")
  expect stars > 0
    and game.player.as_drawn().words(0).ends_with("Tuesday Delighted 0/2 Stars {stars} seed 6")
}

test "a small letter leaves room for a dot" {
  var game = Game.new(:monday, 1)
  for _ in 0..300 { game.tick() }
  game.player.press(" {up}")
  screen = game.player.as_drawn()
  for (x, y, glyphs) in [(1, 8, "b•"), (2, 1, "a•"), (1, 1, "•@"), (1, 2, "•↑"), (1, 3, "•↑")] {
    expect screen.glyphs(x, y) == glyphs
  }
}
