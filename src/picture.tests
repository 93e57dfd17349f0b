// The map as it is now: the corn, the gates and the visitors.
import ./game { Game }
import ./player { Player }

test "the maze has two gates, and its paths grow over" {
  var player = Player.mowing(:monday)
  before = player.screen()
  expect before.contains("IN") and before.contains("OUT")
  player.wait(20s)
  expect player.screen().count("Ψ") > before.count("Ψ")
}

test "corn that stands behind the mower at the start is drawn as corn" {
  var game = Game.new(:monday, 2)
  behind = game.plain.mower.behind()
  expect game.plain.ticks_left(behind) == 0
  expect game.player.as_drawn().glyphs(behind.x, behind.y) == "ΨΨ"
}

test "the lanes can still be told from the corn between them once they've grown over" {
  var game = Game.new(:monday, 3)
  for _ in 0..600 { game.tick() }
  expect game.player.as_drawn().text(9, 22, 32) == "ΨΨ▓▓ΨΨ▓▓ΨΨ"
}

test "a visitor appears at the entrance, shown by their initial" {
  var player = Player.mowing(:monday)
  player.wait(2900ms)
  expect not player.shows("A>")
  player.wait(100ms)
  expect player.shows("A>")
}

test "a cell with several visitors shows the last one in, and that it's shared" {
  var game = Game.new(:saturday, 3)
  loop {
    game.tick()
    cells = game.plain.people.filter_map(person => person.at)
    shared = cells.first_where(cell => cells.count(other => other == cell) > 1) else continue
    last = game.plain.people.last_where(person => person.at == shared) else panic("they're there")
    expect game.player.as_drawn().glyphs(shared.x, shared.y) == "{last.guest.name[..1]}+"
    return
  }
}
