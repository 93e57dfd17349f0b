// What a preview puts on the map, and how its marks share a cell.
import ./app { Seed }
import ./display { Screen }
import ./game { Game }
import ./player { Player, left, right, up }

// Pauses on this tick of a Saturday, and draws a route with these keys.
fn saturday_preview(seed: Seed, tick: Int, keys: Str) -> Screen {
  var player = Player.mowing(:saturday, seed)
  player.mow_until(tick)
  player.press(" {keys}")
  player.on_terminal()
}

test "a letter in the entrance has a blank beside it, with the gate's background" {
  screen = saturday_preview(0, 10, left.repeat(4))
  expect screen.words(22) == "Route: 4 legs. It ends after 2.0s."
  expect screen.glyphs(0, 15) == "a "
  expect screen.styles(0, 15)[1].background == :numbered(220)
}

test "the mower lends half of its cell to a letter, and a dot or clippings go beside an arrow" {
  screen = saturday_preview(3, 80, right.repeat(4))
  expect [7, 8, 9].map(x => screen.glyphs(x, 17)) == ["•←", "◄a", "░→"]
}

test "two letters leave no room for a dot, and corn shows beside the route's marks" {
  screen = saturday_preview(20, 150, up)
  expect screen.glyphs(1, 14) == "ba"
  expect screen.glyphs(25, 2) == "Ψ↑" and screen.glyphs(25, 1) == "Ψ@"
}

test "a + stands for the letters that don't fit, and visitors hide the route's end" {
  screen = saturday_preview(26, 420, left.repeat(4))
  expect screen.glyphs(1, 15) == "d+"
  expect screen.styles(1, 15).all(style => style.color == :numbered(81))
  expect screen.glyphs(3, 17) == "C+" and screen.styles_on_map("@").is_empty()
}

test "the map shows who'll be in the way, and what won't be reached" {
  var game = Game.new(:monday, 3)
  game.draw([Heading.south, :south, :west, :west, :west, :west, :west, :west])
  screen = game.player.as_drawn()
  expect screen.glyphs(1, 13) == "a×"
  expect screen.glyphs(2, 13).ends_with("←")
  expect screen.glyphs(3, 13).ends_with("@")
}

test "a route that ends where it began shows both the mower and its end" {
  var game = Game.new(:monday, 3)
  game.draw([Heading.west, :east])
  expect game.player.as_drawn().glyphs(13, 9) == "►@"
}

test "a small letter leaves room for a dot" {
  var game = Game.new(:monday, 1)
  for _ in 0..300 { game.tick() }
  game.player.press(" {up}")
  screen = game.player.as_drawn()
  for (x, y, glyphs) in [(1, 8, "b•"), (2, 1, "a•"), (1, 1, "•@"), (1, 2, "•↑"), (1, 3, "•↑")] {
    expect screen.glyphs(x, y) == glyphs
  }
}
