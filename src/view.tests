// A Session runs the view with no terminal.

type Player { app: App, session: ui.Session }

fn Player.new() -> Player {
  var player = Player { app: App.new(1), session: ui.Session.new((80, 24)) }
  _ = player.screen()
  player
}

fn Player.screen(edit self) -> Text {
  edit app = @app
  @session.render((edit provider) => with ui.View = edit provider { show(edit app) }).text()
}

fn Player.press(edit self, keys: Str) {
  @session.send_keys(keys)
  _ = @screen()
}

fn Player.wait(edit self, time: Duration) {
  for _ in 0..time.ms() / ticks.length.ms() {
    @session.advance(ticks.length)
    _ = @screen()
  }
}

test "the maze has two gates, and its paths grow over" {
  var player = Player.new()
  before = player.screen()
  expect before.contains("IN") and before.contains("OUT")
  player.wait(20s)
  expect player.screen().count("▒") > before.count("▒")
}

test "the arrows, WASD and HJKL all steer" {
  (keys, glyphs) = each(("\x1b[A", "▲▲"), ("s", "▼▼"), ("h", "◄◄"), ("", "►►"))
  var player = Player.new()
  player.press(keys)
  player.wait(200ms)
  expect player.screen().contains(glyphs)
}

test "a visitor appears at the entrance, shown by their initial" {
  var player = Player.new()
  player.wait(2900ms)
  expect not player.screen().contains("A>")
  player.wait(100ms)
  expect player.screen().contains("A>")
}

test "the roster shows who's coming and who's inside, and Tab picks whose route is drawn" {
  var player = Player.new()
  expect player.screen().contains("s, in 3s") and not player.screen().contains("•")
  player.wait(5s)
  expect player.screen().contains("►Ada  left wall    2/") and player.screen().contains("•")

  player.wait(24s)
  first = player.app.watched()
  player.press("\t")
  expect player.app.watched() != first
  player.press("\t")
  expect player.app.watched() == first
}
