// Someone at the keyboard, for the tests. A Session runs the view with no terminal.
import colors { ColorSupport }
import extra/term_ui as ui
import extra/tui
import ./app { App, Seed }
import ./display { Screen }
import ./ticks
import ./view
import ./week { Day }

// What a terminal sends for these keys.
pub const up = "\x1b[A"
pub const down = "\x1b[B"
pub const right = "\x1b[C"
pub const left = "\x1b[D"
pub const backspace = "\x7f"

pub data Player { app: App, session: ui.Session, palette: ColorSupport = :ansi256 }

pub fn Player.at_briefing(day: Day, seed: Seed = 1) -> Player {
  var player = Player { app: App.new(seed, day), session: ui.Session.new((80, 24)) }
  _ = player.screen()
  player
}

// Returns a player who has just left the briefing, before the first tick.
pub fn Player.mowing(day: Day, seed: Seed = 1) -> Player {
  var player = Player.at_briefing(day, seed)
  player.press("\r")
  player
}

pub fn Player.now(self) -> Int { @app.farm.maze.now }

// Returns the book's names, ticks and verdicts, as in "Ada 296 bored, Bram 168 bored".
pub fn Player.book(self) -> Text {
  @app.farm.maze.book()
    .map(entry => "{entry.guest.name} {entry.ticks} {entry.verdict()}")
    .join(", ")
}

pub fn Player.frame(edit self) -> tui.Frame {
  palette = @palette
  edit app = @app
  @session.render((edit provider) => with ui.View = edit provider { view.show(edit app, palette) })
}

pub fn Player.screen(edit self) -> Text { @frame().text() }

pub fn Player.shows(edit self, text: Str) -> Bool { @screen().contains(text) }

// Returns the screen in the styles that the game asked for.
pub fn Player.as_drawn(edit self) -> Screen { display.read_back(@frame()) }

// Returns the screen in the colors that this player's terminal is sent.
pub fn Player.on_terminal(edit self) -> Screen { display.shown(@frame(), @palette) }

pub fn Player.press(edit self, keys: Str) {
  @session.send_keys(keys)
  _ = @screen()
}

pub fn Player.expect_nothing_from(edit self, keys: Str) {
  screen = @screen()
  app = @app
  @press(keys)
  expect not @session.has_quit() and @app == app and @screen() == screen
}

// Lets the game's own timer run, and draws every tick.
pub fn Player.wait(edit self, time: Duration) {
  for _ in 0..time.ms() / ticks.length.ms() {
    @session.advance(ticks.length)
    _ = @screen()
  }
}

// Mows on with no steering. It's quicker than `wait`, since it draws only the last tick.
pub fn Player.mow_until(edit self, tick: Int) {
  while @app.phase is :mowing and @now() < tick { @app.tick() }
  expect @now() == tick
  _ = @screen()
}

pub fn Player.mow_until_closed(edit self) {
  while @app.phase is :mowing { @app.tick() }
  expect @app.phase == :closed
  _ = @screen()
}
