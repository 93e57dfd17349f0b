// Someone at the keyboard, for the tests. A Session runs the view with no terminal.
import colors { ColorSupport }
import extra/term_ui as ui
import extra/tui
import ./app { App, Seed }
import ./display { Screen }
import ./ticks
import ./view
import ./week { Day }

pub data Player { app: App, session: ui.Session, palette: ColorSupport = :ansi256 }

pub fn Player.at_briefing(day: Day, seed: Seed = 1) -> Player {
  var player = Player { app: App.new(seed, day), session: ui.Session.new((80, 24)) }
  _ = player.screen()
  player
}

// Returns a player who has just started on Monday.
pub fn Player.new() -> Player {
  var player = Player.at_briefing(:monday)
  player.press("\r")
  player
}

pub fn Player.frame(edit self) -> tui.Frame {
  palette = @palette
  edit app = @app
  @session.render((edit provider) => with ui.View = edit provider { view.show(edit app, palette) })
}

pub fn Player.screen(edit self) -> Text { @frame().text() }

// Returns the screen in the colors that this player's terminal has.
pub fn Player.look(edit self) -> Screen { display.shown(@frame(), @palette) }

pub fn Player.press(edit self, keys: Str) {
  @session.send_keys(keys)
  _ = @screen()
}

pub fn Player.wait(edit self, time: Duration) {
  for _ in 0..time.ms() / ticks.length.ms() {
    @session.advance(ticks.length)
    _ = @screen()
  }
}
