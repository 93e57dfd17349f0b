// What the screen shows, and what each key does.
import extra/term_ui as ui
import ./app { App }
import ./picture
import ./ticks

// This runs again after every key or timer, so it changes the state only inside a handler.
pub fn show(edit app: App) {
  if ui.every("tick", ticks.length) { app.tick() }
  if ui.is_pressed(:char('q'), help: "quit") { ui.quit() }
  ui.canvas((edit frame) => picture.draw_field(edit frame, app.corn))
  ui.key_help()
}
