// What the screen shows, and what each key does.
import extra/term_ui as ui
import extra/tui { Key }
import ./app { App }
import ./grid { Heading }
import ./picture
import ./roster
import ./ticks

// This runs again after every key or timer, so it changes the state only inside a handler.
pub fn show(edit app: App) {
  if ui.every("tick", ticks.length) { app.tick() }
  read_steering(edit app)
  if ui.is_pressed(:char('q'), help: "quit") { ui.quit() }
  if ui.is_pressed(:tab, help: "watch another") { app.watch_next() }
  ui.row(gap: 1, () => {
    ui.canvas(width: :fixed(picture.width), (edit frame) => {
      picture.draw(edit frame, app.farm, app.watched_route())
    })

    ui.canvas(width: :fixed(roster.width), (edit frame) => roster.draw(edit frame, app))
  })

  ui.key_help()
}

table steering_keys(heading: Heading) -> [Key; 3] {
  :north => [:up, :char('w'), :char('k')]
  :east  => [:right, :char('d'), :char('l')]
  :south => [:down, :char('s'), :char('j')]
  :west  => [:left, :char('a'), :char('h')]
}

fn read_steering(edit app: App) {
  for heading in Heading.all {
    for key in steering_keys(heading) {
      if ui.is_pressed(key) { app.steer(heading) }
    }
  }
}
