// What the screen shows, and what each key does.
import colors { ColorSupport }
import extra/term_ui as ui
import extra/tui { Key, Style }
import ./app { App }
import ./briefing
import ./exit_book
import ./grid { Heading }
import ./marks
import ./paint { faint }
import ./picture
import ./roster
import ./route
import ./ticks
import ./week

const width = 80
const height = 24
const rows_under_map = 3

// This runs again after every key or timer, so it changes the state only inside a handler.
pub fn show(edit app: App, palette: ColorSupport) {
  ui.with_size((columns, rows) => {
    if columns < width or rows < height {
      ui.text("The maze needs {width} columns and {height} rows. It waits while you make room.")
      if is_letter_pressed('q') { ui.quit() }
    } else {
      ui.column(
        padding: ((columns - width) / 2, (rows - height) / 2),
        () => farm_screen(app, palette),
      )
      controls(edit app)
    }
  })
}

fn farm_screen(app: App, palette: ColorSupport) {
  delighted = week.delighted_count(app.farm.maze.book())
  ui.row(gap: 2, () => {
    ui.label(" MOWING THE LIVING MAZE", style: Style { color: :green, bold: true })
    ui.label(app.day.title, style: Style { bold: true })
    ui.label("Delighted {delighted}/{app.day.quota}")
    ui.label("Stars {app.stars()}")
    ui.spacer()
    ui.label("seed {app.seed}", style: faint)
  })

  ui.row(height: :fixed(picture.height), gap: 1, () => {
    ui.canvas(width: :fixed(picture.width), (edit frame) => {
      picture.draw(edit frame, app.farm, palette)
      marks.draw(edit frame, app, palette)
    })

    ui.canvas(width: :fixed(roster.width), (edit frame) => roster.draw(edit frame, app, palette))
  })

  // The exit book's page has the entries and its own keys.
  if app.phase is :closed { return }
  lines = status_lines(app)
  ui.column(height: :fixed(rows_under_map), padding: (1, 0), () => {
    exit_book.latest_entries(app, rows_under_map - lines.size)
    ui.spacer()
    for line in lines { ui.label(line, style: Style { bold: true }) }
  })

  if app.phase is not :briefing { help_line(app) }
}

// There's at most one for each of the rows under the map.
fn status_lines(app: App) -> List<Text> {
  var lines = List<Text>()
  if app.preview is some(ahead) {
    time = "{ticks.exact_seconds(ahead.farm.maze.now - app.farm.maze.now)}s"
    end = match ahead.ending {
      :arrived => "It ends after {time}."
      :blocked(place) => "{name_of(app, place)} will be in the way after {time}."
      :closed => "The day will close after {time}."
    }

    lines.push("Route: {app.route.legs.with_noun("leg", "legs")}. {end}")
  }

  if app.notice is some(notice) {
    lines.push(match notice {
      :refused(:fence) => "The fence is in the way."
      :refused(:full) => "A route can't have more than {route.max_legs} legs."
      :in_the_way(place) => "{name_of(app, place)} was in the way, so the mower turned aside."
    })
  }

  if app.is_out_of_reach() {
    lines.push("Today's quota is out of reach. Press e to end the day.")
  }

  lines
}

fn name_of(app: App, place: Int) -> Str { app.farm.maze.visits[place].guest.name }

// A pause leaves the map in view, so that the player can plan.
fn help_line(app: App) {
  if app.phase is :paused {
    help = if app.is_asking_to_quit {
      " Quit? The week isn't saved. Press y to quit, or carry on."
    } else {
      " Paused  Arrows draw  Bksp undo  c clear  Space go  Tab watch  r restart  q quit"
    }

    ui.label(help.pad_end(width), style: Style { reverse: true })
  } else {
    help = " Arrows, WASD or HJKL steer   Tab watch another   Space pause and plan   q quit"
    ui.label(help, style: faint)
  }
}

fn controls(edit app: App) {
  match app.phase {
    :mowing => {
      if ui.every("tick", ticks.length) { app.tick() }
      if pressed_heading() is some(heading) { app.steer(heading) }
      if ui.is_pressed(:tab) { app.watch_next() }
      if is_letter_pressed('e') { app.end_lost_day() }
      if ui.is_pressed(:char(' ')) { app.pause() }
      if is_letter_pressed('q') { app.ask_to_quit() }
    }
    :briefing => dialog(app.day.title, margin: 0, () => {
      briefing.page(app.day)
      if ui.is_pressed(:char(' '), help: "pause and plan") { app.pause() }
      if ui.is_pressed(:enter, help: "start the mower") { app.resume() }
    })
    :paused => {
      if handle_pause_key(edit app) { app.stop_asking() }

      // Q is next to W and A, so a slip of the finger only asks.
      if is_letter_pressed('q') { app.ask_to_quit() }
      if app.is_asking_to_quit and is_letter_pressed('y') { ui.quit() }
    }
    :closed => dialog("{app.day.title}'s exit book", margin: 1, () => {
      exit_book.page(app)
      help = if app.is_won() { "go on" } else { "try again" }
      if ui.is_pressed(:enter, help: help) { app.leave_book() }
    })
  }
}

// Returns whether one of these keys was pressed. Some terminals send Ctrl-H for Backspace.
fn handle_pause_key(edit app: App) -> Bool {
  if pressed_heading() is some(heading) {
    app.add_leg(heading)
  } else if ui.is_pressed(:backspace) or ui.is_pressed(:char('h'), mods: :ctrl) {
    app.remove_leg()
  } else if is_letter_pressed('c') {
    app.clear_route()
  } else if ui.is_pressed(:char(' ')) or ui.is_pressed(:enter) {
    app.resume()
  } else if ui.is_pressed(:tab) {
    app.watch_next()
  } else if is_letter_pressed('e') {
    app.end_lost_day()
  } else if is_letter_pressed('r') {
    app.restart_day()
  } else {
    return false
  }

  true
}

// Shows a page over the farm. Its last line lists the keys that `children` takes, and then q.
fn dialog(title: Str, margin: Size, children: fn()) {
  ui.dialog(
    title,
    title,
    width: :fixed(width),
    () => ui.column(gap: 1, padding: (2, margin), () => {
      children()
      if is_letter_pressed('q', help: "quit") { ui.quit() }
      ui.key_help()
    }),
  )
}

table steering_keys(heading: Heading) -> (Key, [Char; 2]) {
  :north => (:up, ['w', 'k'])
  :east  => (:right, ['d', 'l'])
  :south => (:down, ['s', 'j'])
  :west  => (:left, ['a', 'h'])
}

fn pressed_heading() -> Heading? {
  for heading in Heading.all {
    (arrow, letters) = steering_keys(heading)
    if ui.is_pressed(arrow) or letters.any(letter => is_letter_pressed(letter)) { return heading }
  }

  none
}

// A capital counts too, so that Caps Lock doesn't take the controls away.
fn is_letter_pressed(letter: Char, help: Str = "") -> Bool {
  ui.is_pressed(:char(letter), help: help) or ui.is_pressed(:char(letter.upper_ascii()))
}
