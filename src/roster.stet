// Draws the list of the day's guests beside the map, with two rows for each.
import extra/tui { Frame, Style }
import ./app { App }
import ./book { Entry, Guest, Verdict }
import ./picture { verdict_color }
import ./ticks

pub const width = 24
const bar_width = 9
const faint = Style { dim: true }

pub fn draw(edit frame: Frame, app: App) {
  maze = app.farm.maze
  spacing = if 3 * maze.visits.size <= picture.height { 3 } else { 2 }
  for index, visit in maze.visits {
    (guest, row) = (visit.guest, 1 + index * spacing)
    if app.forecasts.get(index) is some(forecast) {
      if app.watched() == index { frame.put(0, row, "►", Style { bold: true }) }
      draw_inside(edit frame, row, maze.now - guest.arrival, forecast.entry)
    } else {
      frame.put(1, row, "{guest.name.pad_end(4)} {guest.habit.title}", faint)
      if visit.entry() is some(entry) {
        frame.put(1, row + 1, "{entry.verdict().name} {stars(entry)}", verdict_style(entry))
      } else {
        wait = ticks.seconds_up(guest.arrival - maze.now)
        frame.put(1, row + 1, "wants {ticks.seconds(guest.wish)}s, in {wait}s", faint)
      }
    }
  }
}

// `outlook` is what the book would say if nothing more were mown.
fn draw_inside(edit frame: Frame, row: Int, ticks_inside: Size, outlook: Entry) {
  guest = outlook.guest
  frame.put(1, row, guest.name.pad_end(4), picture.visitor_style(guest, ticks_inside))
  frame.put(6, row, guest.habit.title, Style {})
  clock = "{ticks.seconds(ticks_inside)}/{ticks.seconds(guest.wish)}s"
  frame.put(width - clock.size, row, clock, Style { bold: true })

  draw_bar(edit frame, row + 1, guest, ticks_inside)
  way_out = if outlook.was_fetched { "no way out" } else { "out at {ticks.seconds(outlook.ticks)}" }
  label = "{way_out} {face(outlook.verdict())}"
  frame.put(width - label.size, row + 1, label, verdict_style(outlook))
}

// The bar ends where the guest's delight does, and the part that would delight them is doubled.
fn draw_bar(edit frame: Frame, row: Int, guest: Guest, ticks_inside: Size) {
  for cell in 0..bar_width {
    moment: Size = guest.longest() * (cell + 1) / bar_width
    verdict = guest.verdict(moment)
    glyph = if moment <= ticks_inside { "■" } else if verdict is :delighted { "═" } else { "─" }
    frame.put(1 + cell, row, glyph, Style { color: verdict_color(verdict) })
  }
}

// A forecast has no room for its verdict's name. The briefing explains these.
pub table face(verdict: Verdict) -> Str {
  :bored     => ":|"
  :delighted => ":)"
  :stranded  => ":("
}

pub fn verdict_style(entry: Entry) -> Style { Style { color: verdict_color(entry.verdict()) } }

pub fn stars(entry: Entry) -> Text { "*".repeat(entry.stars()) }
