// Draws the list of the day's guests beside the map, with two rows for each.
import colors { ColorSupport }
import extra/tui { Frame, Style }
import ./app { App }
import ./book { Entry, Guest }
import ./paint { face, faint, verdict_style, verdict_with_stars }
import ./picture
import ./ticks

pub const width = 24
const bar_width = 9

// What the list expects of a guest: a forecast, or the line that they'll have in the book by the
// end of the route.
type Outlook = forecast(Entry) | out(Entry)

pub fn draw(edit frame: Frame, app: App, palette: ColorSupport) {
  if app.preview is not none {
    frame.put(1, 0, "PREVIEW: at route's end", Style { bold: true, reverse: true })
  }

  maze = app.farm.maze
  spacing = if 3 * maze.visits.size <= picture.height { 3 } else { 2 }
  for place, visit in maze.visits {
    (guest, row) = (visit.guest, 1 + place * spacing)
    if outlook_for(app, place) is some(outlook) {
      if app.watched() == place { frame.put(0, row, "►", Style { bold: true }) }
      if visit.stage is :expected {
        draw_arriving(edit frame, row, guest, maze.now)
      } else {
        draw_inside(
          edit frame,
          row,
          guest,
          maze.now - guest.arrival,
          has_bar: outlook is :forecast(_),
          palette: palette,
        )
      }

      draw_outlook(edit frame, row + 1, outlook)
    } else {
      draw_outside(edit frame, row, guest)
      if visit.entry() is some(entry) {
        frame.put(1, row + 1, verdict_with_stars(entry), verdict_style(entry.verdict()))
      } else if visit.stage is :stayed_home {
        frame.put(1, row + 1, "stayed home", faint)
      } else {
        frame.put(1, row + 1, "wants {ticks.seconds(guest.wish)}s, {wait(guest, maze.now)}", faint)
      }
    }
  }
}

// Returns none for a guest who has gone or stayed home, or who won't be in before any route ends.
fn outlook_for(app: App, place: Int) -> Outlook? {
  if app.farm.maze.visits[place].entry() is not none { return none }
  ahead = app.preview else return :forecast(try app.forecasts.get(place)?.entry)
  if ahead.farm.maze.visits[place].entry() is some(entry) { return :out(entry) }
  :forecast(try ahead.forecasts.get(place)?.entry)
}

fn wait(guest: Guest, now: Size) -> Text { "in {ticks.seconds_up(guest.arrival - now)}s" }

fn draw_outside(edit frame: Frame, row: Int, guest: Guest) {
  frame.put(1, row, "{guest.name.pad_end(4)} {guest.habit.title}", faint)
}

fn draw_arriving(edit frame: Frame, row: Int, guest: Guest, now: Size) {
  draw_outside(edit frame, row, guest)
  put_at_end(edit frame, row, clock(guest, 0), faint)
  frame.put(1, row + 1, wait(guest, now), faint)
}

fn draw_inside(
  edit frame: Frame,
  row: Int,
  guest: Guest,
  ticks_inside: Size,
  has_bar: Bool,
  palette: ColorSupport,
) {
  frame.put(1, row, guest.name.pad_end(4), paint.visitor_style(guest, ticks_inside, palette))
  frame.put(6, row, guest.habit.title, Style {})
  put_at_end(edit frame, row, clock(guest, ticks_inside), Style { bold: true })
  if has_bar { draw_bar(edit frame, row + 1, guest, ticks_inside) }
}

fn clock(guest: Guest, ticks_inside: Size) -> Text {
  "{ticks.seconds(ticks_inside)}/{ticks.seconds(guest.wish)}s"
}

fn draw_outlook(edit frame: Frame, row: Int, outlook: Outlook) {
  (entry, label) = match outlook {
    :forecast(entry) if entry.was_fetched => (entry, "no way out {face(entry.verdict())}")
    :forecast(entry) => (entry, "out at {ticks.seconds(entry.ticks)} {face(entry.verdict())}")
    :out(entry) => (entry, "{ticks.exact_seconds(entry.ticks)}s {verdict_with_stars(entry)}")
  }

  put_at_end(edit frame, row, label, verdict_style(entry.verdict()))
}

fn put_at_end(edit frame: Frame, row: Int, text: Str, style: Style) {
  frame.put(width - text.size, row, text, style)
}

// The bar ends where the guest's delight does, and the part that would delight them is doubled.
fn draw_bar(edit frame: Frame, row: Int, guest: Guest, ticks_inside: Size) {
  for cell in 0..bar_width {
    moment: Size = guest.longest() * (cell + 1) / bar_width
    verdict = guest.verdict(moment)
    glyph = if moment <= ticks_inside { "■" } else if verdict is :delighted { "═" } else { "─" }
    frame.put(1 + cell, row, glyph, verdict_style(verdict))
  }
}
