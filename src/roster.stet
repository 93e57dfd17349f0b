// Draws the list of the day's guests beside the map, with two rows for each.
import colors { ColorSupport }
import extra/tui { Frame, Style }
import ./app { App }
import ./book { Entry, Guest }
import ./paint { face, faint, verdict_style, verdict_with_stars }
import ./picture
import ./ticks

pub const width = 24
const bar_width = 9

// What the list expects of a guest: a forecast, or the line that they'll have in the book by the
// end of the route.
type Outlook = forecast(Entry) | out(Entry)

// Each of these has its own layout. A guest who's `arriving` will come in during the route.
type Standing = waiting | arriving(Outlook) | inside(Outlook) | gone(Entry) | stayed_home

pub fn draw(edit frame: Frame, app: App, palette: ColorSupport) {
  if app.preview is not none {
    frame.put(1, 0, "PREVIEW: at route's end", Style { bold: true, reverse: true })
  }

  (visits, now) = (app.farm.maze.visits, app.farm.maze.now)
  spacing = if 3 * visits.size <= picture.height { 3 } else { 2 }
  watched = app.watched()
  for place, visit in visits {
    (guest, row) = (visit.guest, 1 + place * spacing)
    if watched == place { frame.put(0, row, "►", Style { bold: true }) }
    match standing_of(app, place) {
      :waiting => draw_outside(edit frame, row, guest, wish_and_wait(guest, now), faint)
      :arriving(outlook) => draw_arriving(edit frame, row, guest, now, outlook)
      :inside(outlook) => draw_inside(edit frame, row, guest, now, outlook, palette)
      :gone(entry) => draw_gone(edit frame, row, entry)
      :stayed_home => draw_outside(edit frame, row, guest, "stayed home", faint)
    }
  }
}

fn standing_of(app: App, place: Int) -> Standing {
  visit = app.farm.maze.visits[place]
  if visit.entry() is some(entry) { return :gone(entry) }
  if visit.stage is :stayed_home { return :stayed_home }
  outlook = outlook_for(app, place) else return :waiting
  if visit.stage is :expected { :arriving(outlook) } else { :inside(outlook) }
}

// Returns none for a guest who isn't in yet, and won't be before any route ends.
fn outlook_for(app: App, place: Int) -> Outlook? {
  ahead = app.preview else return :forecast(try app.forecasts.get(place)?.entry)
  if ahead.farm.maze.visits[place].entry() is some(entry) { return :out(entry) }
  :forecast(try ahead.forecasts.get(place)?.entry)
}

fn draw_outside(edit frame: Frame, row: Int, guest: Guest, note: Str, note_style: Style) {
  frame.put(1, row, "{guest.name.pad_end(4)} {guest.habit.title}", faint)
  frame.put(1, row + 1, note, note_style)
}

fn draw_arriving(edit frame: Frame, row: Int, guest: Guest, now: Size, outlook: Outlook) {
  draw_outside(edit frame, row, guest, wait(guest, now), faint)
  put_at_end(edit frame, row, clock(guest, 0), faint)
  draw_outlook(edit frame, row + 1, outlook)
}

fn draw_inside(
  edit frame: Frame,
  row: Int,
  guest: Guest,
  now: Size,
  outlook: Outlook,
  palette: ColorSupport,
) {
  ticks_inside: Size = now - guest.arrival
  frame.put(1, row, guest.name.pad_end(4), paint.visitor_style(guest, ticks_inside, palette))
  frame.put(6, row, guest.habit.title, Style {})
  put_at_end(edit frame, row, clock(guest, ticks_inside), Style { bold: true })

  // A line from the book needs the bar's room.
  if outlook is :forecast(_) { draw_bar(edit frame, row + 1, guest, ticks_inside) }
  draw_outlook(edit frame, row + 1, outlook)
}

fn draw_gone(edit frame: Frame, row: Int, entry: Entry) {
  style = verdict_style(entry.verdict())
  draw_outside(edit frame, row, entry.guest, verdict_with_stars(entry), style)
}

fn wait(guest: Guest, now: Size) -> Text { "in {ticks.seconds_up(guest.arrival - now)}s" }

fn wish_and_wait(guest: Guest, now: Size) -> Text {
  "wants {ticks.seconds(guest.wish)}s, {wait(guest, now)}"
}

fn clock(guest: Guest, ticks_inside: Size) -> Text {
  "{ticks.seconds(ticks_inside)}/{ticks.seconds(guest.wish)}s"
}

fn draw_outlook(edit frame: Frame, row: Int, outlook: Outlook) {
  (entry, label) = match outlook {
    :forecast(entry) if entry.was_fetched => (entry, "no way out {face(entry.verdict())}")
    :forecast(entry) => (entry, "out at {ticks.seconds(entry.ticks)} {face(entry.verdict())}")
    :out(entry) => (entry, "{ticks.exact_seconds(entry.ticks)}s {verdict_with_stars(entry)}")
  }

  put_at_end(edit frame, row, label, verdict_style(entry.verdict()))
}

fn put_at_end(edit frame: Frame, row: Int, text: Str, style: Style) {
  frame.put(width - text.size, row, text, style)
}

// The bar ends where the guest's delight does, and the part that would delight them is doubled.
fn draw_bar(edit frame: Frame, row: Int, guest: Guest, ticks_inside: Size) {
  for cell in 0..bar_width {
    moment: Size = guest.longest() * (cell + 1) / bar_width
    verdict = guest.verdict(moment)
    glyph = if moment <= ticks_inside { "■" } else if verdict is :delighted { "═" } else { "─" }
    frame.put(1 + cell, row, glyph, verdict_style(verdict))
  }
}
