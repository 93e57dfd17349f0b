// Marks the future on the map: the watched visitor's walk, the route, and where everyone will be
// when it ends. A mark takes half of a cell, and `share_cell` decides which ones are seen.
import colors { ColorSupport }
import extra/tui { Frame, Style }
import ./app { App }
import ./book { Verdict }
import ./farm { Farm }
import ./grid { Heading, Spot }
import ./paint { Paint, verdict_style }
import ./picture

// `letter` is for a visitor who'll be on the cell, and `filler` is for a half that has no mark but
// mustn't show what the picture has there.
type Mark = letter(Char, Verdict) | arrow(Heading) | unreached | route_end | dot | filler

// All the marks that belong on one cell, whether or not they fit. The last visitor in is first.
type Marks { letters: List<Mark> = [], route: Mark? = none, has_dot: Bool = false }

// What the picture has on a cell. `ground` is a lane, whether it's open or under corn.
type Surface = visitor | mower | clippings | entrance | ground

// A cell shows its small letters first, then the route's mark, then a dot, as far as they fit.
// Returns its left and right halves. Where one is none, the picture shows through.
fn share_cell(marks: Marks, surface: Surface) -> (Mark?, Mark?) {
  // A visitor keeps the whole cell. The mower keeps half, and lends the other to a letter or the @.
  if surface is :visitor { return (none, none) }
  if surface is :mower {
    end = if marks.route is some(:route_end) { marks.route } else { none }
    return (none, fit_letters(marks.letters, room: 1).first() else end)
  }

  // The route's mark is always on the right, so that the arrows line up.
  letters = fit_letters(marks.letters, room: 2)
  dot = if marks.has_dot and surface is :ground { Mark.dot } else { none }
  if letters.is_empty() {
    // Beside a lone dot, a lane's sprout would look like a second one.
    return (dot, marks.route else dot.map(_ => Mark.filler))
  }

  // Beside a lone letter, the N of the entrance's IN would look like a second visitor.
  filler = if surface is :entrance { Mark.filler } else { none }
  (letters[0], letters.get(1) else marks.route else dot else filler)
}

// If there are too many, the last one that fits becomes a +, and keeps its color.
fn fit_letters(letters: [Mark], room: Size) -> List<Mark> {
  var shown = copy letters.first_items(room)
  if letters.size > room and shown.pop() is some(:letter(_, verdict)) {
    shown.push(:letter('+', verdict))
  }

  shown
}

pub fn draw(edit frame: Frame, app: App, palette: ColorSupport) {
  people = app.farm.maze.people()
  for spot, marks in marks_by_cell(app) {
    (left, right) = share_cell(marks, surface_at(spot, app.farm, people))
    for half, shown in [left, right] {
      mark = shown else continue
      (glyph, style) = look(mark, spot, app.farm, palette)
      frame.put(2 * spot.x + half, spot.y, "{glyph}", style)
    }
  }
}

fn marks_by_cell(app: App) -> Map<Spot, Marks> {
  var cells = Map<Spot, Marks>()
  for spot in app.watched_walk() { cells[spot] = Marks { has_dot: true } }
  preview = app.preview else return cells

  // A cell that's crossed twice has the mark for the first time.
  for index, step in app.route.steps {
    mark: Mark = if index < preview.steps_taken { :arrow(step.heading) } else { :unreached }
    edit marks = cells.get_or_insert(step.to, Marks {})
    if marks.route is none { marks.route = mark }
  }

  later = preview.farm
  cells.get_or_insert(later.mower.at, Marks {}).route = :route_end
  for visit in reverse later.maze.visits {
    spot = visit.spot() else continue
    initial = Char(visit.guest.name[0]).lower_ascii()
    verdict = visit.guest.verdict(later.maze.now - visit.guest.arrival)
    cells.get_or_insert(spot, Marks {}).letters.push(:letter(initial, verdict))
  }

  cells
}

fn surface_at(spot: Spot, farm: Farm, people: [Spot]) -> Surface {
  if people.has(spot) { return :visitor }
  if spot == farm.mower.at { return :mower }
  if spot == picture.clippings(farm) { return :clippings }
  if spot == farm.maze.corn.gates.entrance { :entrance } else { :ground }
}

table arrow(heading: Heading) -> Char {
  :north => '↑'
  :east  => '→'
  :south => '↓'
  :west  => '←'
}

fn look(mark: Mark, spot: Spot, farm: Farm, palette: ColorSupport) -> (Char, Style) {
  corn = farm.maze.corn
  match mark {
    :letter(glyph, verdict) => (glyph, Style { ..verdict_style(verdict), bold: true })
    :arrow(heading) => (arrow(heading), Paint.reached.style(palette))
    :unreached => ('×', Paint.unreached.style(palette))
    :route_end => ('@', Paint.route_end.style(palette))
    :dot => ('•', picture.dot_style(corn, spot, palette))
    :filler if corn.is_gate(spot) => (' ', Paint.gate.style(palette))
    :filler => (if corn.is_open(spot) { ' ' } else { 'Ψ' }, picture.dot_style(corn, spot, palette))
  }
}
