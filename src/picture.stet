// Draws the farm from above, as it is now. A cell is two characters wide, so that it looks square.
import colors { ColorSupport }
import extra/tui { Frame, Style }
import ./farm { Farm }
import ./field { Field }
import ./grid { Heading, Spot }
import ./maze { Maze }
import ./paint { Paint }
import ./ticks
import ./visit { Visit }

pub const width = 2 * grid.columns + 1  // The exit's sign hangs past the fence.
pub const height = grid.rows
const spots = grid.all_spots()

// How a cell looks when it has at least `seconds_left` before the corn closes it. Each stage has
// its own characters too, for terminals without color. None is a letter, since those are visitors.
table Growth | seconds_left: Int | glyphs: Str | paint: Paint {
  bare       | 25                | "  "        | :bare
  sprouting  | 10                | " ."        | :sprouting
  knee_high  | 4                 | ",,"        | :knee_high
  closing    | 0                 | ";;"        | :closing
}

fn growth_at(corn: Field, spot: Spot) -> Growth {
  seconds = ticks.seconds(corn.clearance(spot))
  Growth.all.first_where(growth => seconds >= growth.seconds_left) else panic("the last has 0")
}

fn put(edit frame: Frame, spot: Spot, glyphs: Str, style: Style) {
  frame.put(2 * spot.x, spot.y, glyphs, style)
}

pub fn draw(edit frame: Frame, farm: Farm, palette: ColorSupport) {
  draw_field(edit frame, farm.maze.corn, palette)
  draw_mower(edit frame, farm, palette)
  for visit in farm.maze.visits { draw_visitor(edit frame, visit, farm.maze, palette) }
}

fn draw_field(edit frame: Frame, corn: Field, palette: ColorSupport) {
  for spot in spots {
    if spot.is_fence() {
      put(edit frame, spot, fence_glyphs(spot), Paint.fence.style(palette))
    } else if not spot.is_lane() {
      put(edit frame, spot, "▓▓", Paint.thicket.style(palette))
    } else if corn.is_open(spot) {
      growth = growth_at(corn, spot)
      put(edit frame, spot, growth.glyphs, growth.paint.style(palette))
    } else {
      put(edit frame, spot, "ΨΨ", stalk_paint(spot).style(palette))
    }
  }

  put(edit frame, corn.gates.entrance, "IN", Paint.gate.style(palette))
  put(edit frame, corn.gates.exit, "OUT", Paint.gate.style(palette))
}

// In a preview, a dot may be on corn that the mower has yet to cut.
pub fn dot_style(corn: Field, spot: Spot, palette: ColorSupport) -> Style {
  if not corn.is_open(spot) { return Paint.dot_on_corn.style(palette) }
  growth_at(corn, spot).paint.dot_style(palette)
}

fn fence_glyphs(spot: Spot) -> Str {
  is_top = spot.y == 0
  is_level = is_top or spot.y == grid.rows - 1
  if spot.x == 0 {
    if is_top { " ╔" } else if is_level { " ╚" } else { " ║" }
  } else if spot.x == grid.columns - 1 {
    if is_top { "╗ " } else if is_level { "╝ " } else { "║ " }
  } else {
    "══"
  }
}

// Mottles the standing corn, with a ripe stalk here and there.
fn stalk_paint(spot: Spot) -> Paint {
  match (spot.x * spot.x + 3 * spot.y * spot.y + 5 * spot.x * spot.y + spot.y) % 11 {
    0 => :ripe_stalk
    1..=3 => :pale_stalk
    else => :dark_stalk
  }
}

table mower_glyphs(heading: Heading) -> Str {
  :north => "▲▲"
  :east  => "►►"
  :south => "▼▼"
  :west  => "◄◄"
}

// Returns the cell behind the mower, unless it hasn't moved yet and corn still stands there.
pub fn clippings(farm: Farm) -> Spot? {
  if farm.maze.corn.is_open(farm.mower.behind) { farm.mower.behind } else { none }
}

fn draw_mower(edit frame: Frame, farm: Farm, palette: ColorSupport) {
  if clippings(farm) is some(spot) { put(edit frame, spot, "░░", Paint.clippings.style(palette)) }
  put(edit frame, farm.mower.at, mower_glyphs(farm.mower.heading), Paint.mower.style(palette))
}

fn draw_visitor(edit frame: Frame, visit: Visit, maze: Maze, palette: ColorSupport) {
  :inside(walker) = visit.stage else return
  initial = visit.guest.name[..1]
  glyphs = match walker.facing {
    _ if maze.people().count(spot => spot == walker.at) > 1 => "{initial}+"
    :north => "{initial}^"
    :east => "{initial}>"
    :south => "{initial}v"
    :west => "<{initial}"
  }

  style = paint.visitor_style(visit.guest, maze.now - visit.guest.arrival, palette)
  put(edit frame, walker.at, glyphs, style)
}
