// Draws the farm from above. A cell is two characters wide, so that it looks square.
import extra/tui { Color, Frame, Style }
import ./book { Guest, Verdict }
import ./farm { Farm }
import ./field { Field }
import ./grid { Heading, Spot }
import ./maze { Maze }
import ./mower { Mower }
import ./ticks
import ./visit { Visit }

pub const width = 2 * grid.columns + 1  // The exit's sign hangs past the fence.
pub const height = grid.rows

// How a cell looks when it has at least `seconds_left` before the corn closes it. Each stage has
// its own characters too, for terminals without color. None is a letter, since those are visitors.
table Stage | seconds_left: Int | glyphs: Str | ink: u8 | ground: u8 {
  bare      | 25                | "  "        | 0       | 180
  sprouting | 10                | " ."        | 64      | 144
  knee_high | 4                 | ",,"        | 28      | 107
  closing   | 0                 | ";;"        | 22      | 70
}

const fence_style = Style { color: :numbered(137), background: :numbered(58) }
const thicket_style = Style { color: :numbered(233), background: :numbered(22) }
pub const gate_style = Style { color: :numbered(16), background: :numbered(220), bold: true }
const mower_style = Style { color: :numbered(231), background: :numbered(160), bold: true }
const clippings_style = Style { color: :numbered(160), background: :numbered(180) }

fn stage_at(corn: Field, spot: Spot) -> Stage {
  seconds = ticks.seconds(corn.clearance(spot))
  Stage.all.first_where(stage => seconds >= stage.seconds_left) else panic("the last stage has 0")
}

fn put(edit frame: Frame, spot: Spot, glyphs: Str, style: Style) {
  frame.put(2 * spot.x, spot.y, glyphs, style)
}

// `walk` is the cells to mark with dots.
pub fn draw(edit frame: Frame, farm: Farm, walk: Set<Spot>) {
  draw_field(edit frame, farm.maze.corn, walk)
  draw_mower(edit frame, farm.mower, farm.maze.corn)
  for visit in farm.maze.visits { draw_visitor(edit frame, visit, farm.maze) }
}

fn draw_field(edit frame: Frame, corn: Field, walk: Set<Spot>) {
  for spot in grid.all_spots() {
    if spot.is_fence() {
      put(edit frame, spot, fence_glyphs(spot), fence_style)
    } else if not spot.is_lane() {
      put(edit frame, spot, "▓▓", thicket_style)
    } else if corn.is_open(spot) {
      stage = stage_at(corn, spot)
      style = Style { color: :numbered(stage.ink), background: :numbered(stage.ground) }
      if walk.has(spot) {
        put(edit frame, spot, "• ", Style { ..style, color: :numbered(16) })
      } else {
        put(edit frame, spot, stage.glyphs, style)
      }
    } else if walk.has(spot) {
      // In a preview, they may walk where the mower has yet to cut.
      put(edit frame, spot, "•Ψ", Style { color: :numbered(231), background: :numbered(22) })
    } else {
      put(edit frame, spot, "ΨΨ", Style { color: stalk_color(spot), background: :numbered(22) })
    }
  }

  put(edit frame, corn.gates.entrance, "IN", gate_style)
  put(edit frame, corn.gates.exit, "OUT", gate_style)
}

fn fence_glyphs(spot: Spot) -> Str {
  is_top = spot.y == 0
  is_level = is_top or spot.y == grid.rows - 1
  if spot.x == 0 {
    if is_top { " ╔" } else if is_level { " ╚" } else { " ║" }
  } else if spot.x == grid.columns - 1 {
    if is_top { "╗ " } else if is_level { "╝ " } else { "║ " }
  } else {
    "══"
  }
}

// Mottles the standing corn, with a ripe stalk here and there.
fn stalk_color(spot: Spot) -> Color {
  match (spot.x * spot.x + 3 * spot.y * spot.y + 5 * spot.x * spot.y + spot.y) % 11 {
    0 => :numbered(142)
    1..=3 => :numbered(64)
    else => :numbered(28)
  }
}

table mower_glyphs(heading: Heading) -> Str {
  :north => "▲▲"
  :east  => "►►"
  :south => "▼▼"
  :west  => "◄◄"
}

fn draw_mower(edit frame: Frame, mower: Mower, corn: Field) {
  // Before its first move, the corn behind it may still be standing.
  if corn.is_open(mower.behind) { put(edit frame, mower.behind, "░░", clippings_style) }
  put(edit frame, mower.at, mower_glyphs(mower.heading), mower_style)
}

pub table verdict_color(verdict: Verdict) -> Color {
  :bored     => :numbered(39)
  :delighted => :numbered(226)
  :stranded  => :numbered(205)
}

// A visitor wears the color of what they'd write in the book if they got out now.
pub fn visitor_style(guest: Guest, ticks_inside: Size) -> Style {
  Style { color: :numbered(16), background: verdict_color(guest.verdict(ticks_inside)), bold: true }
}

fn draw_visitor(edit frame: Frame, visit: Visit, maze: Maze) {
  :inside(walker) = visit.stage else return
  initial = visit.guest.name[..1]
  glyphs = match walker.facing {
    _ if maze.people().count(spot => spot == walker.at) > 1 => "{initial}+"
    :north => "{initial}^"
    :east => "{initial}>"
    :south => "{initial}v"
    :west => "<{initial}"
  }

  put(edit frame, walker.at, glyphs, visitor_style(visit.guest, maze.now - visit.guest.arrival))
}
