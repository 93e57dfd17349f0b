// Draws the farm from above. A cell is two characters wide, so that it looks square.
import extra/tui { Color, Frame, Style }
import ./farm { Farm }
import ./field { Field }
import ./grid { Heading, Spot }
import ./mower { Mower }
import ./ticks

pub const width = 2 * grid.columns
pub const height = grid.rows

// How a cell looks when it has at least `seconds_left` before the corn closes it. Each stage has
// its own characters too, for terminals without color.
table Stage | seconds_left: Int | glyphs: Str | ink: u8 | ground: u8 {
  bare      | 25                | "  "        | 0       | 180
  sprouting | 10                | " ."        | 64      | 144
  knee_high | 4                 | ",,"        | 28      | 107
  closing   | 0                 | "ii"        | 22      | 70
}

const fence_style = Style { color: :numbered(137), background: :numbered(58) }
const gate_style = Style { color: :numbered(16), background: :numbered(220), bold: true }
const mower_style = Style { color: :numbered(231), background: :numbered(160), bold: true }
const clippings_style = Style { color: :numbered(160), background: :numbered(180) }

fn stage_at(corn: Field, spot: Spot) -> Stage {
  seconds = corn.clearance(spot) / ticks.per_second
  Stage.all.first_where(stage => seconds >= stage.seconds_left) else panic("the last stage has 0")
}

fn put(edit frame: Frame, spot: Spot, glyphs: Str, style: Style) {
  frame.put(2 * spot.x, spot.y, glyphs, style)
}

pub fn draw(edit frame: Frame, farm: Farm) {
  draw_field(edit frame, farm.corn)
  draw_mower(edit frame, farm.mower)
}

fn draw_field(edit frame: Frame, corn: Field) {
  for spot in grid.all_spots() {
    if spot.is_fence() {
      put(edit frame, spot, fence_glyphs(spot), fence_style)
    } else if corn.is_open(spot) {
      stage = stage_at(corn, spot)
      style = Style { color: :numbered(stage.ink), background: :numbered(stage.ground) }
      put(edit frame, spot, stage.glyphs, style)
    } else {
      put(edit frame, spot, "▒▒", Style { color: leaf_color(spot), background: :numbered(22) })
    }
  }

  put(edit frame, corn.gates.entrance, "IN", gate_style)

  // The sign hangs one character past the fence.
  put(edit frame, corn.gates.exit, "OUT", gate_style)
}

fn fence_glyphs(spot: Spot) -> Str {
  is_top = spot.y == 0
  is_level = is_top or spot.y == grid.rows - 1
  if spot.x == 0 {
    if is_top { " ╔" } else if is_level { " ╚" } else { " ║" }
  } else if spot.x == grid.columns - 1 {
    if is_top { "╗ " } else if is_level { "╝ " } else { "║ " }
  } else {
    "══"
  }
}

// Mottles the standing corn.
fn leaf_color(spot: Spot) -> Color {
  :numbered(if (spot.x * spot.x + 3 * spot.y * spot.y + spot.x * spot.y) % 7 < 2 { 28 } else { 22 })
}

table mower_glyphs(heading: Heading) -> Str {
  :north => "▲▲"
  :east  => "►►"
  :south => "▼▼"
  :west  => "◄◄"
}

fn draw_mower(edit frame: Frame, mower: Mower) {
  put(edit frame, mower.behind, "░░", clippings_style)
  put(edit frame, mower.at, mower_glyphs(mower.heading), mower_style)
}
