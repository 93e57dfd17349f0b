// Draws a route and its preview on the map. Each mark takes half of a cell, so that the corn
// beneath it, or a dot, still shows in the other half.
import colors { ColorSupport }
import extra/tui { Frame, Style }
import ./farm { Farm }
import ./grid { Heading, Spot }
import ./maze { Maze }
import ./paint { Paint }
import ./picture { verdict_style }
import ./preview { Preview }
import ./route { Route }

table arrow(heading: Heading) -> Str {
  :north => "↑"
  :east  => "→"
  :south => "↓"
  :west  => "←"
}

pub fn draw(edit frame: Frame, farm: Farm, route: Route, preview: Preview, palette: ColorSupport) {
  // The first steps are drawn last, so a cell that's crossed twice shows the first time.
  people = farm.maze.people()
  for index, step in reverse route.steps {
    if step.to == farm.mower.at or people.has(step.to) { continue }
    if index < preview.steps_taken {
      put_right(edit frame, step.to, arrow(step.heading), Paint.reached.style(palette))
    } else {
      put_right(edit frame, step.to, "×", Paint.unreached.style(palette))
    }
  }

  end = preview.farm.mower.at
  if not people.has(end) {
    put_right(edit frame, end, "@", Paint.route_end.style(palette))
  }

  for spot in Set.of(preview.farm.maze.people()) {
    if not people.has(spot) {
      draw_letters(edit frame, spot, preview.farm.maze, spot == farm.mower.at, palette)
    }
  }
}

fn put_right(edit frame: Frame, spot: Spot, glyph: Str, style: Style) {
  frame.put(2 * spot.x + 1, spot.y, glyph, style)
}

// Marks who will be on this cell in the `later` maze, with the last one in first.
fn draw_letters(
  edit frame: Frame,
  spot: Spot,
  later: Maze,
  has_mower: Bool,
  palette: ColorSupport,
) {
  guests = later.visits.filter(visit => visit.spot() == spot).map(visit => visit.guest).reversed()
  room = if has_mower { 1 } else { 2 }
  if spot == later.corn.gates.entrance {
    put_right(edit frame, spot, " ", Paint.gate.style(palette))
  }

  for index, guest in guests.first_items(room) {
    stands_for_several = index == room - 1 and guests.size > room
    glyph = if stands_for_several { "+" } else { guest.name[..1].lower_ascii() }
    style = Style { ..verdict_style(guest.verdict(later.now - guest.arrival)), bold: true }
    frame.put(2 * spot.x + 2 - room + index, spot.y, glyph, style)
  }
}
