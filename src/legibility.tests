// The colors. Whatever happens in a day, it can be read on each kind of terminal.
import colors
import random
import sockets { FakeSignals }
import system { FakeEnv, FakeLog, FakeStdin, FakeStdout }
import unix { FakeTerminal }
import extra/tui
import ./app
import ./book { Verdict }
import ./display { Monitor, Screen, monitors }
import ./farm { Farm }
import ./grid { Heading }
import ./main { screen_after }
import ./paint
import ./player { Player, right, up }
import ./week { Day }

// These are for `screen_after`, which runs the real main, since that's what chooses the palette.
with Env = FakeEnv.new(),
  Log = FakeLog.new(),
  Signals = FakeSignals.new(),
  Stdin = FakeStdin { input: [], stays_open: true },
  Stdout, Console = FakeStdout.new(),
  Terminal = FakeTerminal.new()

// A whole day is slow to play, and a few weeks are enough to draw everything many times.
type FewSeeds = Int where 0 <= it < 4

// Plays a day by random routes. Returns the player at the briefing, on some of the previews and
// their ends, and at the exit book.
fn tour(day: Day, seed: FewSeeds) -> List<Player> {
  var player = Player.at_briefing(day, app.Seed(seed))
  var rng = random.new(seed)
  var stops = List<Player>()
  stops.push(player)
  while player.app.phase is not :closed {
    is_stop = rng.chance(0.2)
    if is_stop { stops.push(player) }
    player.app.pause()
    for _ in 0..=rng.below(40) { player.app.add_leg(Heading.all[rng.below(4)]) }
    if is_stop { stops.push(player) }
    player.app.resume()
    while player.app.phase is :mowing and player.app.preview is not none { player.app.tick() }
  }

  stops + [player]
}

fn expect_no_hidden_characters(screen: Screen, monitor: Monitor) {
  for row in screen.rows {
    for (char, style) in row {
      (ink, paper) = monitor.colors(style)
      expect char == ' ' or ink != paper
    }
  }
}

// Expects corn, lanes, and the mower with its route to have no background in common.
fn expect_clear_map(screen: Screen, monitor: Monitor, farm: Farm) {
  var corn = Set<Int>(), lanes = Set<Int>(), machinery = Set<Int>()
  for spot in grid.all_spots().filter(spot => not spot.is_fence()) {
    for (char, style) in screen.rows[spot.y + 1][2 * spot.x..2 * spot.x + 2] {
      paper = monitor.colors(style).1
      if "▲►▼◄↑→↓←×@".contains("{char}") {
        _ = machinery.add(paper)
      } else if farm.maze.corn.is_open(spot) {
        _ = lanes.add(paper)
      } else if "Ψ▓•".contains("{char}") {
        _ = corn.add(paper)
      }
    }
  }

  expect not corn.has_any(lanes)
  expect not machinery.is_empty() and not machinery.has_any(corn.union(lanes))
}

test "in 256 colors or 16, nothing is hidden, and lanes, corn and routes differ" (
  day: Day,
  seed: FewSeeds,
) {
  set_time_limit(120s)
  var stops = tour(day, seed)
  for edit player in stops {
    for palette in [colors.ColorSupport.ansi256, :ansi16] {
      player.palette = palette
      screen = player.on_terminal()
      for monitor in monitors {
        expect_no_hidden_characters(screen, monitor)
        if player.app.phase is :briefing | :closed { continue }
        expect_clear_map(screen, monitor, player.app.farm)

        // With so few colors, none is there for its shade. WCAG asks this much of a graphic.
        if palette is :ansi16 {
          expect screen.rows[1..20].all(
            row => row[..55].all(((_, style)) => monitor.contrast(style) >= 3.0)
          )
        }
      }
    }
  }
}

// Returns the colors that this terminal is sent for the three verdicts.
fn verdict_colors(palette: colors.ColorSupport) -> List<tui.Color> {
  Verdict.all.map(verdict => {
    var frame = tui.Frame.new((1, 1))
    frame.put(0, 0, "x", paint.verdict_style(verdict))
    display.shown(frame, palette).style(0, 0).color
  })
}

test "whatever has a verdict's color can be read, on a white terminal too" (
  day: Day,
  seed: FewSeeds,
) {
  set_time_limit(120s)
  var stops = tour(day, seed)
  for palette in [colors.ColorSupport.ansi256, :ansi16] {
    inks = verdict_colors(palette)
    expect Set.of(inks.map(ink => monitors[0].colors(tui.Style { color: ink }))).size == 3
    for edit player in stops {
      player.palette = palette
      written =
        player.on_terminal().rows.flat_map(row => row.filter(((_, style)) => inks.has(style.color)))
      expect not written.is_empty() or player.app.phase is :mowing | :paused
      for (_, style) in written {
        // The exit book dims the list behind it, and 16 colors have no lighter pink to make up for
        // that.
        least = if style.dim and palette is :ansi16 { 3.0 } else { 4.5 }
        expect monitors.all(monitor => monitor.contrast(style) >= least)
      }
    }
  }
}

test "\"delighted\" is a readable yellow on the briefing and in the book" {
  var player = Player.at_briefing(:thursday, 0)
  words = each("delighted :)", "delighted *")
  if words == "delighted *" {
    player.press("\r")
    player.mow_until(990)
    player.press("e")
  }

  screen = player.on_terminal()
  row = List
      .filled_by(24, row => screen.text(row, 0, 80))
      .find_where(line => line.starts_with("│") and line.contains(words))
    else panic("it isn't on the page")
  column = screen.text(row, 0, 80).cut_text(words).0.char_count()
  for (_, style) in screen.rows[row][column..column + words.size] {
    expect style.color == :numbered(226) and monitors.all(monitor => monitor.contrast(style) >= 4.5)
  }
}

test "in 16 colors, a route can be seen" {
  screen = screen_after(each("xterm", "screen", "linux"), 3, " {up}{up}{right}")
  for (mark, count) in [("↑", 4), ("→", 1), ("@", 1)] {
    expect screen.styles_on_map(mark).count(style => style.color != style.background) == count
  }
}

test "in 16 colors, lanes can be told from corn" {
  screen = screen_after(each("xterm", "screen", "linux"), 3, " {up}{up}{right}c ", 8s)
  for glyph in [",", ".", "Ψ", "▓", "░"] {
    styles = screen.styles_on_map(glyph)
    expect not styles.is_empty() and styles.all(style => style.color != style.background)
  }

  corn = screen.styles_on_map("Ψ▓").map(style => style.background)
  expect screen.styles_on_map(",.;░").all(style => not corn.has(style.background))
}

test "a delighted forecast is yellow, and can be read on a white terminal and a black one" {
  (term, yellow) = each(("xterm-256color", u8(226)), ("xterm", 11))
  screen = screen_after(term, 2, " dddddssd")
  expect screen.text(3, 68, 80) == "out at 32 :)"
  for (_, style) in screen.rows[3][68..80] {
    expect style.color == :numbered(yellow)
    expect monitors.all(monitor => monitor.contrast(style) >= 4.5)
  }

  // Nobody is watched yet, so Ada's letter has no dot beside it.
  expect screen.glyphs(1, 1) == "a "
}

test "with NO_COLOR, no color is sent, and every character is as in 256 colors" {
  Env.vars["NO_COLOR"] = "1"
  screen = screen_after("xterm-256color", 2, " dddddssd")
  expect screen.words(22) == "Route: 8 legs. It ends after 3.6s."
  expect screen.text(3, 68, 80) == "out at 32 :)"
  expect screen.rows.all(
    row => row.all(((_, style)) => style.color is :usual and style.background is :usual)
  )

  var player = Player.at_briefing(:monday, 2)
  player.press(" dddddssd")
  colored = player.on_terminal()
  for row in 0..24 { expect screen.text(row, 0, 80) == colored.text(row, 0, 80) }
}
