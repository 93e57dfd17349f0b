// Reads the screen back for the tests, and works out what a terminal makes of its colors.
import colors { ColorSupport }
import extra/tui { Color, Style }

pub type Screen { pub rows: List<List<(Char, Style)>> }

pub fn read_back(frame: tui.Frame) -> Screen {
  rows = frame.runs().map(runs => {
    var row = runs.flat_map(run => run.text.char_list().map(char => (char, run.style)))
    row.grow_to(80, (' ', Style {}))
    row
  })

  Screen { rows }
}

// Plays a program's output on an emulator, as far as where it gives the terminal back.
pub fn played(output: [u8]) -> Screen {
  var pane = tui.Pane.new(80, 24, 0)
  _ = pane.push(output.cut_bytes("\x1b[?1049l").0)
  read_back(pane.frame(0))
}

pub fn Screen.text(self, row: Int, from: Int, to: Int) -> Text {
  @rows[row][from..to].map(((char, _)) => "{char}").join("")
}

// Returns the text with one space between its words.
pub fn Screen.words(self, row: Int, from: Int = 0, to: Int = 80) -> Text {
  @text(row, from, to).words().list().join(" ")
}

pub fn Screen.style(self, row: Int, column: Int) -> Style { @rows[row][column].1 }

// These read a cell of the map, which starts on the second row and has two characters for each.
pub fn Screen.glyphs(self, x: Int, y: Int) -> Text { @text(y + 1, 2 * x, 2 * x + 2) }

pub fn Screen.styles(self, x: Int, y: Int) -> [Style; 2] {
  [@style(y + 1, 2 * x), @style(y + 1, 2 * x + 1)]
}

// Returns the style of each of these characters that's on the map.
pub fn Screen.styles_on_map(self, chars: Str) -> List<Style> {
  @rows[1..20]
    .flat_map(row => row[..55].filter(((char, _)) => chars.contains("{char}")))
    .map(((_, style)) => style)
}

// The list starts at this column, with the mark for whoever is watched.
pub const list_column = 56

// Returns the lines of the book that are in these rows. They're the ones with a remark in quotes.
pub fn Screen.book_lines(self, from_row: Int, to_row: Int) -> List<Text> {
  var lines = List<Text>()
  for row in from_row..to_row {
    text = @words(row, 1, 79)
    if text.cut('"') is (line, some(_)) { lines.push(line.trim()) }
  }

  lines
}

// Returns what a terminal with these colors is sent for this frame.
pub fn shown(frame: tui.Frame, palette: ColorSupport) -> Screen {
  played(frame.runs().map(runs => tui.format_runs(runs, palette)).join("\r\n"))
}

// A color is written as 0xRRGGBB. `basic` has the terminal's first 16.
pub data Monitor { basic: [Int; 16], has_bright_backgrounds: Bool, ink: Int, paper: Int }

const xterm = [
  0x000000, 0xcd0000, 0x00cd00, 0xcdcd00, 0x0000ee, 0xcd00cd, 0x00cdcd, 0xe5e5e5,
  0x7f7f7f, 0xff0000, 0x00ff00, 0xffff00, 0x5c5cff, 0xff00ff, 0x00ffff, 0xffffff,
]

const linux_console = [
  0x000000, 0xaa0000, 0x00aa00, 0xaa5500, 0x0000aa, 0xaa00aa, 0x00aaaa, 0xaaaaaa,
  0x555555, 0xff5555, 0x55ff55, 0xffff55, 0x5555ff, 0xff55ff, 0x55ffff, 0xffffff,
]

// A black terminal, a white one and Linux's console.
pub const monitors = [
  Monitor { basic: xterm, has_bright_backgrounds: true, ink: 0xffffff, paper: 0x000000 },
  Monitor { basic: xterm, has_bright_backgrounds: true, ink: 0x000000, paper: 0xffffff },
  Monitor { basic: linux_console, has_bright_backgrounds: false, ink: 0xaaaaaa, paper: 0x000000 },
]

fn number_of(color: Color) -> Int? {
  match color {
    :numbered(number) => Int(number)
    :rgb(_, _, _) => panic("the game only has numbered colors")
    else => [Color.black, :red, :green, :yellow, :blue, :magenta, :cyan, :white].find(color)
  }
}

fn Monitor.rgb(self, number: Int) -> Int {
  if number < 16 { return @basic[number] }
  if number >= 232 { return (8 + 10 * (number - 232)) * 0x010101 }
  (levels, cube) = ([0, 95, 135, 175, 215, 255], number - 16)
  levels[cube / 36] * 0x10000 + levels[cube / 6 % 6] * 0x100 + levels[cube % 6]
}

// Returns the color of a character and the one behind it. Bold brightens the first eight colors,
// and dim takes off a third, as in xterm.
pub fn Monitor.colors(self, style: Style) -> (Int, Int) {
  ink = number_of(style.color).map(n => @rgb(if style.bold and n < 8 { n + 8 } else { n }))
    else @ink
  paper = number_of(style.background)
      .map(n => @rgb(if n < 16 and not @has_bright_backgrounds { n % 8 } else { n }))
    else @paper
  lit = if style.dim { channels(ink).map(part => part * 2 / 3) } else { channels(ink) }
  shade = lit[0] * 0x10000 + lit[1] * 0x100 + lit[2]
  if style.reverse { (paper, shade) } else { (shade, paper) }
}

fn channels(rgb: Int) -> List<Int> { [rgb / 0x10000, rgb / 0x100 % 256, rgb % 256] }

fn luminance(rgb: Int) -> F64 {
  light = channels(rgb).map(part => colors.srgb_to_linear(F64(part) / 255.0))
  0.2126 * light[0] + 0.7152 * light[1] + 0.0722 * light[2]
}

// This is WCAG's ratio, which goes from 1 for a color on itself to 21 for black on white.
pub fn Monitor.contrast(self, style: Style) -> F64 {
  (ink, paper) = @colors(style)
  (one, other) = (luminance(ink) + 0.05, luminance(paper) + 0.05)
  if one > other { one / other } else { other / one }
}

expect [226, 39, 205].map(n => monitors[1].contrast(Style { color: :numbered(u8(n)) }).to_fixed(1))
  == ["1.1", "2.4", "2.8"]
