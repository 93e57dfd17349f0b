// How things look: the map's colors, and a verdict's color, face and stars.
import colors { ColorSupport }
import extra/tui { Color, Style }
import ./book { Entry, Guest, Verdict }

pub const faint = Style { dim: true }
const black = Color.numbered(16)

// Left to itself, a 16-color terminal would be sent the nearest of each color, and many would
// merge, so it has a set of its own. `ink` and `ground` are among the 256 colors, and the basic
// ones are for 16. No basic ground is bright, since Linux's console has no bright backgrounds.
pub table Paint | ink: u8 | ground: u8 | is_bold: Bool | basic_ink: Color | basic_ground: Color {
  bare          | 0       | 180        | false         | :black           | :white
  sprouting     | 64      | 144        | false         | :black           | :white
  knee_high     | 28      | 107        | false         | :black           | :white
  closing       | 22      | 70         | false         | :black           | :white
  clippings     | 160     | 180        | false         | :red             | :white
  dark_stalk    | 28      | 22         | false         | :black           | :green
  pale_stalk    | 64      | 22         | false         | :black           | :green
  ripe_stalk    | 142     | 22         | false         | :black           | :green
  dot_on_corn   | 231     | 22         | false         | :black           | :green
  thicket       | 233     | 22         | false         | :black           | :green
  fence         | 137     | 58         | false         | :yellow          | :black
  gate          | 16      | 220        | true          | :black           | :yellow
  mower         | 231     | 160        | true          | :numbered(15)    | :red
  reached       | 160     | 224        | true          | :numbered(15)    | :blue
  unreached     | 231     | 240        | false         | :numbered(15)    | :red
  route_end     | 160     | 231        | true          | :numbered(11)    | :blue
}

pub fn Paint.style(self, palette: ColorSupport) -> Style {
  if palette is :ansi16 {
    return Style { color: @basic_ink, background: @basic_ground }
  }

  Style { color: :numbered(@ink), background: :numbered(@ground), bold: @is_bold }
}

// A dot on an open lane keeps the lane's background.
pub fn Paint.dot_style(self, palette: ColorSupport) -> Style {
  Style { ..@style(palette), color: black }
}

// These are light enough to read on black even when the exit book dims the list behind it. In 16
// colors, the nearest are bright cyan, yellow and magenta.
table verdict_color(verdict: Verdict) -> Color {
  :bored     => :numbered(81)
  :delighted => :numbered(226)
  :stranded  => :numbered(212)
}

// The colors are too light for a white terminal, so they bring their own black background.
pub fn verdict_style(verdict: Verdict) -> Style {
  Style { color: verdict_color(verdict), background: black }
}

// A visitor wears the color of what they'd write in the book if they got out now.
pub fn visitor_style(guest: Guest, ticks_inside: Size, palette: ColorSupport) -> Style {
  background = verdict_color(guest.verdict(ticks_inside))

  // Many 16-color terminals show bold black as gray.
  Style { color: black, background, bold: palette is not :ansi16 }
}

// A forecast has no room for its verdict's name. The briefing explains these.
pub table face(verdict: Verdict) -> Str {
  :bored     => ":|"
  :delighted => ":)"
  :stranded  => ":("
}

// Returns a verdict as the book and the list write it, such as "bored" or "delighted **".
pub fn verdict_with_stars(entry: Entry) -> Text {
  "{entry.verdict().name} {"*".repeat(entry.stars())}".trim()
}
