// The map's colors. Left to itself, a 16-color terminal would be sent the nearest of each, and many
// would merge, so it has a set of its own.
import colors { ColorSupport }
import extra/tui { Color, Style }

// `ink` and `ground` are among the 256 colors, and the basic ones are for 16. No basic ground is
// bright, since Linux's console has no bright backgrounds.
pub table Paint | ink: u8 | ground: u8 | is_bold: Bool | basic_ink: Color | basic_ground: Color {
  bare          | 0       | 180        | false         | :black           | :white
  sprouting     | 64      | 144        | false         | :black           | :white
  knee_high     | 28      | 107        | false         | :black           | :white
  closing       | 22      | 70         | false         | :black           | :white
  clippings     | 160     | 180        | false         | :red             | :white
  dark_stalk    | 28      | 22         | false         | :black           | :green
  pale_stalk    | 64      | 22         | false         | :black           | :green
  ripe_stalk    | 142     | 22         | false         | :black           | :green
  dot_on_corn   | 231     | 22         | false         | :black           | :green
  thicket       | 233     | 22         | false         | :black           | :green
  fence         | 137     | 58         | false         | :yellow          | :black
  gate          | 16      | 220        | true          | :black           | :yellow
  mower         | 231     | 160        | true          | :numbered(15)    | :red
  reached       | 160     | 224        | true          | :numbered(15)    | :blue
  unreached     | 231     | 240        | false         | :numbered(15)    | :red
  route_end     | 160     | 231        | true          | :numbered(11)    | :blue
}

pub fn Paint.style(self, palette: ColorSupport) -> Style {
  if palette is :ansi16 {
    return Style { color: @basic_ink, background: @basic_ground }
  }

  Style { color: :numbered(@ink), background: :numbered(@ground), bold: @is_bold }
}
