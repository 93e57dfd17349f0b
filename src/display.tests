// What a terminal makes of the game's output, for tests of whether it can be read.
import extra/tui { Style }

pub type Screen { pub rows: List<List<(Char, Style)>> }

pub fn read_back(frame: tui.Frame) -> Screen {
  rows = frame.runs().map(runs => {
    var row = runs.flat_map(run => run.text.char_list().map(char => (char, run.style)))
    row.grow_to(80, (' ', Style {}))
    row
  })

  Screen { rows }
}

// Plays a program's output on an emulator, as far as where it gives the terminal back.
pub fn played(output: [u8]) -> Screen {
  var pane = tui.Pane.new(80, 24, 0)
  _ = pane.push(output.cut_bytes("\x1b[?1049l").0)
  read_back(pane.frame(0))
}

pub fn Screen.text(self, row: Int, from: Int, to: Int) -> Text {
  @rows[row][from..to].map(((char, _)) => "{char}").join("")
}

// Returns the text with one space between its words.
pub fn Screen.words(self, row: Int, from: Int = 0, to: Int = 80) -> Text {
  @text(row, from, to).words().list().join(" ")
}

pub fn Screen.style(self, row: Int, column: Int) -> Style { @rows[row][column].1 }

// Returns the style of each of these characters that's on the map.
pub fn Screen.styles_on_map(self, chars: Str) -> List<Style> {
  @rows[1..20]
    .flat_map(row => row[..55].filter(((char, _)) => chars.contains("{char}")))
    .map(((_, style)) => style)
}
