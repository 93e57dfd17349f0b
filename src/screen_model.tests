// What the screen should show, worked out from the plain model. Like that model, it mustn't share
// the game's helpers or constants, or one slip would change both.
import extra/tui { Color }
import ./model { Cell, Model, Person }

// These are README.md's blue, yellow and pink.
pub fn verdict_shown(color: Color) -> Str? {
  match color {
    :numbered(81) => "bored"
    :numbered(226) => "delighted"
    :numbered(212) => "stranded"
    else => none
  }
}

fn visitor_glyphs(person: Person) -> Text {
  initial = person.guest.name[..1]
  match (person.facing.x, person.facing.y) {
    (0, -1) => "{initial}^"
    (1, 0) => "{initial}>"
    (0, 1) => "{initial}v"
    else => "<{initial}"
  }
}

table mower_glyphs(step_x: Int, step_y: Int) -> Str {
  0 | -1 => "▲▲"
  1 | 0  => "►►"
  0 | 1  => "▼▼"
  _ | _  => "◄◄"
}

table corn_glyphs(ticks_left: Int) -> Str {
  0         => "ΨΨ"
  1..=39    => ";;"
  40..=99   => ",,"
  100..=249 => " ."
  else      => "  "
}

// The ground goes from straw to dark green.
pub table ground_color(ticks_left: Int) -> Color {
  0         => :numbered(22)
  1..=39    => :numbered(70)
  40..=99   => :numbered(107)
  100..=249 => :numbered(144)
  else      => :numbered(180)
}

fn expected_glyphs(plain: Model, cell: Cell, walk: Set<Cell>) -> Text {
  if cell.x % 2 == 0 and cell.y % 2 == 0 { return "▓▓" }

  // Nothing but a preview is ever drawn over standing corn.
  if plain.ticks_left(cell) == 0 and cell != plain.entrance {
    return if walk.has(cell) and not plain.legs.is_empty() { "•Ψ" } else { corn_glyphs(0) }
  }

  if plain.people.last_where(person => person.at == cell) is some(person) {
    is_shared = plain.people.count(other => other.at == cell) > 1
    if is_shared { "{person.guest.name[..1]}+" } else { visitor_glyphs(person) }
  } else if cell == plain.mower.at {
    mower_glyphs(plain.mower.facing.x, plain.mower.facing.y)
  } else if cell == plain.mower.behind() {
    "░░"
  } else if cell == plain.entrance {
    "IN"
  } else if walk.has(cell) {
    "• "
  } else {
    corn_glyphs(plain.ticks_left(cell))
  }
}

table arrow(step_x: Int, step_y: Int) -> Str {
  0 | -1 => "↑"
  1 | 0  => "→"
  0 | 1  => "↓"
  _ | _  => "←"
}

// Returns what a preview puts on the left and the right of a cell. `moments` is the farm after each
// tick of the route.
pub fn expected_marks(plain: Model, moments: [Model], cell: Cell) -> (Text?, Text?) {
  end = moments.last() else return (none, none)
  if plain.people.any(person => person.at == cell) { return (none, none) }

  there = end.people.filter(person => person.at == cell)
  letters = there.map(person => person.guest.name[..1].lower_ascii())
  if cell == plain.mower.at {
    if cell == end.mower.at { return (none, "@") }
    return (none, if letters.size > 1 { "+" } else { letters.first() })
  }

  if letters.size > 2 { return (letters.last(), "+") }
  if letters.size == 2 { return (letters[1], letters[0]) }
  if cell == plain.entrance and letters.size == 1 { return (letters[0], " ") }
  if cell == end.mower.at { return (none, "@") }
  if not plain.route_cells().has(cell) { return (letters.first(), none) }

  entering =
    moments.first_where(moment => moment.mower.at == cell) else return (letters.first(), "×")

  (letters.first(), arrow(entering.mower.facing.x, entering.mower.facing.y))
}

// `walk` is the watched visitor's walk.
pub fn expected_cell(plain: Model, moments: [Model], cell: Cell, walk: Set<Cell>) -> Text {
  beneath = expected_glyphs(plain, cell, walk).char_list()
  (left, right) = expected_marks(plain, moments, cell)
  var halves: List<Text?> = [left, right]

  // A dot comes after the letters and the route's mark, and is only left out if they fill the cell.
  if beneath.has('•') and halves.find_where(half => half is none) is some(free) {
    halves[free] = "•"
  }

  (halves[0] else "{beneath[0]}") + (halves[1] else "{beneath[1]}")
}

table face_of(verdict: Str) -> Str {
  "bored"     => ":|"
  "delighted" => ":)"
  else        => ":("
}

pub fn forecast_text(end: Person) -> Text {
  way_out = if end.was_fetched { "no way out" } else { "out at {end.ticks / 10}" }
  "{way_out} {face_of(end.verdict())}"
}

// Returns those who have gone, in the order that they left.
pub fn signers(plain: Model) -> List<Person> {
  gone = plain.people.filter(person => person.has_gone)
  gone.sorted_by(person => person.guest.arrival + person.ticks)
}

pub fn delighted_count(plain: Model) -> Int {
  signers(plain).count(person => person.verdict() == "delighted")
}

// Returns a line of the book, as far as the guest's remark.
pub fn book_line(person: Person) -> Text {
  times = "{person.ticks / 10}.{person.ticks % 10}s of {person.guest.wish / 10}s"
  "{person.guest.name} {times} {person.verdict()} {"*".repeat(person.stars())}".trim()
}

// Returns what's said of the route, or of whoever has just ended one.
pub fn route_lines(plain: Model) -> List<Text> {
  if plain.in_the_way is some(place) {
    return ["{plain.people[place].guest.name} was in the way, so the mower turned aside."]
  }

  moments = plain.drive()
  end = moments.last() else return []
  what = if end.in_the_way is some(place) {
    "{end.people[place].guest.name} will be in the way"
  } else if end.is_over() {
    "The day will close"
  } else {
    "It ends"
  }

  legs = if plain.legs.size == 1 { "1 leg" } else { "{plain.legs.size} legs" }
  ["Route: {legs}. {what} after {moments.size / 10}.{moments.size % 10}s."]
}
