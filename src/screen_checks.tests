// Compares each part of a screen that was read back with what the models say, for the tests.
import ./display { Screen, list_column }
import ./model { Cell, Model, Person }
import ./screen_model {
  book_line, delighted_count, expected_cell, expected_marks, forecast_text, ground_color,
  route_lines, signers, verdict_shown,
}
import ./week { Day }

pub fn expect_true_heading(screen: Screen, plain: Model, day: Day, seed: Int) {
  stars = signers(plain).sum(person => person.stars())
  score = "Delighted {delighted_count(plain)}/{day.quota} Stars {stars}"
  expect screen.words(0) == "MOWING THE LIVING MAZE {day.title} {score} seed {seed}"
}

pub fn expect_true_map(screen: Screen, plain: Model, watched: Int?) {
  moments = plain.drive()
  walk = watched.map(place => plain.footsteps(place)) else Set()
  covered = plain.people.filter_map(person => person.at) + [plain.mower.at, plain.mower.behind()]
  for y in 1..18 {
    for x in 1..26 {
      cell = Cell { x, y }
      expect screen.glyphs(x, y) == expected_cell(plain, moments, cell, walk)
      if not covered.has(cell) and expected_marks(plain, moments, cell).0 is none {
        expect screen.styles(x, y)[0].background == ground_color(plain.ticks_left(cell))
      }
    }
  }

  expect screen.glyphs(0, plain.entrance.y) == expected_cell(plain, moments, plain.entrance, walk)
  expect screen.text(plain.exit.y + 1, 52, 55) == "OUT"

  // Where people share a cell, the last to come in is drawn.
  for cell in plain.people.filter_map(person => person.at) {
    on_top = plain.people.last_where(person => person.at == cell) else panic("someone is there")
    expect verdict_shown(screen.styles(cell.x, cell.y)[0].background) == on_top.verdict()
  }
}

pub fn expect_true_list(screen: Screen, plain: Model, watched: Int?) {
  later = plain.drive().last() else plain
  outlook = later.outlook()
  expect screen.words(1, list_column)
    == if plain.legs.is_empty() { "" } else { "PREVIEW: at route's end" }
  for place, person in plain.people {
    row = 2 + place * (if plain.people.size <= 6 { 3 } else { 2 })
    (upper, lower) = (screen.words(row, list_column), screen.words(row + 1, list_column))
    (who, wish) = ("{person.guest.name} {person.guest.habit.title}", person.guest.wish / 10)
    if person.has_gone {
      expect upper == who and lower == "{person.verdict()} {"*".repeat(person.stars())}".trim()
      expect verdict_shown(screen.style(row + 1, list_column + 1).color) == person.verdict()
      continue
    }

    if person.stays_home {
      expect upper == who and lower == "stayed home"
      continue
    }

    wait = (person.guest.arrival - plain.now + 9) / 10
    if person.guest.arrival > later.now {
      expect upper == who and lower == "wants {wish}s, in {wait}s"
      continue
    }

    (end, is_out) = (outlook[place], later.people[place].has_gone)
    exact = "{end.ticks / 10}.{end.ticks % 10}s {end.verdict()} {"*".repeat(end.stars())}"
    label = if is_out { exact.trim() } else { forecast_text(end) }
    expect verdict_shown(screen.style(row + 1, 79).color) == end.verdict()
    if person.at is none {
      expect upper == "{who} 0/{wish}s" and lower == "in {wait}s {label}"
    } else {
      expect upper == "{if watched == place { "►" } else { "" }}{who} {person.ticks / 10}/{wish}s"
      expect verdict_shown(screen.style(row, list_column + 1).background) == person.verdict()
      if not is_out { expect_true_bar(screen, row + 1, person) }
      expect screen.words(row + 1, list_column + (if is_out { 0 } else { 10 })) == label
    }
  }
}

// Each of the bar's 9 cells ends at a ninth more of the longest visit that would delight.
fn expect_true_bar(screen: Screen, row: Int, person: Person) {
  for part in 1..=9 {
    then = Person { ..person, ticks: 5 * person.guest.wish / 4 * part / 9 }
    to_come = if then.verdict() == "delighted" { '═' } else { '─' }
    (glyph, style) = screen.rows[row][list_column + part]
    expect glyph == if then.ticks <= person.ticks { '■' } else { to_come }
    expect verdict_shown(style.color) == then.verdict()
  }
}

pub fn expect_true_rows_under_map(screen: Screen, plain: Model, day: Day) {
  var lines = route_lines(plain)
  is_lost = plain.is_lost(day.quota)
  if is_lost {
    lines.push("Today's quota is out of reach. Press e to end the day.")
  }

  expect [20, 21, 22].any(row => screen.words(row).contains("out of reach")) == is_lost
  for index, line in lines { expect screen.words(23 - lines.size + index) == line }
  entries = signers(plain).last_items(3 - lines.size)
  expect screen.book_lines(20, 23) == entries.map(person => book_line(person))
  expect expect_colored_verdicts(screen, 20, 23) == entries.size
}

// Expects each verdict that's written in these rows to be in its own color. Returns how many there
// are.
pub fn expect_colored_verdicts(screen: Screen, from_row: Int, to_row: Int) -> Int {
  var found = 0
  for row in from_row..to_row {
    for word in ["bored", "delighted", "stranded"] {
      (before, some(_)) = screen.text(row, 0, 80).cut_text(word) else continue
      expect verdict_shown(screen.style(row, before.char_count()).color) == word
      found += 1
    }
  }

  found
}
