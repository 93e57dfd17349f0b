// The player steers by what the screen says. These tests read it back, character by character,
// and compare it with the plain model.
import random
import extra/tui { Color, Style }
import ./app { App, Seed }
import ./display { Screen, read_back }
import ./grid { Heading }
import ./model { Cell, Model, Person }
import ./player { Player, up }
import ./roster
import ./week { Day }

// The real game and the model, which are given the same keys and ticks.
// `chosen` is the visitor whom Tab last picked.
type Game { player: Player, plain: Model, chosen: Int? = none }

fn Game.new(day: Day, seed: Seed) -> Game {
  player = Player.mowing(day, seed)
  Game { plain: Model.new(player.app.farm), player }
}

// It only draws when a test looks, since drawing every tick would be slow.
fn Game.tick(edit self) {
  @player.app.tick()
  @plain.tick()
}

fn Game.steer(edit self, heading: Heading) {
  @player.app.steer(heading)
  @plain.steer(heading)
}

// Pauses, draws these legs, and stays in the pause.
fn Game.draw(edit self, headings: [Heading]) {
  @player.app.pause()
  for heading in headings {
    @player.app.add_leg(heading)
    _ = @plain.draw(heading)
  }
}

fn Game.resume(edit self) {
  @player.app.carry_on()
  @plain.resume()
}

fn Game.watched(self) -> Int? {
  if @chosen is some(place) and @plain.inside().has(place) { place } else { @plain.most_urgent() }
}

fn Game.press_tab(edit self) {
  @player.press("\t")
  current = @watched() else return
  inside = @plain.inside()
  @chosen = inside[((inside.find(current) else panic("they're inside")) + 1) % inside.size]
}

// These are README.md's blue, yellow and pink.
fn verdict_shown(color: Color) -> Str? {
  match color {
    :numbered(81) => "bored"
    :numbered(226) => "delighted"
    :numbered(212) => "stranded"
    else => none
  }
}

// Expects each verdict that's written in these rows to be in its own color. Returns how many there
// are.
fn expect_colored_verdicts(screen: Screen, from_row: Int, to_row: Int) -> Int {
  var found = 0
  for row in from_row..to_row {
    for word in ["bored", "delighted", "stranded"] {
      (before, some(_)) = screen.text(row, 0, 80).cut_text(word) else continue
      expect verdict_shown(screen.style(row, before.char_count()).color) == word
      found += 1
    }
  }

  found
}

fn visitor_glyphs(person: Person) -> Text {
  initial = person.guest.name[..1]
  match (person.facing.x, person.facing.y) {
    (0, -1) => "{initial}^"
    (1, 0) => "{initial}>"
    (0, 1) => "{initial}v"
    else => "<{initial}"
  }
}

table mower_glyphs(step_x: Int, step_y: Int) -> Str {
  0 | -1 => "▲▲"
  1 | 0  => "►►"
  0 | 1  => "▼▼"
  _ | _  => "◄◄"
}

table corn_glyphs(ticks_left: Int) -> Str {
  0         => "ΨΨ"
  1..=39    => ";;"
  40..=99   => ",,"
  100..=249 => " ."
  else      => "  "
}

// The ground goes from straw to dark green.
table ground_color(ticks_left: Int) -> Color {
  0         => :numbered(22)
  1..=39    => :numbered(70)
  40..=99   => :numbered(107)
  100..=249 => :numbered(144)
  else      => :numbered(180)
}

fn expected_glyphs(plain: Model, cell: Cell, route: Set<Cell>) -> Text {
  if cell.x % 2 == 0 and cell.y % 2 == 0 { return "▓▓" }

  // Nothing but a preview is ever drawn over standing corn.
  if plain.ticks_left(cell) == 0 and cell != plain.entrance {
    return if route.has(cell) and not plain.legs.is_empty() { "•Ψ" } else { corn_glyphs(0) }
  }

  if plain.people.last_where(person => person.at == cell) is some(person) {
    is_shared = plain.people.count(other => other.at == cell) > 1
    if is_shared { "{person.guest.name[..1]}+" } else { visitor_glyphs(person) }
  } else if cell == plain.mower.at {
    mower_glyphs(plain.mower.facing.x, plain.mower.facing.y)
  } else if cell == plain.mower.behind() {
    "░░"
  } else if cell == plain.entrance {
    "IN"
  } else if route.has(cell) {
    "• "
  } else {
    corn_glyphs(plain.ticks_left(cell))
  }
}

table arrow(step_x: Int, step_y: Int) -> Str {
  0 | -1 => "↑"
  1 | 0  => "→"
  0 | 1  => "↓"
  _ | _  => "←"
}

// Returns what a preview puts on the left and the right of a cell. `moments` is the farm after each
// tick of the route.
fn expected_marks(plain: Model, moments: [Model], cell: Cell) -> (Text?, Text?) {
  end = moments.last() else return (none, none)
  if plain.people.any(person => person.at == cell) { return (none, none) }

  there = end.people.filter(person => person.at == cell)
  letters = there.map(person => person.guest.name[..1].lower_ascii())
  if cell == plain.mower.at {
    if cell == end.mower.at { return (none, "@") }
    return (none, if letters.size > 1 { "+" } else { letters.first() })
  }

  if letters.size > 2 { return (letters.last(), "+") }
  if letters.size == 2 { return (letters[1], letters[0]) }
  if cell == plain.entrance and letters.size == 1 { return (letters[0], " ") }
  if cell == end.mower.at { return (none, "@") }
  if not plain.route_cells().has(cell) { return (letters.first(), none) }

  entering =
    moments.first_where(moment => moment.mower.at == cell) else return (letters.first(), "×")

  (letters.first(), arrow(entering.mower.facing.x, entering.mower.facing.y))
}

fn expect_true_cell(screen: Screen, plain: Model, moments: [Model], cell: Cell, route: Set<Cell>) {
  beneath = expected_glyphs(plain, cell, route).char_list()
  (left, right) = expected_marks(plain, moments, cell)
  var halves: List<Text?> = [left, right]

  // A dot comes after the letters and the route's mark, and is only left out if they fill the cell.
  if beneath.has('•') and halves.find_where(half => half is none) is some(free) {
    halves[free] = "•"
  }

  expect screen.glyphs(cell.x, cell.y)
    == (halves[0] else "{beneath[0]}") + (halves[1] else "{beneath[1]}")
}

fn expect_true_map(screen: Screen, plain: Model, watched: Int?) {
  moments = plain.drive()
  route = watched.map(place => plain.footsteps(place)) else Set()
  covered = plain.people.filter_map(person => person.at) + [plain.mower.at, plain.mower.behind()]
  for y in 1..18 {
    for x in 1..26 {
      cell = Cell { x, y }
      expect_true_cell(screen, plain, moments, cell, route)
      if not covered.has(cell) and expected_marks(plain, moments, cell).0 is none {
        expect screen.styles(x, y)[0].background == ground_color(plain.ticks_left(cell))
      }
    }
  }

  expect_true_cell(screen, plain, moments, plain.entrance, route)
  expect screen.text(plain.exit.y + 1, 52, 55) == "OUT"

  // Where people share a cell, the last to come in is drawn.
  for cell in plain.people.filter_map(person => person.at) {
    on_top = plain.people.last_where(person => person.at == cell) else panic("someone is there")
    expect verdict_shown(screen.styles(cell.x, cell.y)[0].background) == on_top.verdict()
  }
}

// The list starts at this column, with the mark for whoever is watched.
const list_column = 56

fn expect_true_list(screen: Screen, plain: Model, watched: Int?) {
  later = plain.drive().last() else plain
  outlook = later.outlook()
  expect screen.words(1, list_column)
    == if plain.legs.is_empty() { "" } else { "PREVIEW: at route's end" }
  for place, person in plain.people {
    row = 2 + place * (if plain.people.size <= 6 { 3 } else { 2 })
    (upper, lower) = (screen.words(row, list_column), screen.words(row + 1, list_column))
    (who, wish) = ("{person.guest.name} {person.guest.habit.title}", person.guest.wish / 10)
    if person.has_gone {
      expect upper == who and lower == "{person.verdict()} {"*".repeat(person.stars())}".trim()
      expect verdict_shown(screen.style(row + 1, list_column + 1).color) == person.verdict()
      continue
    }

    if person.stays_home {
      expect upper == who and lower == "stayed home"
      continue
    }

    wait = (person.guest.arrival - plain.now + 9) / 10
    if person.guest.arrival > later.now {
      expect upper == who and lower == "wants {wish}s, in {wait}s"
      continue
    }

    (end, is_out) = (outlook[place], later.people[place].has_gone)
    exact = "{end.ticks / 10}.{end.ticks % 10}s {end.verdict()} {"*".repeat(end.stars())}"
    label = if is_out { exact.trim() } else { forecast_text(end) }
    expect verdict_shown(screen.style(row + 1, 79).color) == end.verdict()
    if person.at is none {
      expect upper == "{who} 0/{wish}s" and lower == "in {wait}s {label}"
    } else {
      expect upper == "{if watched == place { "►" } else { "" }}{who} {person.ticks / 10}/{wish}s"
      expect verdict_shown(screen.style(row, list_column + 1).background) == person.verdict()
      if not is_out { expect_true_bar(screen, row + 1, person) }
      expect screen.words(row + 1, list_column + (if is_out { 0 } else { 10 })) == label
    }
  }
}

table face_of(verdict: Str) -> Str {
  "bored"     => ":|"
  "delighted" => ":)"
  else        => ":("
}

fn forecast_text(end: Person) -> Text {
  way_out = if end.was_fetched { "no way out" } else { "out at {end.ticks / 10}" }
  "{way_out} {face_of(end.verdict())}"
}

// Each of the bar's 9 cells ends at a ninth more of the longest visit that would delight.
fn expect_true_bar(screen: Screen, row: Int, person: Person) {
  for part in 1..=9 {
    then = Person { ..person, ticks: 5 * person.guest.wish / 4 * part / 9 }
    to_come = if then.verdict() == "delighted" { '═' } else { '─' }
    (glyph, style) = screen.rows[row][list_column + part]
    expect glyph == if then.ticks <= person.ticks { '■' } else { to_come }
    expect verdict_shown(style.color) == then.verdict()
  }
}

// Returns those who have gone, in the order that they left.
fn signers(plain: Model) -> List<Person> {
  gone = plain.people.filter(person => person.has_gone)
  gone.sorted_by(person => person.guest.arrival + person.ticks)
}

fn delighted_count(plain: Model) -> Int {
  signers(plain).count(person => person.verdict() == "delighted")
}

// Returns a line of the book, as far as the guest's remark.
fn book_line(person: Person) -> Text {
  times = "{person.ticks / 10}.{person.ticks % 10}s of {person.guest.wish / 10}s"
  "{person.guest.name} {times} {person.verdict()} {"*".repeat(person.stars())}".trim()
}

// Returns the lines of the book that are in these rows. They're the ones with a remark in quotes.
fn Screen.book_lines(self, from_row: Int, to_row: Int) -> List<Text> {
  var lines = List<Text>()
  for row in from_row..to_row {
    text = @words(row, 1, 79)
    if text.cut('"') is (line, some(_)) { lines.push(line.trim()) }
  }

  lines
}

fn expect_true_heading(screen: Screen, plain: Model, day: Day, seed: Int) {
  stars = signers(plain).sum(person => person.stars())
  score = "Delighted {delighted_count(plain)}/{day.quota} Stars {stars}"
  expect screen.words(0) == "MOWING THE LIVING MAZE {day.title} {score} seed {seed}"
}

// Returns what's said of the route, or of whoever has just ended one.
fn route_lines(plain: Model) -> List<Text> {
  if plain.in_the_way is some(place) {
    return ["{plain.people[place].guest.name} was in the way, so the mower turned aside."]
  }

  moments = plain.drive()
  end = moments.last() else return []
  what = if end.in_the_way is some(place) {
    "{end.people[place].guest.name} will be in the way"
  } else if end.is_over() {
    "The day will close"
  } else {
    "It ends"
  }

  legs = if plain.legs.size == 1 { "1 leg" } else { "{plain.legs.size} legs" }
  ["Route: {legs}. {what} after {moments.size / 10}.{moments.size % 10}s."]
}

fn Game.expect_true_screen(edit self) {
  screen = @player.as_drawn()
  expect_true_heading(screen, @plain, @player.app.day, @player.app.seed)
  var lines = route_lines(@plain)
  is_lost = @plain.is_lost(@player.app.day.quota)
  if is_lost {
    lines.push("Today's quota is out of reach. Press e to end the day.")
  }

  expect [20, 21, 22].any(row => screen.words(row).contains("out of reach")) == is_lost
  for index, line in lines { expect screen.words(23 - lines.size + index) == line }
  entries = signers(@plain).last_items(3 - lines.size)
  expect screen.book_lines(20, 23) == entries.map(person => book_line(person))
  expect expect_colored_verdicts(screen, 20, 23) == entries.size
  expect_true_map(screen, @plain, @watched())
  expect_true_list(screen, @plain, @watched())
}

// Whether someone's color has just changed, or is about to.
fn is_on_the_edge(plain: Model) -> Bool {
  plain.people.any(
    person => person.at is not none
      and Person { ..person, ticks: person.ticks - 1 }.verdict()
        != Person { ..person, ticks: person.ticks + 1 }.verdict()
  )
}

test "all day, the screen says what's true, whether or not the player uses Tab" {
  set_time_limit(120s)
  (day, uses_tab) = (each(Day.all), each(false, true))
  var game = Game.new(day, Seed(Int(day))), rng = random.new(Int(day))
  while game.player.app.phase is :mowing {
    if game.plain.now % 23 == 0 or is_on_the_edge(game.plain) { game.expect_true_screen() }
    if rng.chance(0.1) { game.steer(Heading.all[rng.below(4)]) }
    if uses_tab and rng.chance(0.01) { game.press_tab() }
    expect game.player.app.is_out_of_reach() == game.plain.is_lost(day.quota)
    game.tick()
  }
}

// Returns legs that would fit on the route. Many head for someone, where the marks are crowded.
fn random_legs(plain: Model, edit rng: random.Rng) -> List<Heading> {
  var sketch = copy plain, legs = List<Heading>()
  target = rng.choice(plain.people.filter_map(person => person.at)) else plain.entrance
  for _ in 0..=rng.below(if rng.chance(0.2) { 60 } else { 12 }) {
    tip = sketch.route_cells().last() else sketch.mower.at
    across: Heading = if target.x < tip.x { :west } else { :east }
    along: Heading = if target.y < tip.y { :north } else { :south }
    heading = [across, along, Heading.all[rng.below(4)]][rng.below(3)]
    if sketch.draw(heading) { legs.push(heading) }
  }

  legs
}

test "all day, paused or not, the screen previews each route truly" {
  set_time_limit(120s)
  day = each(Day.all)
  var game = Game.new(day, Seed(Int(day))), rng = random.new(Int(day))
  while not game.plain.is_over() {
    if game.player.app.phase is :paused or game.plain.now == 0 or rng.chance(0.01) {
      game.expect_true_screen()
      game.resume()
      game.draw(random_legs(game.plain, edit rng))
      if rng.chance(0.3) { game.press_tab() }
      game.expect_true_screen()
      game.resume()
    }

    game.tick()
    if game.plain.now % 37 == 0 and not game.plain.is_over() { game.expect_true_screen() }
  }
}

test "a guest who isn't in yet has a preview, and it comes true" {
  var game = Game.new(:monday, 2)
  game.draw([Heading.east, :east, :east, :east, :east, :south, :south])
  expect game.player.as_drawn().words(22) == "Route: 7 legs. It ends after 3.1s."
  expect game.player.as_drawn().words(3, list_column) == "in 3s no way out :("

  game.draw([Heading.east])
  expect game.player.as_drawn().words(22) == "Route: 8 legs. It ends after 3.6s."
  expect game.player.as_drawn().words(3, list_column) == "in 3s out at 32 :)"
  expect game.player.as_drawn().glyphs(1, 1).starts_with("a")

  game.resume()
  while game.player.app.phase is :mowing { game.tick() }
  screen = game.player.as_drawn()
  expect game.player.now() == 36 and screen.words(23).starts_with("Paused")
  expect screen.glyphs(25, 13) == "►►"
  expect screen.glyphs(1, 1).contains("A")
  expect screen.words(3, list_column + 10) == "out at 32 :)"
}

test "the map shows who'll be in the way, and what won't be reached" {
  var game = Game.new(:monday, 3)
  game.draw([Heading.south, :south, :west, :west, :west, :west, :west, :west])
  screen = game.player.as_drawn()
  expect screen.glyphs(1, 13) == "a×"
  expect screen.glyphs(2, 13).ends_with("←")
  expect screen.glyphs(3, 13).ends_with("@")
}

test "a route that ends where it began shows both the mower and its end" {
  var game = Game.new(:monday, 3)
  game.draw([Heading.west, :east])
  expect game.player.as_drawn().glyphs(13, 9) == "►@"
}

test "any day opens with a true screen" (day: Day, seed: Seed) {
  set_time_limit(120s)
  var game = Game.new(day, seed)
  game.expect_true_screen()
}

test "corn that stands behind the mower at the start is drawn as corn" {
  var game = Game.new(:monday, 2)
  behind = game.plain.mower.behind()
  expect game.plain.ticks_left(behind) == 0
  expect game.player.as_drawn().glyphs(behind.x, behind.y) == "ΨΨ"
}

test "the lanes can still be told from the corn between them once they've grown over" {
  var game = Game.new(:monday, 3)
  for _ in 0..600 { game.tick() }
  expect game.player.as_drawn().text(9, 22, 32) == "ΨΨ▓▓ΨΨ▓▓ΨΨ"
}

test "a cell with several visitors shows the last one in, and that it's shared" {
  var game = Game.new(:saturday, 3)
  loop {
    game.tick()
    cells = game.plain.people.filter_map(person => person.at)
    shared = cells.first_where(cell => cells.count(other => other == cell) > 1) else continue
    last = game.plain.people.last_where(person => person.at == shared) else panic("they're there")
    expect game.player.as_drawn().glyphs(shared.x, shared.y) == "{last.guest.name[..1]}+"
    return
  }
}

test "the list says when someone will be out, once the mower has cut them a way" {
  var game = Game.new(:monday, 1)
  for _ in 0..200 { game.tick() }
  expect game.player.as_drawn().words(3, list_column) == "■■■──════ no way out :("
  for _ in 0..50 { game.tick() }
  expect game.player.as_drawn().words(3, list_column) == "■■■──════ out at 40 :)"
}

// Expects the page to own up to this many entries that the player didn't see come about.
fn expect_true_unseen_line(screen: Screen, count: Int) {
  rows = List.filled_by(24, row => screen.words(row, 1, 79))
  expect rows.count(row => row.contains("unseen")) == min(count, 1)
  if count == 0 { return }
  last_entry = rows.find_last_where(row => row.contains("\"")) else panic("the book is blank")
  visits = if count == 1 { "visit" } else { "{count} visits" }
  expect rows[last_entry + 1] == "The last {visits} finished unseen, with nobody steering."
}

// Left alone on Monday, seed 1 delights one guest and seed 6 delights two, which is the quota.
test "the exit book has everyone once, in the order that they left, and says who's hired" {
  (day, seed, outcome) = each(
    (Day.monday, Seed(1), "1 delighted, and you needed 2. The farmer says to try Monday again."),
    (:monday, 6, "2 delighted, and you needed 2. You're hired for Tuesday."),
    (:saturday, 1, "1 delighted, and you needed 5. The farmer says to try Saturday again."),
  )
  var game = Game.new(day, seed)
  while game.player.app.phase is :mowing { game.tick() }
  expect game.plain.people.all(person => person.has_gone)
  expect game.player.as_drawn().book_lines(1, 24)
    == signers(game.plain).map(person => book_line(person))
  expect_true_unseen_line(game.player.as_drawn(), 0)
  screen = game.player.screen()
  expect screen.contains(outcome) and not screen.contains("steer")

  is_won = outcome.contains("hired")
  expect screen.contains("go on") == is_won and screen.contains("try again") != is_won
}

// The page covers some of the list, so this draws the list alone.
fn list_alone(app: App) -> Screen {
  var frame = tui.Frame.new((roster.width, 23))
  roster.draw(edit frame, app, :ansi256)
  margin = List.filled(list_column, (' ', Style {}))
  Screen { rows: [margin + margin] + read_back(frame).rows.map(row => margin + row) }
}

test "whenever a lost day is ended, the book has just those who came in" (day: Day, seed: Seed) {
  set_time_limit(120s)
  var game = Game.new(day, seed), rng = random.new(seed)
  while not game.plain.is_lost(day.quota) or rng.chance(0.98) {
    if game.plain.is_over() { return }
    if rng.chance(0.1) { game.steer(Heading.all[rng.below(4)]) }
    game.tick()
  }

  if game.plain.is_over() { return }
  if rng.chance(0.5) { game.draw(random_legs(game.plain, edit rng)) }
  if rng.chance(0.5) { game.resume() }
  game.expect_true_screen()
  came_in = game.plain.people.count(person => person.guest.arrival <= game.plain.now)
  seen = signers(game.plain).map(person => book_line(person))
  game.player.press("e")
  game.plain.end_day()

  lines = game.player.as_drawn().book_lines(1, 24)
  expect lines.size == came_in and lines == signers(game.plain).map(person => book_line(person))
  expect lines[..seen.size] == seen
  expect_true_unseen_line(game.player.as_drawn(), came_in - seen.size)
  expect_true_heading(game.player.as_drawn(), game.plain, day, seed)
  expect_true_list(list_alone(game.player.app), game.plain, none)
  (screen, at_home) = (game.player.screen(), day.guests - came_in)
  expect screen.contains("try again") and not screen.contains("…")
  expect screen.contains("home") == (at_home > 0)
  expect at_home == 0
    or screen.contains(" {at_home} guest{if at_home > 1 { "s" } else { "" }} stayed")
}

test "the stars of a day that was won are still shown on the next" {
  var game = Game.new(:monday, 6)
  while game.player.app.phase is :mowing { game.tick() }
  stars = game.plain.people.sum(person => person.stars())
  _ = game.player.as_drawn()
  game.player.press("\r")
  game.player.press("\r")
  expect stars > 0
    and game.player.as_drawn().words(0).ends_with("Tuesday Delighted 0/2 Stars {stars} seed 6")
}

test "each briefing gives the quota, the colors, and the habit of everyone who's coming" {
  day = each(Day.all)
  var player = Player.at_briefing(day)
  screen = player.as_drawn()
  lines = List.filled_by(24, row => screen.words(row, 1, 79))
  guests = player.app.farm.maze.visits.map(visit => visit.guest)
  expect lines.has("Delight {day.quota} of today's {guests.size} guests.")

  legend = lines.find_where(line => line.contains("Their color")) else panic("there's no legend")
  expect expect_colored_verdicts(screen, legend, legend + 2) == 3
  expect lines[legend..legend + 2].join(" ").contains("bored :|, delighted :) or stranded :(")

  for guest in guests {
    line = match guest.habit {
      :left_wall => "left wall keeps a hand on the left wall"
      :right_wall => "right wall keeps a hand on the right wall"
      :chaser => "chaser runs after anyone in sight"
      :strider => "strider takes the longest lane"
      :loner => "loner turns away from other people"
      :explorer => "explorer takes the most overgrown lane"
    }

    expect lines.has(if guest.habit == day.newcomer { "NEW {line}" } else { line })
  }
}

test "a small letter leaves room for a dot" {
  var game = Game.new(:monday, 1)
  for _ in 0..300 { game.tick() }
  game.player.press(" {up}")
  screen = game.player.as_drawn()
  for (x, y, glyphs) in [(1, 8, "b•"), (2, 1, "a•"), (1, 1, "•@"), (1, 2, "•↑"), (1, 3, "•↑")] {
    expect screen.glyphs(x, y) == glyphs
  }
}
