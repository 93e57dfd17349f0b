// A plain version of the farm, written from README.md and NOTES.md, for tests to compare the real
// one with. It mustn't share the game's helpers or constants, or one slip would change both.
import ./book { Guest }
import ./farm { Farm }
import ./grid { Heading, Spot }

// A place on the farm, or one step across it.
pub data Cell { x: Int, y: Int }

pub fn cell_of(spot: Spot) -> Cell { Cell { x: spot.x, y: spot.y } }

pub table step_of(heading: Heading) -> Cell {
  :north => Cell { x: 0, y: -1 }
  :east  => Cell { x: 1, y: 0 }
  :south => Cell { x: 0, y: 1 }
  :west  => Cell { x: -1, y: 0 }
}

fn Cell.plus(self, step: Cell) -> Cell { Cell { x: @x + step.x, y: @y + step.y } }
fn Cell.right(self) -> Cell { Cell { x: -@y, y: @x } }
fn Cell.left(self) -> Cell { Cell { x: @y, y: -@x } }
fn Cell.back(self) -> Cell { Cell { x: -@x, y: -@y } }

fn Cell.is_lane(self) -> Bool {
  0 < @x < 26 and 0 < @y < 18 and not (@x % 2 == 0 and @y % 2 == 0)
}

// `at` is none before they come in and after they've gone. `ticks` counts their time inside.
pub data Person {
  guest: Guest,
  at: Cell? = none,
  facing: Cell = Cell { x: 1, y: 0 },
  ticks: Int = 0,
  has_gone: Bool = false,
  was_fetched: Bool = false,
  stays_home: Bool = false,
}

// `keys` is the turns that it remembers.
pub data Machine {
  at: Cell = Cell { x: 13, y: 9 },
  facing: Cell = Cell { x: 1, y: 0 },
  moves_at: Int = 2,
  keys: List<Cell> = [],
}

pub fn Machine.behind(self) -> Cell { @at.plus(@facing.back()) }

// `closes_at` has the tick at which each cell is corn again. `legs` has the cells that are left of
// each leg of the route, and `in_the_way` is whoever ended the last one.
pub data Model {
  entrance: Cell,
  exit: Cell,
  closes_at: Map<Cell, Int>,
  people: List<Person>,
  mower: Machine = Machine {},
  now: Int = 0,
  legs: List<List<Cell>> = [],
  in_the_way: Int? = none,
}

// Copies the first maze and the guest list from a farm that hasn't opened yet.
pub fn Model.new(farm: Farm) -> Model {
  corn = farm.maze.corn
  Model {
    entrance: cell_of(corn.gates.entrance),
    exit: cell_of(corn.gates.exit),
    closes_at: Map.of(grid.all_spots(), spot => (cell_of(spot), Int(corn.clearance(spot)))),
    people: farm.maze.visits.map(visit => Person { guest: visit.guest }),
  }
}

pub fn Model.ticks_left(self, cell: Cell) -> Int { max(@closes_at[cell] - @now, 0) }

pub fn Model.steer(edit self, heading: Heading) {
  @legs = []
  step = step_of(heading)
  if step == (@mower.keys.last() else @mower.facing) { return }
  if @mower.keys.size == 2 { @mower.keys[1] = step } else { @mower.keys.push(step) }
}

// Returns whether it added a leg.
pub fn Model.draw(edit self, heading: Heading) -> Bool {
  var cells = List<Cell>(), from = @legs.last()?.last() else @mower.at
  if from.x % 2 == 0 or from.y % 2 == 0 {
    from = from.plus(@mower.facing)
    cells.push(from)
  }

  step = step_of(heading)
  if @legs.size == 40 or not from.plus(step).is_lane() { return false }
  @legs.push(cells + [from.plus(step), from.plus(step).plus(step)])
  true
}

pub fn Model.resume(edit self) {
  @in_the_way = none
  if not @legs.is_empty() { @mower.keys = [] }
}

pub fn Model.route_cells(self) -> List<Cell> { @legs.flat_map(leg => leg) }

pub fn Model.is_over(self) -> Bool { @people.all(person => person.has_gone or person.stays_home) }

pub fn Model.end_day(edit self) {
  @legs = []
  for edit person in @people { person.stays_home = person.guest.arrival > @now }
  while not @is_over() { @tick() }
}

pub fn Model.tick(edit self) {
  @walk([@mower.at, @mower.behind()])
  if @now == @mower.moves_at { @move_mower() }
  @closes_at[@mower.at] = @now + 400
  if @is_over() { @legs = [] }
}

fn Model.move_mower(edit self) {
  (at, ahead) = (@mower.at, @mower.facing)
  var steps: List<Cell> = [ahead, ahead.right(), ahead.left(), ahead.back()]
  is_at_crossing = at.x % 2 == 1 and at.y % 2 == 1
  if @mower.keys.first() is some(key) and (is_at_crossing or key == ahead or key == ahead.back()) {
    steps.insert(0, @mower.keys.remove(0))
  }

  if @route_cells().first() is some(next) {
    steps.insert(0, Cell { x: next.x - at.x, y: next.y - at.y })
    @in_the_way = @people.find_last_where(person => person.at == next)
    _ = @legs[0].remove(0)
    @legs.retain(leg => not leg.is_empty() and @in_the_way is none)
  }

  step = steps.first_where(each_step => {
    to = at.plus(each_step)
    to.is_lane() and @people.all(person => person.at != to)
  }) else panic("the mower is boxed in")

  (@mower.at, @mower.facing) = (at.plus(step), step)
  @mower.moves_at = @now + (if @ticks_left(@mower.at) > 0 { 2 } else { 3 })
}

// Lets one tick pass for the visitors and the corn. People keep off the `blocked` cells.
pub fn Model.walk(edit self, blocked: [Cell]) {
  @people = @people.map(person => @a_tick_later(person, blocked))
  @now += 1
  for cell in @people.filter_map(person => person.at) {
    @closes_at[cell] = max(@closes_at[cell], @now + 150)
  }
}

fn Model.a_tick_later(self, take person: Person, blocked: [Cell]) -> Person {
  if person.stays_home { return person }
  if @now + 1 == person.guest.arrival { return Person { ..person, at: @entrance } }
  var at = person.at else return person
  person.ticks += 1
  if person.ticks % 4 == 0 and @choice(person, at, blocked) is some(step) {
    at = at.plus(step)
    person.facing = step
  }

  person.was_fetched = at != @exit and 4 * (person.ticks - 99) > 5 * person.guest.wish
  person.has_gone = at == @exit or person.was_fetched
  person.at = if person.has_gone { none } else { at }
  person
}

fn Model.in_sight(self, from: Cell, step: Cell, blocked: [Cell]) -> List<Cell> {
  var cells = List<Cell>(), cell = from.plus(step)
  while 0 < cell.x < 26 and 0 < cell.y < 18 and @ticks_left(cell) > 0 and not blocked.has(cell) {
    cells.push(cell)
    cell = cell.plus(step)
  }

  if cell == @exit { cells.push(cell) }
  cells
}

fn Model.nearest_person(self, cells: [Cell]) -> Int? {
  cells.find_where(cell => @people.any(person => person.at == cell))
}

// Returns the step that this person takes, or none if they're shut in.
fn Model.choice(self, person: Person, at: Cell, blocked: [Cell]) -> Cell? {
  ahead = person.facing
  (left, right, back) = (ahead.left(), ahead.right(), ahead.back())
  seen = Map.of([ahead, left, right, back], step => (step, @in_sight(at, step, blocked)))
  for step, cells in seen {
    if cells.has(@exit) { return step }
  }

  preferred = match person.guest.habit {
    :left_wall => [left, ahead, right]
    :right_wall => [right, ahead, left]
    :chaser => [ahead, left, right]
    :strider | :loner => [ahead, right, left]
    :explorer => [left, right, ahead]
  }

  onward = preferred.filter(step => not seen[step].is_empty())
  open = if seen[back].is_empty() { onward } else { onward + [back] }
  favorite = match person.guest.habit {
    :left_wall | :right_wall => onward.first()
    :chaser => onward.min_by(step => @nearest_person(seen[step]) else 99)
    :strider => onward.max_by(step => seen[step].size)
    :loner => open.first_where(step => @nearest_person(seen[step]) is none)
    :explorer => onward.min_by(step => @ticks_left(at.plus(step)))
  }

  favorite else open.first()
}

// What the book says of a visit of this length.
pub fn Person.verdict(self) -> Str {
  percent = 100.0 * F64(@ticks) / F64(@guest.wish)
  if percent < 75.0 { "bored" } else if percent > 125.0 { "stranded" } else { "delighted" }
}

pub fn Person.stars(self) -> Int {
  miss = (@ticks - @guest.wish).abs()
  [4, 8, 20].count(parts => miss * parts <= @guest.wish)
}

pub fn Model.is_lost(self, quota: Int) -> Bool {
  in_the_book = @people.count(person => person.has_gone and person.verdict() != "delighted")
  still_inside = @people.count(person => person.at is not none and person.verdict() == "stranded")
  @people.size - in_the_book - still_inside < quota
}

// Returns everyone as they'd be at the end of the day, with no mower.
pub fn Model.outlook(self) -> List<Person> {
  var future = copy self
  while not future.is_over() { future.walk([]) }
  future.people
}

// Returns the places of those who are in the maze.
pub fn Model.inside(self) -> List<Int> {
  List.filled_by(@people.size, place => place).filter(place => @people[place].at is not none)
}

// Returns the place of the visitor whose walk is shown unasked.
pub fn Model.most_urgent(self) -> Int? {
  inside = @inside()
  hopeful = inside.filter(place => @people[place].verdict() != "stranded")
  candidates = if hopeful.is_empty() { inside } else { hopeful }
  candidates.min_by(place => @people[place].guest.arrival + @people[place].guest.wish)
}

// Returns the farm after each tick of the route, if nobody steers.
pub fn Model.drive(self) -> List<Model> {
  var future = copy self, moments = List<Model>()
  future.resume()
  while not future.legs.is_empty() {
    future.tick()
    moments.push(future)
  }

  moments
}

// Returns the cells that this visitor would stand on during any route, and then for 12 seconds with
// no mower.
pub fn Model.footsteps(self, place: Int) -> Set<Cell> {
  moments = @drive()
  var future = copy (moments.last() else self)
  var cells = Set.of(moments.filter_map(moment => moment.people[place].at))
  for _ in 0..120 {
    future.walk([])
    if future.people[place].at is some(cell) { _ = cells.add(cell) }
  }

  cells
}
