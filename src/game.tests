// Plays the real game and the plain model side by side, for the tests.
import random
import ./app { Seed }
import ./grid { Heading }
import ./model { Model }
import ./player { Player }
import ./screen_checks
import ./week { Day }

// Both are given the same keys and ticks. `chosen` is the visitor whom Tab last picked.
pub type Game { pub player: Player, pub plain: Model, chosen: Int? = none }

pub fn Game.new(day: Day, seed: Seed) -> Game {
  player = Player.mowing(day, seed)
  Game { plain: Model.new(player.app.farm), player }
}

// It only draws when a test looks, since drawing every tick would be slow.
pub fn Game.tick(edit self) {
  @player.app.tick()
  @plain.tick()
}

pub fn Game.steer(edit self, heading: Heading) {
  @player.app.steer(heading)
  @plain.steer(heading)
}

// Pauses, draws these legs, and stays in the pause.
pub fn Game.draw(edit self, headings: [Heading]) {
  @player.app.pause()
  for heading in headings {
    @player.app.add_leg(heading)
    _ = @plain.draw(heading)
  }
}

pub fn Game.resume(edit self) {
  @player.app.resume()
  @plain.resume()
}

fn Game.watched(self) -> Int? {
  if @chosen is some(place) and @plain.inside().has(place) { place } else { @plain.most_urgent() }
}

pub fn Game.press_tab(edit self) {
  @player.press("\t")
  current = @watched() else return
  inside = @plain.inside()
  @chosen = inside[((inside.find(current) else panic("they're inside")) + 1) % inside.size]
}

pub fn Game.expect_true_screen(edit self) {
  screen = @player.as_drawn()
  screen_checks.expect_true_heading(screen, @plain, @player.app.day, @player.app.seed)
  screen_checks.expect_true_map(screen, @plain, @watched())
  screen_checks.expect_true_list(screen, @plain, @watched())
  screen_checks.expect_true_rows_under_map(screen, @plain, @player.app.day)
}

// Returns legs that would fit on the route. Many head for someone, where the marks are crowded.
pub fn random_legs(plain: Model, edit rng: random.Rng) -> List<Heading> {
  var sketch = copy plain, legs = List<Heading>()
  target = rng.choice(plain.people.filter_map(person => person.at)) else plain.entrance
  for _ in 0..=rng.below(if rng.chance(0.2) { 60 } else { 12 }) {
    tip = sketch.route_cells().last() else sketch.mower.at
    across: Heading = if target.x < tip.x { :west } else { :east }
    along: Heading = if target.y < tip.y { :north } else { :south }
    heading = [across, along, Heading.all[rng.below(4)]][rng.below(3)]
    if sketch.draw(heading) { legs.push(heading) }
  }

  legs
}
