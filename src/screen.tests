// The player steers by what the screen says. These tests read all of it back through whole days,
// and compare it with the models. A single case goes with its subject, which AGENTS.md lists.
import random
import ./app { Seed }
import ./game { Game, random_legs }
import ./grid { Heading }
import ./model { Model, Person }
import ./week { Day }

// Whether someone's color has just changed, or is about to.
fn is_on_the_edge(plain: Model) -> Bool {
  plain.people.any(
    person => person.at is not none
      and Person { ..person, ticks: person.ticks - 1 }.verdict()
        != Person { ..person, ticks: person.ticks + 1 }.verdict()
  )
}

test "all day, the screen says what's true, whether or not the player uses Tab" {
  set_time_limit(120s)
  (day, uses_tab) = (each(Day.all), each(false, true))
  var game = Game.new(day, Seed(Int(day))), rng = random.new(Int(day))
  while game.player.app.phase is :mowing {
    if game.plain.now % 23 == 0 or is_on_the_edge(game.plain) { game.expect_true_screen() }
    if rng.chance(0.1) { game.steer(Heading.all[rng.below(4)]) }
    if uses_tab and rng.chance(0.01) { game.press_tab() }
    expect game.player.app.is_out_of_reach() == game.plain.is_lost(day.quota)
    game.tick()
  }
}

test "all day, paused or not, the screen previews each route truly" {
  set_time_limit(120s)
  day = each(Day.all)
  var game = Game.new(day, Seed(Int(day))), rng = random.new(Int(day))
  while not game.plain.is_over() {
    if game.player.app.phase is :paused or game.plain.now == 0 or rng.chance(0.01) {
      game.expect_true_screen()
      game.resume()
      game.draw(random_legs(game.plain, edit rng))
      if rng.chance(0.3) { game.press_tab() }
      game.expect_true_screen()
      game.resume()
    }

    game.tick()
    if game.plain.now % 37 == 0 and not game.plain.is_over() { game.expect_true_screen() }
  }
}

test "any day opens with a true screen" (day: Day, seed: Seed) {
  set_time_limit(120s)
  var game = Game.new(day, seed)
  game.expect_true_screen()
}
