// The state of the game. This module knows nothing about the screen.
import random
import ./farm { Farm }
import ./grid { Heading }
import ./layout

pub type App { pub readonly farm: Farm }

pub fn App.new(seed: Int) -> App {
  var rng = random.new(seed)
  App { farm: Farm.new(layout.cut_maze(edit rng)) }
}

pub fn App.steer(edit self, heading: Heading) { @farm.steer(heading) }

pub fn App.tick(edit self) { @farm.tick() }
