// The state of the game. This module knows nothing about the screen.
import random
import ./field { Field }
import ./layout

pub type App { pub readonly corn: Field }

pub fn App.new(seed: Int) -> App {
  var rng = random.new(seed)
  App { corn: layout.cut_maze(edit rng) }
}

pub fn App.tick(edit self) { @corn.grow([]) }
