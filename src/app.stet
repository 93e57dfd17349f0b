// The state of the game. This module knows nothing about the screen.
import ./farm { Farm }
import ./grid { Heading }

pub type App { pub readonly farm: Farm }

pub fn App.new(seed: Int) -> App { App { farm: Farm.new(seed, :monday) } }

pub fn App.steer(edit self, heading: Heading) { @farm.steer(heading) }

pub fn App.tick(edit self) { @farm.tick() }
