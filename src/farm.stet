// The corn and the mower together.
import ./field { Field, mown_ticks }
import ./grid { Heading }
import ./mower { Mower }

pub type Farm { pub readonly corn: Field, pub readonly mower: Mower }
  // Corn never closes on the mower.
  claim @corn.is_open(@mower.at)

pub fn Farm.new(take corn: Field) -> Farm {
  mower = Mower.new()
  corn.clear(mower.at, mown_ticks)
  Farm { corn, mower }
}

pub fn Farm.steer(edit self, heading: Heading) { @mower.steer(heading) }

pub fn Farm.tick(edit self) {
  @corn.grow([])
  @mower.drive(@corn, [])
  @corn.clear(@mower.at, mown_ticks)
}
