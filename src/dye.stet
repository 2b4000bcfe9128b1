// Where a sample's ore lies in one unit. Think of the sample as dyed, and of the plant as a film
// that's run backward: ore comes back in at the outlet, and leaves by the inlet.
import ./amounts { Mass }

// A sample is divided into this many parts. Dividing them rounds, but never loses one.
pub const whole = 1_000_000_000_000_000

pub type Parts = Int where it >= 0

// Ore through which some parts are evenly spread.
data Band { mass: Mass, parts: Parts } where mass > 0

// The bands cover all of the unit's ore, starting with the next to leave. A mixed unit has one.
pub type Dye { is_mixed: Bool, bands: Deque<Band> = Deque() }

pub fn Dye.new(is_mixed: Bool) -> Dye { Dye { is_mixed } }

spec fn parts_in(bands: [Band]) -> Int { bands.sum(band => band.parts) }

pub fn Dye.parts(self) -> Parts {
  claim result == parts_in(@bands.items())

  @bands.map(band => band.parts).sum()
}

// Undoes a discharge, in which `mass` left the unit and took `parts` of the sample with it.
pub fn Dye.put_back(edit self, mass: Mass, parts: Parts) {
  require mass > 0 or parts == 0
  claim parts_in(@bands.items()) == parts_in(old @bands.items()) + parts

  if mass == 0 { return }
  if @bands.first() is some(front) and (@is_mixed or (parts == 0 and front.parts == 0)) {
    @bands[0] = Band { mass: front.mass + mass, parts: front.parts + parts }
  } else {
    @bands.push_front(Band { mass, parts })
  }
}

// Undoes the latest arrival, of `mass`, and returns the parts of the sample that came in with it.
pub fn Dye.take_back(edit self, mass: Mass) -> Parts {
  claim parts_in(@bands.items()) + result == parts_in(old @bands.items())

  var wanted = mass, taken: Parts = 0
  while wanted > 0 {
    invariant parts_in(@bands.items()) + taken == parts_in(old @bands.items())

    newest = @bands.pop_back() else panic("the bands cover all the ore that has arrived")
    if newest.mass > wanted {
      parts = portion(newest.parts, wanted, newest.mass)
      @bands.push_back(Band { mass: newest.mass - wanted, parts: newest.parts - parts })
      return taken + parts
    }

    wanted -= newest.mass
    taken += newest.parts
  }

  taken
}

// The parts that lie in `mass` of some evenly dyed ore.
pub fn portion(parts: Parts, mass: Mass, out_of: Mass) -> Parts {
  require mass <= out_of
  claim result <= parts
  claim if mass == out_of { result == parts } else if mass == 0 { result == 0 } else { true }

  if parts == 0 or mass == out_of { return parts }
  parts.mul_div(mass, out_of, :floor) else never
}
