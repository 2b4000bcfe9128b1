// Where a sample's ore lies in one unit. Think of the sample as dyed, and of the plant as a film
// that's run backward: ore comes back in at the outlet, and leaves by the inlet.
import ./amounts { Mass }

// A sample is divided into this many parts. Dividing them rounds, but never loses one.
pub const whole = 1_000_000_000_000_000

pub type Parts = Int where it >= 0

// Ore through which some parts are evenly spread.
data Band { mass: Mass, parts: Parts } where mass > 0

// The bands cover all of the unit's ore, starting with the next to leave. A mixed unit has one.
pub type Dye { pub readonly is_mixed: Bool, bands: Deque<Band> = Deque() }
  claim if @is_mixed { @bands.size <= 1 }

pub fn Dye.new(is_mixed: Bool) -> Dye {
  claim result.is_mixed == is_mixed
    and result.mass() == 0
    and result.total() == 0
    and result.depth() == 0

  Dye { is_mixed }
}

spec fn parts_in(bands: [Band]) -> Int { bands.sum(band => band.parts) }

spec fn mass_in(bands: [Band]) -> Int { bands.sum(band => band.mass) }

// How much ore has to leave before the first of the sample does.
spec fn lead_of(bands: [Band]) -> Int {
  claim 0 <= result <= mass_in(bands)
  claim (result == mass_in(bands)) == (parts_in(bands) == 0)

  front = bands.first() else return 0
  if front.parts > 0 { 0 } else { front.mass + lead_of(bands[1..]) }
}

// How much ore has to leave before all of the sample has.
spec fn depth_of(bands: [Band]) -> Int {
  claim 0 <= result <= mass_in(bands)
  claim (result == 0) == (parts_in(bands) == 0)

  back = bands.last() else return 0
  if back.parts > 0 { mass_in(bands) } else { depth_of(bands[..bands.size - 1]) }
}

pub spec fn Dye.total(self) -> Int { parts_in(@bands.items()) }

pub spec fn Dye.mass(self) -> Int { mass_in(@bands.items()) }

pub spec fn Dye.lead(self) -> Int { lead_of(@bands.items()) }

pub spec fn Dye.depth(self) -> Int {
  claim 0 <= result <= @mass()
  claim (result == 0) == (@total() == 0)

  depth_of(@bands.items())
}

// Whether `share` is the parts that lie in `mass` of some evenly dyed ore, rounded down.
pub spec fn is_portion(share: Int, parts: Int, mass: Int, out_of: Int) -> Bool {
  share * out_of <= parts * mass < (share + 1) * out_of
}

pub fn Dye.parts(self) -> Parts {
  claim result == @total()

  @bands.map(band => band.parts).sum()
}

// Undoes a discharge, in which `mass` left the unit and took `parts` of the sample with it.
pub fn Dye.put_back(edit self, mass: Mass, parts: Parts) {
  require mass > 0 or parts == 0
  claim @total() == old @total() + parts and @mass() == old @mass() + mass
  claim @is_mixed == old @is_mixed

  // Unless it's mixed, the ore that left was ahead of all that stayed.
  claim if not @is_mixed {
    @lead() == if parts > 0 { 0 } else { mass + old @lead() }
  }

  claim if not @is_mixed {
    @depth() == if @total() == 0 { 0 } else { mass + old @depth() }
  }

  if mass == 0 { return }
  spec stayed = @bands.items()
  if @bands.first() is some(front) and (@is_mixed or (parts == 0 and front.parts == 0)) {
    @bands[0] = Band { mass: front.mass + mass, parts: front.parts + parts }
    proof { depth_behind(stayed) }

    prove @bands.items()[1..] == stayed[1..]
  } else {
    @bands.push_front(Band { mass, parts })
  }
}

proof fn depth_behind(bands: [Band]) {
  require bands.size > 0
  claim depth_of(bands)
    == if parts_in(bands) == 0 { 0 } else { bands[0].mass + depth_of(bands[1..]) }
}

// Undoes the latest arrival, of `mass`, and returns the parts of the sample that came in with it.
pub fn Dye.take_back(edit self, mass: Mass) -> Parts {
  spec bands = (old self).bands.items()

  claim @total() + result == old @total() and @mass() + mass == old @mass()
  claim @is_mixed == old @is_mixed

  // The latest arrival is the last in line. It brought none of the sample if all of that is ahead
  // of it, and the whole of it if none is.
  claim if old @depth() <= @mass() { result == 0 }
  claim if old @lead() >= @mass() { result == old @total() }
  claim @depth() <= old @depth()

  // The ore ahead of it stays as it was, and a band that it shares is divided by weight.
  claim @bands.size <= bands.size and every i, band in @bands {
    band == bands[i]
      or (i == @bands.size - 1
        and is_portion(
          bands[i].parts - band.parts,
          bands[i].parts,
          bands[i].mass - band.mass,
          bands[i].mass,
        ))
  }

  // In a tank, an arrival's share of the sample is its share of all the ore.
  claim if @is_mixed and mass > 0 { is_portion(result, old @total(), mass, old @mass()) }

  var wanted = mass, taken: Parts = 0
  while wanted > 0 {
    invariant @bands.size <= bands.size and @bands.items() == bands[..@bands.size]
    invariant parts_in(@bands.items()) + taken == parts_in(bands)
    invariant mass_in(@bands.items()) + mass - wanted == mass_in(bands)
    invariant if taken == 0 {
      depth_of(@bands.items()) == depth_of(bands)
    } else {
      depth_of(bands) > mass_in(@bands.items())
    }

    newest = @bands.pop_back() else panic("the bands cover all the ore that has arrived")
    proof lead_within(bands, @bands.size + 1)
    proof lead_within(bands, @bands.size)
    if newest.mass > wanted {
      parts = portion(newest.parts, wanted, newest.mass)
      @bands.push_back(Band { mass: newest.mass - wanted, parts: newest.parts - parts })
      return taken + parts
    }

    wanted -= newest.mass
    taken += newest.parts
  }

  proof lead_within(bands, @bands.size)
  taken
}

proof fn lead_within(bands: [Band], count: Int) {
  require 0 <= count <= bands.size
  claim if parts_in(bands[..count]) > 0 { lead_of(bands) <= mass_in(bands[..count - 1]) }
}

// Undoes a surplus of `mass`, and returns the parts of the sample that lay in it.
pub fn Dye.take_front(edit self, mass: Mass) -> Parts {
  spec bands = (old self).bands.items()

  claim @total() + result == old @total() and @mass() + mass == old @mass()
  claim @is_mixed == old @is_mixed

  // A surplus is the first in line. It has none of the sample if all of that is behind it, and the
  // whole of it if none is.
  claim if old @lead() >= mass { result == 0 }
  claim @depth() == max(old @depth() - mass, 0)

  // The ore behind it stays as it was, and a band that it shares is divided by weight.
  claim @bands.size <= bands.size and every i, band in @bands {
    was = bands[bands.size - @bands.size + i]
    band == was
      or (i == 0 and is_portion(was.parts - band.parts, was.parts, was.mass - band.mass, was.mass))
  }

  // In a tank, a surplus's share of the sample is its share of all the ore.
  claim if @is_mixed and mass > 0 { is_portion(result, old @total(), mass, old @mass()) }

  var wanted = mass, taken: Parts = 0
  while wanted > 0 {
    invariant @bands.size <= bands.size and @bands.items() == bands[bands.size - @bands.size..]
    invariant parts_in(@bands.items()) + taken == parts_in(bands)
    invariant mass_in(@bands.items()) + mass - wanted == mass_in(bands)
    invariant depth_of(@bands.items()) == max(depth_of(bands) - (mass - wanted), 0)
    invariant if lead_of(bands) >= mass { taken == 0 and lead_of(@bands.items()) >= wanted }

    proof if @bands.size > 0 { depth_behind(@bands.items()) }
    front = @bands.pop_front() else panic("the bands cover all the ore that was added")
    if front.mass > wanted {
      parts = portion(front.parts, wanted, front.mass)
      spec behind = @bands.items()
      @bands.push_front(Band { mass: front.mass - wanted, parts: front.parts - parts })
      prove @bands.items()[1..] == behind
      proof depth_behind(@bands.items())
      return taken + parts
    }

    wanted -= front.mass
    taken += front.parts
  }

  taken
}

// The parts that lie in `mass` of some evenly dyed ore.
pub fn portion(parts: Parts, mass: Mass, out_of: Mass) -> Parts {
  require mass <= out_of
  claim result <= parts
  claim if out_of > 0 { is_portion(result, parts, mass, out_of) }
  claim if mass == out_of { result == parts } else if mass == 0 { result == 0 } else { true }

  if parts == 0 or mass == out_of { return parts }
  parts.mul_div(mass, out_of, :floor) else never
}
