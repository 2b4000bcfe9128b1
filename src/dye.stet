// Where a sample's ore lies in one unit. Think of the sample as dyed, and of the plant as a film
// that's run backward: ore comes back in at the outlet, and leaves by the inlet.
import ./amounts { Mass }
import ./stay { Stay }

// A sample is divided into this many parts. Dividing them rounds, but never loses one.
pub const whole = 1_000_000_000_000_000

pub type Parts = Int where it >= 0

// Ore through which some parts are evenly spread. `gap` is the undyed ore between it and the band
// in front.
data Band { mass: Mass, parts: Parts, gap: Mass = 0 } where mass > 0 and parts > 0

// The bands start with the next to leave, and have undyed ore `ahead` of them and `behind` them. So
// ore can come and go around a sample without touching them. A mixed unit needs no bands.
pub type Dye {
  pub readonly is_mixed: Bool,
  pub readonly mass: Mass = 0,
  pub readonly parts: Parts = 0,
  ahead: Mass = 0,
  behind: Mass = 0,
  bands: Deque<Band> = Deque(),
}
  claim @mass > 0 or @parts == 0
  claim if @is_mixed or @parts == 0 {
    @bands.size == 0 and @ahead == 0 and @behind == 0
  } else {
    @parts == parts_in(@bands.items())
      and @mass == @ahead + mass_in(@bands.items()) + @behind
      and @bands.first()?.gap == 0
  }

pub fn Dye.new(is_mixed: Bool) -> Dye {
  claim result.is_mixed == is_mixed and result.mass == 0 and result.parts == 0

  Dye { is_mixed }
}

spec fn parts_in(bands: [Band]) -> Int {
  claim result >= bands.size and (bands.size > 0 or result == 0)

  bands.sum(band => band.parts)
}

spec fn mass_in(bands: [Band]) -> Int {
  claim result >= bands.size and (bands.size > 0 or result == 0)

  bands.sum(band => band.gap + band.mass)
}

// How much ore has to leave before the first of the sample does.
pub spec fn Dye.lead(self) -> Int {
  if @parts == 0 { @mass } else { @ahead }
}

// How much ore has to leave before all of the sample has.
pub spec fn Dye.depth(self) -> Int {
  claim 0 <= result <= @mass
  claim (result == 0) == (@parts == 0)

  if @parts == 0 { 0 } else { @mass - @behind }
}

// Whether two dyes differ only in the undyed ore around the sample.
pub spec fn Dye.is_shift_of(self, other: Dye) -> Bool {
  @is_mixed == other.is_mixed and @parts == other.parts and identical(@bands, other.bands)
}

// Whether any bands end this far from the outlet.
pub spec fn Dye.bands_lie_at(self, depth: Int) -> Bool { @bands.size == 0 or @depth() == depth }

// The same sample in a unit that holds `mass`, with `distance` more ore ahead of it.
pub spec fn Dye.shifted(self, mass: Int, distance: Int) -> Dye {
  require 0 <= mass <= Int.max_value()
  require @parts == 0
    or (mass > 0 and (@is_mixed or (@lead() + distance >= 0 and @depth() + distance <= mass)))
  claim result.is_shift_of(self)
    and result.mass == mass
    and result.bands_lie_at(@depth() + distance)

  if @bands.size == 0 { return Dye { ..self, mass } }
  Dye { ..self, mass, ahead: @ahead + distance, behind: mass - @depth() - distance }
}

// Whether `share` is the parts that lie in `mass` of some evenly dyed ore, rounded down.
pub spec fn is_portion(share: Int, parts: Int, mass: Int, out_of: Int) -> Bool {
  share * out_of <= parts * mass < (share + 1) * out_of
}

// Undoes a discharge, in which `mass` left the unit and took `parts` of the sample with it.
pub fn Dye.put_back(edit self, mass: Mass, parts: Parts) {
  require mass > 0 or parts == 0
  claim @parts == old @parts + parts and @mass == old @mass + mass
  claim @is_mixed == old @is_mixed

  // Unless it's mixed, the ore that left was ahead of all that stayed.
  claim if not @is_mixed {
    @lead() == if parts > 0 { 0 } else { mass + old @lead() }
  }

  claim if not @is_mixed {
    @depth() == if @parts == 0 { 0 } else { mass + old @depth() }
  }

  claim if parts == 0 { @is_shift_of(old self) }

  if parts > 0 and not @is_mixed {
    if edit @bands.first() is some(front) { front.gap = @ahead } else { @behind = @mass }
    @bands.push_front(Band { mass, parts })
    @ahead = 0
  } else if not @bands.is_empty() {
    @ahead += mass
  }

  @mass += mass
  @parts += parts
}

// Undoes the latest arrival, of `mass`, and returns the parts of the sample that came in with it.
pub fn Dye.take_back(edit self, mass: Mass) -> Parts {
  spec bands = (old self).bands.items()

  require mass <= @mass
  claim @parts + result == old @parts and @mass + mass == old @mass
  claim @is_mixed == old @is_mixed

  // The latest arrival is the last in line. It brought none of the sample if all of that is ahead
  // of it, and the whole of it if none is.
  claim if old @depth() <= @mass { result == 0 and @is_shift_of(old self) }
  claim if old @lead() >= @mass { result == old @parts }
  claim @depth() <= old @depth()

  // The ore ahead of it stays as it was, and a band that it shares is divided by weight.
  claim @lead() == min(old @lead(), @mass)
  claim @bands.size <= bands.size and every i, band in @bands {
    band == bands[i]
      or (i == @bands.size - 1
        and band.gap == bands[i].gap
        and is_portion(
          bands[i].parts - band.parts,
          bands[i].parts,
          bands[i].mass - band.mass,
          bands[i].mass,
        ))
  }

  // In a tank, an arrival's share of the sample is its share of all the ore.
  claim if @is_mixed and mass > 0 { is_portion(result, old @parts, mass, old @mass) }

  if @bands.is_empty() { return @take_evenly(mass) }

  var wanted = mass, taken: Parts = 0
  while wanted > @behind and @bands.pop_back() is some(newest) {
    invariant @bands.size <= bands.size and @bands.items() == bands[..@bands.size]
    invariant parts_in(@bands.items()) + taken == @parts
    invariant @ahead + mass_in(@bands.items()) + @behind + mass - wanted == @mass
    invariant @bands.size > 0 or @behind == 0
    invariant if @bands.size == bands.size { @behind == old @behind } else { old @behind < mass }
    invariant mass - wanted + @behind >= old @behind
    invariant if old @behind >= mass { identical(self, old self) and wanted == mass }

    wanted -= @behind
    if newest.mass > wanted {
      parts = portion(newest.parts, wanted, newest.mass)
      @bands.push_back(Band { ..newest, mass: newest.mass - wanted, parts: newest.parts - parts })
      (wanted, taken, @behind) = (0, taken + parts, 0)
      break
    }

    (wanted, taken, @behind) = (wanted - newest.mass, taken + newest.parts, newest.gap)
  }

  if @bands.is_empty() { (@ahead, @behind) = (0, 0) } else { @behind -= wanted }
  @mass -= mass
  @parts -= taken
  taken
}

// Undoes a surplus of `mass`, and returns the parts of the sample that lay in it.
pub fn Dye.take_front(edit self, mass: Mass) -> Parts {
  spec bands = (old self).bands.items()

  require mass <= @mass
  claim @parts + result == old @parts and @mass + mass == old @mass
  claim @is_mixed == old @is_mixed

  // A surplus is the first in line. It has none of the sample if all of that is behind it, and the
  // whole of it if none is.
  claim if old @lead() >= mass { result == 0 and @is_shift_of(old self) }
  claim @depth() == max(old @depth() - mass, 0)

  // The ore behind it stays as it was, and a band that it shares is divided by weight.
  claim @bands.size <= bands.size and every i, band in @bands {
    was = bands[bands.size - @bands.size + i]
    band == was
      or (i == 0 and is_portion(was.parts - band.parts, was.parts, was.mass - band.mass, was.mass))
  }

  // In a tank, a surplus's share of the sample is its share of all the ore.
  claim if @is_mixed and mass > 0 { is_portion(result, old @parts, mass, old @mass) }

  if @bands.is_empty() { return @take_evenly(mass) }

  var wanted = mass, taken: Parts = 0
  while wanted > @ahead and @bands.pop_front() is some(front) {
    invariant @bands.size <= bands.size and every i, band in @bands {
      was = bands[bands.size - @bands.size + i]
      band == if i == 0 { Band { ..was, gap: 0 } } else { was }
    }

    invariant parts_in(@bands.items()) + taken == @parts
    invariant @ahead + mass_in(@bands.items()) + @behind + mass - wanted == @mass
    invariant @bands.size > 0 or @ahead == 0
    invariant if old @ahead >= mass { identical(self, old self) and wanted == mass }

    wanted -= @ahead
    if front.mass > wanted {
      parts = portion(front.parts, wanted, front.mass)
      @bands.push_front(Band { mass: front.mass - wanted, parts: front.parts - parts })
      (wanted, taken, @ahead) = (0, taken + parts, 0)
      break
    }

    (wanted, taken) = (wanted - front.mass, taken + front.parts)
    @ahead = if edit @bands.first() is some(next) { replace(edit next.gap, 0) } else { 0 }
  }

  if @bands.is_empty() { (@ahead, @behind) = (0, 0) } else { @ahead -= wanted }
  @mass -= mass
  @parts -= taken
  taken
}

// Whether all the parts that are here lie in ore that stayed.
pub fn Dye.lies_in(self, stay: Stay) -> Bool {
  @parts == 0 or (stay.front <= @ahead and @mass - @behind <= stay.back)
}

// Undoes a span in which the sample stayed, and at whose start the unit held `mass`. The ore that
// stayed was the last in line then.
pub fn Dye.go_back(edit self, stay: Stay, mass: Mass) {
  require @lies_in(stay) and (mass > 0 or @parts == 0)
  claim @is_shift_of(old self) and @mass == mass and @bands_lie_at(old @depth() + mass - stay.back)

  if not @bands.is_empty() {
    (@ahead, @behind) = (@ahead + (mass - stay.back), @behind - (@mass - stay.back))
  }

  @mass = mass
}

// Removes the sample and leaves the ore. Returns the parts that were there.
pub fn Dye.wash_out(edit self) -> Parts {
  claim result == old @parts and @parts == 0 and @mass == old @mass and @is_mixed == old @is_mixed

  parts = @parts
  self = Dye { is_mixed: @is_mixed, mass: @mass }
  parts
}

// Takes ore from a unit that's mixed, or has none of the sample.
inline fn Dye.take_evenly(edit self, mass: Mass) -> Parts {
  proved require @bands.size == 0

  taken = portion(@parts, mass, @mass)
  @mass -= mass
  @parts -= taken
  taken
}

// The parts that lie in `mass` of some evenly dyed ore.
pub fn portion(parts: Parts, mass: Mass, out_of: Mass) -> Parts {
  require mass <= out_of
  claim result <= parts
  claim if out_of > 0 { is_portion(result, parts, mass, out_of) }
  claim if mass == out_of { result == parts } else if mass == 0 { result == 0 } else { true }

  if parts == 0 or mass == out_of { return parts }
  parts.mul_div(mass, out_of, :floor) else never
}
