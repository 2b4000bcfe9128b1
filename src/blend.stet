// Divides the parts of a sample that landed in a unit in one second among the inlets and the trucks
// that brought them, by weight.
import ./amounts { Mass }
import ./dye { Parts, is_portion, portion }
import ./entries { Load, TimedAction }
import ./layout
import ./plant { tipped_into, total_through }

pub data Credit { load: Load, parts: Parts }

// Evenly dyed ore, from which pieces are being removed.
pub type Blend {
  pub readonly parts: Parts,
  pub readonly mass: Mass,
  pub readonly at_first: ProofOnly<Division>,
}
  // Each piece is rounded down, which leaves under one part more in the rest.
  claim 0 <= @parts * @at_first.mass - @at_first.parts * @mass <= @at_first.pieces * @at_first.mass
  claim @mass <= @at_first.mass and 0 <= @at_first.pieces and (@mass > 0 or @parts == 0)

pub spec data Division { parts: Int, mass: Int, pieces: Int }

// Whether `share` is the parts that go with `piece` by weight, give or take one for each piece.
pub spec fn Division.is_fair(self, share: Int, piece: Int) -> Bool {
  (share * @mass - @parts * piece).abs() <= @pieces * @mass and (piece > 0 or share == 0)
}

pub fn Blend.new(parts: Parts, mass: Mass) -> Blend {
  proved require mass > 0 or parts == 0
  claim result.parts == parts and result.mass == mass
  claim result.at_first == Division { parts, mass, pieces: 0 }

  Blend { parts, mass, at_first: proof_only(Division { parts, mass, pieces: 0 }) }
}

// Removes a piece, and returns the parts that go with it.
fn Blend.divide_off(edit self, piece: Mass) -> Parts {
  claim @parts + result == old @parts and @mass + piece == old @mass
  claim @at_first == Division { ..old @at_first, pieces: old @at_first.pieces + 1 }
  claim @at_first.is_fair(result, piece)

  taken = portion(@parts, piece, @mass)
  proof if piece > 0 { rounding_adds_up(@at_first, @parts, @mass, piece, taken) }
  @parts -= taken
  @mass -= piece
  @at_first = proof_only(Division { ..@at_first, pieces: @at_first.pieces + 1 })
  taken
}

proof fn rounding_adds_up(first: Division, parts: Int, mass: Int, piece: Int, taken: Int) {
  spec excess = parts * first.mass - first.parts * mass
  spec error = taken * first.mass - first.parts * piece

  require 0 < piece <= mass <= first.mass, excess >= 0, is_portion(taken, parts, piece, mass)

  claim -first.mass <= error <= excess

  prove first.mass * (taken * mass - parts * piece) >= -first.mass * mass
}

// Whether each inlet got its share.
pub spec fn Division.pays_inlets(self, inlets: [Size], carried: [Mass], returned: [Parts]) -> Bool {
  every inlet in inlets {
    @is_fair(returned.get(inlet) else 0, carried.get(inlet) else 0)
  }
}

// Whether each truck that tipped into a unit got its share, and no other got any.
pub spec fn Division.pays_trucks(self, unit: Int, tips: [TimedAction], credits: [Credit]) -> Bool {
  (every credit in credits {
    credit.parts > 0 and @is_fair(credit.parts, weight_of(credit.load)) and any tip in tips {
      tip.action is :tip(place, load) and place == unit and load == credit.load
    }
  })
    and every tip in tips {
      if tip.action is :tip(place, load) and place == unit {
        @is_fair(0, weight_of(load)) or any credit in credits { credit.load == load }
      }
    }
}

spec fn weight_of(load: Load) -> Int { load.tons.units * 360 }

pub inline fn Blend.return_to_inlets(
  edit self,
  inlets: [Size],
  carried: [Mass],
  edit returned: [Parts],
) {
  spec first = old @at_first
  spec division = Division { ..first, pieces: first.pieces + inlets.size }

  proved require layout.is_rising(inlets) and every inlet in inlets { returned.get(inlet) == 0 }
  claim @at_first == division and division.pays_inlets(inlets, carried, returned)
  claim @mass == old @mass - total_through(inlets, carried)
  claim @parts + returned.sum() == old @parts + (old returned).sum()
  claim every link, parts in returned { inlets.has(link) or parts == (old returned)[link] }

  for done, inlet in inlets {
    invariant every link, parts in returned {
      inlets[..done].has(link) or parts == (old returned)[link]
    }

    returned[inlet] = @divide_off(carried[inlet])
    prove division.is_fair(returned[inlet], carried[inlet])
  }
}

pub fn Blend.credit_trucks(edit self, unit: Size, tips: [TimedAction], edit credits: List<Credit>) {
  spec first = old @at_first
  spec division = Division { ..first, pieces: first.pieces + tips.size }
  spec earlier = old credits

  claim earlier.is_prefix_of(credits) and division.pays_trucks(unit, tips, credits[earlier.size..])
  claim @mass == old @mass - tipped_into(tips, unit)
  claim @parts + credits.sum(credit => credit.parts)
    == old @parts + earlier.sum(credit => credit.parts)

  for done, tip in tips {
    invariant @at_first.parts == first.parts
      and @at_first.mass == first.mass
      and @at_first.pieces <= first.pieces + done

    :tip(place, load) = tip.action else continue
    if place != unit { continue }
    parts = @divide_off(amounts.mass_of(load.tons))
    prove division.is_fair(parts, weight_of(load))
    if parts > 0 { credits.push(Credit { load, parts }) }
  }
}
