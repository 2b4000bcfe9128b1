// Undoes one second's movement. The plant corrects its stocks, discharges and then lands ore, so
// this takes those in the opposite order.
part of trail

fn Trail.undo_second(edit self, plan: Layout, movement: Movement) {
  spec is_still = (old self).is_still(plan, movement)

  proved require @is_whole(plan)
  claim @is_whole(plan) and @at == old @at - 1
  claim @undoes(old self, plan, movement)

  // If none of the sample arrived in this second, the ore around it is all that changes.
  claim if is_still { @has_shifted(old self, movement) }

  for index, unit in plan.units {
    invariant if is_still { @lies_as(old self) }
    invariant every link, parts in @returned { plan.links[link].to < index or parts == 0 }
    invariant @only_retraces(old self, plan, movement)
    invariant every i, dye in @dyes {
      if i < index {
        lacks_arrivals(dye, (old @dyes)[i], movement.arrivals(plan, i))
      } else {
        identical(dye, (old @dyes)[i])
      }
    }

    @undo_arrival(plan, index, unit, movement)
  }

  for index, unit in plan.units {
    invariant if is_still {
      @has_shifted_by(old self, i => if i < index { movement.drawn_from(i) } else { 0 })
    }

    invariant every link, parts in @returned { plan.links[link].from >= index or parts == 0 }
    invariant @only_retraces(old self, plan, movement)
    invariant every i, dye in @dyes {
      if i < index {
        @has_undone(old self, plan, i, movement, 0)
      } else {
        lacks_arrivals(dye, (old @dyes)[i], movement.arrivals(plan, i))
      }
    }

    @undo_discharge(plan, index, unit, movement)
  }

  for index, correction in movement.corrections {
    invariant if is_still {
      @has_shifted_by(old self, i => if i < index {
        movement.advance(i)
      } else {
        movement.drawn_from(i)
      })
    }

    invariant @is_whole(plan) and @only_retraces(old self, plan, movement)
    invariant every i in 0..plan.units.size {
      undone = if i < index { correction_of(movement.corrections, i) } else { 0 }
      @has_undone(old self, plan, i, movement, undone)
    }

    @undo_correction(index, correction)
  }

  @at -= 1
}

// All that lands in a unit in one second is blended, so its parts are divided by weight, among the
// unit's inlets and its trucks.
fn Trail.undo_arrival(edit self, plan: Layout, index: Size, unit: Unit, movement: Movement) {
  proved require @adds_up(plan) and plan.units.get(index) == unit
  proved require every inlet in unit.inlets { @returned[inlet] == 0 }
  claim @adds_up(plan)
    and @at == old @at
    and @unlogged == old @unlogged
    and @surplus == old @surplus
  claim every link, parts in @returned { unit.inlets.has(link) or parts == (old @returned)[link] }
  claim every other, dye in @dyes { other == index or identical(dye, (old @dyes)[other]) }
  claim (old @credits).is_prefix_of(@credits)

  // The ore that landed is taken back, and only the sample's parts in that go anywhere.
  claim lacks_arrivals(@dyes[index], (old @dyes)[index], movement.arrivals(plan, index))
  claim (old self).is_in_arrivals(plan, index, movement)
    or (@credits == old @credits and @returned == old @returned)

  // If there are none, the sample stays where it is.
  claim if (old @dyes)[index].depth() <= @dyes[index].mass { @lies_as(old self) }

  // Each inlet and each truck gets its share of them by weight.
  claim {
    division = Division {
      parts: (old @dyes)[index].parts - @dyes[index].parts,
      mass: total_through(unit.inlets, movement.carried) + tipped_into(movement.tips, index),
      pieces: unit.inlets.size + movement.tips.size,
    }

    division.pays_inlets(unit.inlets, movement.carried, @returned)
      and division.pays_trucks(index, movement.tips, @credits[old @credits.size..])
  }

  var mass: Mass = unit.inlets.sum(inlet => movement.carried[inlet])
  for done, tip in movement.tips {
    invariant mass
      == total_through(unit.inlets, movement.carried) + tipped_into(movement.tips[..done], index)

    if tip.action is :tip(place, load) and place == index { mass += amounts.mass_of(load.tons) }
  }

  parts = @dyes[index].take_back(mass)
  if parts == 0 { return }

  var blend = Blend(parts, mass)
  blend.return_to_inlets(unit.inlets, movement.carried, edit @returned)
  @in_plant -= blend.parts
  blend.credit_trucks(index, movement.tips, edit @credits)
}

// Ore that the outlets carried beyond what was drawn from the unit is unlogged, and has its share.
fn Trail.undo_discharge(edit self, plan: Layout, index: Size, unit: Unit, movement: Movement) {
  spec came_back = total_through(unit.outlets, old @returned)
  spec outflow = total_through(unit.outlets, movement.carried)

  proved require @adds_up(plan) and plan.units.get(index) == unit
  claim @adds_up(plan) and @at == old @at and @credits == old @credits and @surplus == old @surplus
  claim every link, parts in @returned {
    parts == if unit.outlets.has(link) { 0 } else { (old @returned)[link] }
  }

  claim every other, dye in @dyes { other == index or identical(dye, (old @dyes)[other]) }
  claim index < movement.drawn.size

  // The ore that left is put back at the outlet, and only has parts if an outlet returned some.
  claim {
    (dye, was, drawn) = (@dyes[index], (old @dyes)[index], movement.drawn[index])
    dye.is_mixed == was.is_mixed
      and dye.mass == was.mass + drawn
      and (dye.is_mixed or dye.depth() <= was.depth() + drawn)
      and (dye.parts == was.parts
        or (drawn > 0 and any outlet in unit.outlets { (old @returned)[outlet] > 0 }))
  }

  // If no link returned any, the sample only gets further from the outlet.
  claim if every parts in old @returned { parts == 0 } {
    @is_shift_of(old self)
      and @dyes[index].bands_lie_at((old @dyes)[index].depth() + movement.drawn[index])
  }

  // Those are divided by weight between the logged ore and the unlogged.
  claim if outflow > 0 {
    is_portion(
      @dyes[index].parts - (old @dyes)[index].parts,
      came_back,
      movement.drawn[index],
      outflow,
    )
  }

  var parts: Parts = 0
  for done, outlet in unit.outlets {
    invariant parts == total_through(unit.outlets[..done], old @returned)
    invariant parts + @returned.sum() == (old @returned).sum()
    invariant every link, left in @returned {
      left == if unit.outlets[..done].has(link) { 0 } else { (old @returned)[link] }
    }

    parts += replace(edit @returned[outlet], 0)
  }

  drawn = movement.drawn[index]
  if parts == 0 { return @dyes[index].put_back(drawn, 0) }

  logged = portion(parts, drawn, unit.outlets.sum(outlet => movement.carried[outlet]))
  @dyes[index].put_back(drawn, logged)
  @mark_unlogged(parts - logged)
}

// A surplus is taken off the front of the unit's ore, and a shortfall is put back there.
fn Trail.undo_correction(edit self, index: Size, correction: Int) {
  spec was = (old @dyes)[index]

  // Whatever lay in a surplus is labeled as that, and can't be followed back to a truck.
  claim identical(self, Trail { ..old self, dyes: @dyes, surplus: @surplus, in_plant: @in_plant })
  claim @dyes.size == old @dyes.size and index < @dyes.size
  claim every other, dye in @dyes { other == index or identical(dye, (old @dyes)[other]) }
  claim @dyes[index].is_mixed == was.is_mixed and @dyes[index].mass == was.mass - correction
  claim @surplus - old @surplus == was.parts - @dyes[index].parts
  claim @surplus + @in_plant == old @surplus + old @in_plant and @surplus >= old @surplus

  // A shortfall has none of the sample in it. In a bin, it was ahead of all the sample.
  claim if correction <= 0 {
    @surplus == old @surplus and (was.is_mixed or @dyes[index].lead() == was.lead() - correction)
  }

  // In a bin, a surplus has all of a sample that's within it, and none of one that's behind it. In
  // a tank, it has its share by weight.
  claim if not was.is_mixed and was.parts > 0 {
    @dyes[index].depth() == max(was.depth() - correction, 0)
  }

  claim if was.lead() >= correction { @is_shift_of(old self) }
  claim if was.is_mixed and correction > 0 {
    is_portion(@surplus - old @surplus, was.parts, correction, was.mass)
  }

  if correction <= 0 { return @dyes[index].put_back(-correction, 0) }

  parts = @dyes[index].take_front(correction)
  @surplus += parts
  @in_plant -= parts
}
