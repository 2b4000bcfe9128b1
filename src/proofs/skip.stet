// Why passing over a span gives the same trail as going back through each of its seconds.
part of trail

// Whether two trails differ only in their time, and in the undyed ore around the sample.
spec fn Trail.is_shift_of(self, later: Trail) -> Bool {
  identical(self, Trail { ..later, at: @at, dyes: @dyes })
    and @dyes.size == later.dyes.size
    and every unit, dye in @dyes { dye.is_shift_of(later.dyes[unit]) }
}

// The same, with some more ore ahead of the sample in each unit.
spec fn Trail.has_shifted_by(self, later: Trail, distance_in: fn(Int) -> Int) -> Bool {
  @is_shift_of(later) and every unit, dye in @dyes {
    dye.bands_lie_at(later.dyes[unit].depth() + distance_in(unit))
  }
}

// Whether the sample is just as far from each outlet as it was.
spec fn Trail.lies_as(self, later: Trail) -> Bool { @has_shifted_by(later, _ => 0) }

// Whether what was drawn has been put back ahead of the sample, and corrections are undone.
spec fn Trail.has_shifted(self, later: Trail, movement: Movement) -> Bool {
  @has_shifted_by(later, unit => movement.advance(unit))
}

// A unit's stock a second earlier.
spec fn stock_before(dye: Dye, plan: Layout, unit: Int, movement: Movement) -> Int {
  dye.mass - movement.arrivals(plan, unit) + movement.advance(unit)
}

// Whether none of the sample came into its unit in the last second, and none is faint.
spec fn Trail.is_still(self, plan: Layout, movement: Movement) -> Bool {
  @at > 0 and movement.drawn.size == @dyes.size and every unit, dye in @dyes {
    dye.depth() <= dye.mass - movement.arrivals(plan, unit)
      and 0 <= stock_before(dye, plan, unit, movement) <= Int.max_value()
      and not @is_faint(dye.parts)
      and (dye.parts == 0 or dye.lead() + movement.advance(unit) >= 0)
      and (dye.parts == 0 or not dye.is_mixed or correction_of(movement.corrections, unit) <= 0)
  }
}

// What `step_back` gives for such a second. A proof can't tell that code returns if it may grow a
// list, so this stands in for a step that's skipped, and so never seen to return.
spec fn Trail.shifted(self, plan: Layout, movement: Movement) -> Trail {
  opaque

  require @is_whole(plan) and @is_still(plan, movement)
  claim result.is_whole(plan) and result.at == @at - 1
  claim result.has_shifted(self, movement)
  claim result.undoes(self, plan, movement)

  dyes = range_list(0, @dyes.size).map(unit => {
    @dyes[unit].shifted(stock_before(@dyes[unit], plan, unit, movement), movement.advance(unit))
  })

  Trail { ..self, at: @at - 1, dyes }
}

// Whether the whole sample has lain still since an earlier time.
spec fn Trail.has_lain(self, past: Past, from: Int) -> Bool {
  every unit, dye in @dyes {
    dye.mass == past.level(unit, @at)
      and dye.is_mixed == mixes(past.plan, unit)
      and not @is_faint(dye.parts)
      and (dye.parts == 0
        or (depth_after(past, unit, 0, from, @at) <= dye.lead()
          and dye.depth() <= depth_after(past, unit, past.level(unit, from), from, @at)))
  }
}

// Whether the sample is where it lay at this trail's time.
spec fn Trail.lies_as_before(self, later: Trail, past: Past) -> Bool {
  @is_shift_of(later) and every unit, dye in @dyes {
    gone = dye.mass - depth_after(past, unit, dye.mass, @at, later.at)
    dye.mass == past.level(unit, @at) and dye.bands_lie_at(later.dyes[unit].depth() + gone)
  }
}

proof fn stays_are_within_levels(past: Past, unit: Int, from: Int, until: Int) {
  require past.is_true(), past.plan.start <= from <= until <= past.end()
  require 0 <= unit < past.plan.units.size
  claim depth_after(past, unit, past.level(unit, from), from, until) <= past.level(unit, until)
  claim if from < until {
    depth_after(past, unit, past.level(unit, from), from, until)
      <= past.level(unit, until) - movement_until(past, until).arrivals(past.plan, unit)
  }

  decreases until - from

  if from < until {
    stays_are_within_levels(past, unit, from, until - 1)
    a_unit_keeps_its_order(past, unit, until - 1)
  }
}

proof fn the_last_second_was_still(past: Past, later: Trail, from: Int) {
  spec movement = movement_until(past, later.at)

  require past.is_true(), past.plan.start <= from < later.at <= past.end()
  require later.is_whole(past.plan), later.has_lain(past, from)

  claim later.is_still(past.plan, movement)

  history.each_state_follows(past, later.at - 1)
  prove every unit, dye in later.dyes {
    dye.depth() <= dye.mass - movement.arrivals(past.plan, unit)
      and stock_before(dye, past.plan, unit, movement) == past.level(unit, later.at - 1)
  } by {
    stays_are_within_levels(past, unit, from, later.at)
  }
}

proof fn it_had_lain_until_then(past: Past, earlier: Trail, next: Trail, later: Trail) {
  require past.is_true(), past.plan.start <= earlier.at < later.at <= past.end()
  require later.dyes.size == past.plan.units.size
  require later.has_lain(past, earlier.at), earlier.lies_as_before(later, past)
  require next.is_second_before(later, past),
    next.has_shifted(later, movement_until(past, later.at))

  claim next.has_lain(past, earlier.at) and earlier.lies_as_before(next, past)

  prove every unit, dye in next.dyes { dye.mass == past.level(unit, next.at) } by {
    a_unit_keeps_its_order(past, unit, next.at)
  }
}

proof fn lying_still_changes_nothing(past: Past, earlier: Trail, later: Trail) {
  require past.is_true(), past.plan.start <= earlier.at <= later.at <= past.end()
  require earlier.is_whole(past.plan), later.is_whole(past.plan), not later.is_finished()
  require later.has_lain(past, earlier.at), earlier.lies_as_before(later, past)
  claim identical(end_of_search(past, earlier), end_of_search(past, later))
  decreases later.at

  if earlier.at == later.at {
    prove every unit, dye in earlier.dyes { identical(dye, later.dyes[unit]) }
  } else {
    the_last_second_was_still(past, later, earlier.at)
    if trail_before(past, later) is some(next) {
      it_had_lain_until_then(past, earlier, next, later)
      lying_still_changes_nothing(past, earlier, next)
    }
  }
}
