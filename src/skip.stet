// Takes a search back over a span of time in which the whole sample lay still, without a film.
part of trail

// Whether each part of the sample lies in ore that stayed in its unit. A part that's faint doesn't
// count, since a sweep may be due.
pub fn Trail.lies_still(self, stays: [Stay]) -> Bool {
  claim result == every unit, dye in @dyes {
    dye.parts == 0
      or (not @is_faint(dye.parts)
        and stays.get(unit) is some(stay)
        and stay.front <= dye.lead()
        and dye.depth() <= stay.back)
  }

  for unit, dye in @dyes {
    if @is_faint(dye.parts) or not dye.lies_in(stays[unit]) { return false }
  }

  true
}

// `stays` are those of the span from one state of the plant to another.
pub fn Trail.skip(edit self, plan: Layout, earlier: Plant, later: Plant, stays: [Stay]) {
  require earlier.at <= later.at == @at and @lies_still(stays) and not @is_finished()
  proved require @is_whole(plan)
  claim @is_whole(plan) and @at == earlier.at

  // It's left just as it would be by going back a second at a time.
  claim every past: Past {
    if past.is_true()
        and identical(past.plan, plan)
        and past.has(earlier)
        and past.has(later)
        and stay.are_true(stays, past, earlier.at, later.at) {
      identical(end_of_search(past, self), end_of_search(past, old self))
    }
  } by {
    lying_still_changes_nothing(past, self, old self)
  }

  for unit in 0..@dyes.size {
    invariant every i, dye in @dyes {
      was = (old @dyes)[i]
      if i < unit {
        later.units.get(i)?.level == was.mass
          and was.is_mixed == mixes(plan, i)
          and earlier.units.get(i)?.level == dye.mass
          and dye.bands_lie_at(was.depth() + dye.mass - stays[i].back)
      } else {
        identical(dye, was)
      }
    }

    is_mixed = plan.units[unit].kind.is_mixed()
    if @dyes[unit].mass != later.level(unit) or @dyes[unit].is_mixed != is_mixed {
      panic("a dye covers all of its unit's ore, and is mixed if that is")
    }

    @dyes[unit].go_back(stays[unit], earlier.level(unit))
  }

  @at = earlier.at
}
