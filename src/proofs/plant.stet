// What holds after each stage of a second, on the way to proving `Plant.follows`.
part of plant

spec fn Plant.has_read(self, before: Plant, actions: [TimedAction]) -> Bool {
  identical(self, Plant { ..before, units: @units, rates: @rates })
    and @units.size == before.units.size
    and @rates.size == before.rates.size
    and (every link, rate in @rates { rate == rate_after(actions, link, before.rates[link]) })
    and every index, now in @units {
      was = before.units[index]
      identical(now, UnitState { ..was, speed: now.speed })
        and now.speed == speed_after(actions, index, was.speed)
    }
}

spec fn Plant.has_corrected(self, before: Plant, plan: Layout, actions: [TimedAction]) -> Bool {
  before.fits(plan)
    and @fits(plan)
    and identical(self, Plant { ..before, units: @units, corrections: @corrections })
    and every index, unit in plan.units {
      (was, now) = (before.units[index], @units[index])
      identical(now, UnitState { ..was, level: now.level })
        and now.level == stock_after(actions, index, was.level)
        and correction_of(@corrections, index) == now.level - was.level
        and (unit.kind is :bin | :tank or now.level == was.level)
    }
}

// Whether the first `count` units have given up their ore, and the rest are as they were.
spec fn Plant.has_discharged(self, before: Plant, plan: Layout, count: Int) -> Bool {
  before.fits(plan)
    and @fits(plan)
    and @at == before.at
    and @rates == before.rates
    and @corrections == before.corrections
    and every index, unit in plan.units {
      (was, now, drawn) = (before.units[index], @units[index], @drawn[index])
      if index < count {
        gives_up(was.level, unit, plan.links, @rates, @carried, drawn)
          and now.has_moved(was, drawn)
          and now.speed == was.speed
          and now.level == was.level - drawn
      } else {
        identical(now, was)
      }
    }
}

// Whether some truckloads have landed, and what the inlets of the first `count` units carried.
spec fn Plant.has_landed(
  self,
  before: Plant,
  plan: Layout,
  count: Int,
  actions: [TimedAction],
) -> Bool {
  before.fits(plan)
    and @fits(plan)
    and identical(self, Plant { ..before, units: @units })
    and every index, unit in plan.units {
      inflow = if index < count { total_through(unit.inlets, @carried) } else { 0 }
      @units[index].has_received(before.units[index], inflow + tipped_into(actions, index))
    }
}

spec fn UnitState.has_received(self, was: UnitState, mass: Int) -> Bool {
  @level == was.level + mass and @speed == was.speed and match (was.belt, @belt) {
    (some(before), some(after)) => after.lies_as(before) and after.load() == before.load() + mass
    (none, none) => true
    else => false
  }
}
