// What holds after each stage of a second, on the way to proving `Plant.follows`.
part of plant

spec fn Plant.has_read(self, before: Plant, actions: [TimedAction]) -> Bool {
  identical(self, Plant { ..before, units: @units, rates: @rates })
    and @units.size == before.units.size
    and @rates.size == before.rates.size
    and (every link, rate in @rates { rate == rate_after(actions, link, before.rates[link]) })
    and every index, now in @units {
      was = before.units[index]
      identical(now, UnitState { ..was, speed: now.speed })
        and now.speed == speed_after(actions, index, was.speed)
    }
}

// Whether the first `count` units have given up their ore, and the rest are as they were.
spec fn Plant.has_discharged(self, before: Plant, plan: Layout, count: Int) -> Bool {
  before.fits(plan)
    and @fits(plan)
    and @at == before.at
    and @rates == before.rates
    and every index, unit in plan.units {
      (was, now, drawn) = (before.units[index], @units[index], @drawn[index])
      if index < count {
        was.gives_up(unit, plan.links, @rates, @carried, drawn)
          and now.has_moved(was, drawn)
          and now.speed == was.speed
          and now.level == was.level - drawn
      } else {
        identical(now, was)
      }
    }
}

// Whether some truckloads have landed, and what the inlets of the first `count` units carried.
spec fn Plant.has_landed(
  self,
  before: Plant,
  plan: Layout,
  count: Int,
  actions: [TimedAction],
) -> Bool {
  before.fits(plan)
    and @fits(plan)
    and identical(self, Plant { ..before, units: @units })
    and every index, unit in plan.units {
      inflow = if index < count { total_through(unit.inlets, @carried) } else { 0 }
      @units[index].has_received(before.units[index], inflow + tipped_into(actions, index))
    }
}

spec fn UnitState.has_received(self, was: UnitState, mass: Int) -> Bool {
  @level == was.level + mass and @speed == was.speed and match (was.belt, @belt) {
    (some(before), some(after)) => after.lies_as(before) and after.load() == before.load() + mass
    (none, none) => true
    else => false
  }
}
