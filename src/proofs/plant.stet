// What holds after each stage of a second, on the way to proving `Plant.follows`.
part of plant

spec fn Plant.has_read(self, before: Plant, actions: [TimedAction]) -> Bool {
  identical(self, Plant { ..before, units: @units, rates: @rates })
    and @units.size == before.units.size
    and @rates.size == before.rates.size
    and (every link, rate in @rates { rate == rate_after(actions, link, before.rates[link]) })
    and every index, now in @units {
      was = before.units[index]
      identical(now, UnitState { ..was, speed: now.speed })
        and now.speed == speed_after(actions, index, was.speed)
    }
}

spec fn Plant.has_corrected(self, before: Plant, plan: Layout, actions: [TimedAction]) -> Bool {
  before.fits(plan)
    and @fits(plan)
    and identical(self, Plant { ..before, units: @units, corrections: @corrections })
    and @corrections.size == (if has_measurement(actions) { plan.units.size } else { 0 })
    and every index, unit in plan.units {
      (was, now) = (before.units[index], @units[index])
      identical(now, UnitState { ..was, level: now.level })
        and now.level == stock_after(actions, index, was.level)
        and correction_of(@corrections, index) == now.level - was.level
        and (unit.kind is :bin | :tank or now.level == was.level)
    }
}

spec fn has_measurement(actions: [TimedAction]) -> Bool {
  any timed in actions { timed.action is :stock(_, _) }
}

// Whether the first `count` units have given up their ore, and the rest are as they were.
spec fn Plant.has_discharged(self, before: Plant, plan: Layout, count: Int) -> Bool {
  before.fits(plan)
    and @fits(plan)
    and @at == before.at
    and @rates == before.rates
    and @corrections == before.corrections
    and every index, unit in plan.units {
      (was, now, drawn) = (before.units[index], @units[index], @drawn[index])
      if index < count {
        gives_up(was.level, unit, plan.links, @rates, @carried, drawn)
          and now.has_moved(was, drawn)
          and now.speed == was.speed
          and now.level == was.level - drawn
      } else {
        identical(now, was)
      }
    }
}

// Whether some truckloads have landed, and what the inlets of the first `count` units carried.
spec fn Plant.has_landed(
  self,
  before: Plant,
  plan: Layout,
  count: Int,
  actions: [TimedAction],
) -> Bool {
  before.fits(plan)
    and @fits(plan)
    and identical(self, Plant { ..before, units: @units })
    and every index, unit in plan.units {
      inflow = if index < count { total_through(unit.inlets, @carried) } else { 0 }
      @units[index].has_received(before.units[index], inflow + tipped_into(actions, index))
    }
}

spec fn UnitState.has_received(self, was: UnitState, mass: Int) -> Bool {
  @level == was.level + mass and @speed == was.speed and match (was.belt, @belt) {
    (some(before), some(after)) => after.lies_as(before) and after.load() == before.load() + mass
    (none, none) => true
    else => false
  }
}

// ## Why no origin or grade makes a difference to the plant

// A second's first three stages. They're optional so that a proof can tell whether they returned.
fn once_read(plant: Plant, actions: [TimedAction]) -> Plant? {
  claim if result is some(next) { next.has_read(plant, actions) }

  var next = copy plant
  next.take_readings(actions)
  next
}

fn once_corrected(plant: Plant, plan: Layout, actions: [TimedAction]) -> Plant? {
  proved require plant.fits(plan)
  claim if result is some(next) { next.has_corrected(plant, plan, actions) }

  var next = copy plant
  next.correct_stocks(plan, actions)
  next
}

fn once_discharged(plant: Plant, plan: Layout) -> Plant? {
  proved require plant.fits(plan)

  var next = copy plant
  next.discharge(plan)
  next
}

spec fn Plant.has_stages(self, before: Plant, plan: Layout, actions: [TimedAction]) -> Bool {
  opaque
  once_read(before, actions) is some(informed)
    and informed.fits(plan)
    and once_corrected(informed, plan, actions) is some(ready)
    and ready.fits(plan)
    and once_discharged(ready, plan) is some(emptied)
    and @at == emptied.at + 1
    and Plant { ..self, at: emptied.at }.has_landed(emptied, plan, plan.units.size, actions)
}

pub proof fn same_ore_gives_same_second(
  plant: Plant,
  plan: Layout,
  ours: [TimedAction],
  theirs: [TimedAction],
) {
  require plant.fits(plan), entries.actions_move_same_ore(ours, theirs)
  claim if next_state(plant, plan, ours) returns some(one)
      and next_state(plant, plan, theirs) returns some(other) {
    identical(one, other)
  }

  same_ore_adds_up_the_same(ours, theirs)
  if next_state(plant, plan, ours) is some(one) and next_state(plant, plan, theirs) is some(other) {
    prove one.has_stages(plant, plan, ours) and other.has_stages(plant, plan, theirs)
    prove identical(once_read(plant, ours), once_read(plant, theirs))
    if once_read(plant, ours) is some(informed) {
      prove identical(once_corrected(informed, plan, ours), once_corrected(informed, plan, theirs))
    }
  }
}

proof fn same_ore_adds_up_the_same(ours: [TimedAction], theirs: [TimedAction]) {
  require entries.actions_move_same_ore(ours, theirs)
  claim every index: Int {
    every earlier: Int {
      speed_after(ours, index, earlier) == speed_after(theirs, index, earlier)
        and rate_after(ours, index, earlier) == rate_after(theirs, index, earlier)
        and stock_after(ours, index, earlier) == stock_after(theirs, index, earlier)
    }
  }

  claim every index: Int { tipped_into(ours, index) == tipped_into(theirs, index) }
  claim has_measurement(ours) == has_measurement(theirs)

  if ours.size > 0 {
    same_ore_adds_up_the_same(ours[..ours.size - 1], theirs[..ours.size - 1])
  }
}
