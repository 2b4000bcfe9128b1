// Runs the plant forward through its log, a second at a time. This works out how much ore is where,
// and not whose it is.
//
// In each second, every unit first gives up ore that it held as the second began. That ore, and any
// truckloads, then land at the second's end. So the order of the units doesn't matter, even in a
// loop, and no ore passes through a unit in no time.
import ./amounts { Mass, Second }
import ./belt { Belt }
import ./entries { Action, TimedAction }
import ./layout { Layout, Unit }

data UnitState { level: Mass, belt: Belt?, speed: Size = 0 }

// The plant at one instant. It depends only on entries from before that instant.
pub type Plant {
  pub readonly at: Second,
  units: List<UnitState>,
  rates: List<Mass>,  // What each link's meter shows for one second.
}

// What moved in one second. `carried` has an item for each link, and `drawn` for each unit. If a
// unit's outlets carried more than was drawn from it, the rest is ore that was never logged.
pub data Movement { carried: [Mass], drawn: [Mass] }

pub fn Plant.new(plan: Layout) -> Plant {
  units = plan.units.map(unit => UnitState {
    level: unit.opening,
    belt: if unit.kind is :belt(length) { Belt(length) } else { none },
  })

  Plant { at: plan.start, units, rates: List.filled(plan.links.size, Mass(0)) }
}

pub fn Plant.level(self, unit: Size) -> Mass { @units[unit].level }

pub fn Plant.belt(self, unit: Size) -> read Belt {
  @units[unit].belt else panic("that unit is a belt")
}

// Runs up to `until`, and shows `observe` what moved in each second. `actions` are those from now
// until then, in order of time.
pub fn Plant.run(
  edit self,
  plan: Layout,
  actions: [TimedAction],
  until: Second,
  observe: fn(Movement),
) {
  require actions.all(timed => @at <= timed.at < until)

  var carried = List.filled(plan.links.size, Mass(0)), drawn = List.filled(plan.units.size, Mass(0))
  var next = 0
  while @at < until {
    first = next
    while next < actions.size and actions[next].at == @at { next += 1 }

    for timed in actions[first..next] { @take_reading(timed.action) }
    for index, unit in plan.units { drawn[index] = @discharge(plan, index, unit, edit carried) }
    for index, link in plan.links { @receive(link.to, carried[index]) }
    for timed in actions[first..next] {
      if timed.action is :tip(unit, load) { @receive(unit, amounts.mass_of(load.tons)) }
    }

    observe(Movement { carried, drawn })
    @at += 1
  }
}

fn Plant.take_reading(edit self, action: Action) {
  match action {
    :speed(unit, speed) => @units[unit].speed = speed.units
    :flow(link, rate) => @rates[link] = amounts.mass_each_second(rate)
    :tip(_, _) => {}
  }
}

// Sets what a unit's outlets carry in this second, and returns what's drawn from the unit.
fn Plant.discharge(edit self, plan: Layout, index: Size, unit: Unit, edit carried: [Mass]) -> Mass {
  edit state = @units[index]
  var demand: Mass = if unit.kind is :exit { state.level } else { 0 }
  for outlet in unit.outlets {
    carried[outlet] = match plan.links[outlet].drive {
      :head => {
        edit conveyor = state.belt else panic("only a belt has a head")
        conveyor.advance(state.speed)
      }
      :meter => @rates[outlet]
      :overflow(above) => max(state.level - demand - above, 0)
    }

    demand += carried[outlet]
  }

  drawn = min(demand, state.level)
  state.level -= drawn
  drawn
}

fn Plant.receive(edit self, unit: Size, mass: Mass) {
  edit state = @units[unit]
  state.level += mass
  if edit state.belt is some(conveyor) { conveyor.receive(mass) }
}
