// Runs the plant forward through its log, a second at a time. This works out how much ore is where,
// and not whose it is.
//
// As a second begins, any measurement corrects its unit's stock. Every unit then gives up ore that
// it holds. That ore, and any truckloads, land at the second's end. So the order of the units
// doesn't matter, even in a loop, and no ore passes through a unit in no time.
part proofs/plant

import ./amounts { Mass, Second }
import ./belt { Belt }
import ./entries { Measurement, TimedAction }
import ./layout { Layout, Link, Unit }
import ./past { Past, logged_at, next_state, one_second_is_a_range }
import ./stay { Stay }

// `speed` is in centimeters a second.
pub data UnitState { level: Mass, belt: Belt?, speed: Size = 0 }

// The plant at one instant. It depends only on entries from before that instant.
//
// `carried` and `drawn` are what moved in the second before it. If a unit's outlets carried more
// than was drawn from it, the rest is ore that was never logged.
//
// `corrections` is what measurements added as that second began: a surplus, or if it's negative, a
// shortfall. Most seconds have no measurement, and then it's empty.
pub type Plant {
  pub readonly at: Second,
  pub readonly units: List<UnitState>,
  pub readonly rates: List<Mass>,            // What each link's meter shows for one second.
  pub readonly carried: List<Mass>,          // By link.
  pub readonly drawn: List<Mass>,            // By unit.
  pub readonly corrections: List<Int> = [],  // By unit.
}

// ## What a second does

pub spec fn Plant.fits(self, plan: Layout) -> Bool {
  @units.size == plan.units.size
    and @drawn.size == plan.units.size
    and @rates.size == plan.links.size
    and @carried.size == plan.links.size
    and every index, unit in plan.units { @units[index].fits(unit) }
}

pub spec fn UnitState.fits(self, unit: Unit) -> Bool {
  if unit.kind is :belt(length) {
    @belt is some(conveyor) and conveyor.length == length and conveyor.load() == @level
  } else {
    @belt is none
  }
}

// A reading holds until the next one.
pub spec fn speed_after(actions: [TimedAction], belt: Int, earlier: Int) -> Int {
  last = actions.last() else return earlier
  if last.action is :speed(unit, speed) and unit == belt { return speed.units }
  speed_after(actions[..actions.size - 1], belt, earlier)
}

pub spec fn rate_after(actions: [TimedAction], meter: Int, earlier: Int) -> Int {
  last = actions.last() else return earlier
  if last.action is :flow(link, rate) and link == meter { return rate.units }
  rate_after(actions[..actions.size - 1], meter, earlier)
}

// A stock that's outside a measurement's margin moves to the nearer end.
pub spec fn stock_after(actions: [TimedAction], vessel: Int, earlier: Int) -> Int {
  last = actions.last() else return earlier
  stock = stock_after(actions[..actions.size - 1], vessel, earlier)
  if last.action is :stock(unit, measurement) and unit == vessel {
    (tons, margin) = (measurement.tons.units * 360, measurement.margin.units * 360)
    if stock < tons - margin { return tons - margin }
    if stock > tons + margin { return tons + margin }
  }

  stock
}

pub spec fn tipped_into(actions: [TimedAction], place: Int) -> Int {
  actions.sum(timed => if timed.action is :tip(unit, load) and unit == place {
    load.tons.units * 360
  } else {
    0
  })
}

pub spec fn total_through(links: [Size], carried: [Mass]) -> Int {
  claim result >= 0

  links.sum(link => carried.get(link) else 0)
}

// Whether an outlet carries what it should, if all of its unit's outlets together leave `left`.
spec fn is_driven(outlet: Int, links: [Link], rates: [Mass], carried: [Mass], left: Int) -> Bool {
  links.get(outlet) is some(link) and carried.get(outlet) is some(mass) and match link.drive {
    :head => true
    :meter => rates.get(outlet) == mass
    :overflow(above) => mass == max(left + mass - above, 0)
  }
}

// Whether a unit that held `level` gave up what its meters and its overflow call for.
pub spec fn gives_up(
  level: Int,
  unit: Unit,
  links: [Link],
  rates: [Mass],
  carried: [Mass],
  drawn: Int,
) -> Bool {
  outflow = total_through(unit.outlets, carried)
  drawn == (if unit.kind is :exit { level } else { min(outflow, level) })
    and (unit.kind is not :belt(_) or drawn == outflow)
    and every outlet in unit.outlets { is_driven(outlet, links, rates, carried, level - outflow) }
}

// Whether a belt has moved by one second at its speed, and dropped `drawn`.
pub spec fn UnitState.has_moved(self, earlier: UnitState, drawn: Int) -> Bool {
  before = earlier.belt else return true
  @belt is some(after) and after.has_moved(before, @speed, drawn)
}

// Whether this is the plant a second after `before`, with these actions logged in that second.
pub spec fn Plant.follows(self, before: Plant, plan: Layout, actions: [TimedAction]) -> Bool {
  opaque
  before.fits(plan)
    and @fits(plan)
    and @at == before.at + 1
    and (every link, rate in @rates { rate == rate_after(actions, link, before.rates[link]) })
    and every index, unit in plan.units {
      (was, now, drawn) = (before.units[index], @units[index], @drawn[index])
      stock = stock_after(actions, index, was.level)
      now.speed == speed_after(actions, index, was.speed)
        and correction_of(@corrections, index) == stock - was.level
        and (unit.kind is :bin | :tank or stock == was.level)
        and gives_up(stock, unit, plan.links, @rates, @carried, drawn)
        and now.has_moved(was, drawn)
        and now.level
          == stock - drawn + total_through(unit.inlets, @carried) + tipped_into(actions, index)
    }
}

// In a second for which a belt's logged speed is 0, nothing leaves it and nothing on it shifts.
pub proof fn a_stopped_belt_holds_its_load(
  before: Plant,
  after: Plant,
  plan: Layout,
  actions: [TimedAction],
  belt: Size,
) {
  require after.follows(before, plan, actions)
  require belt < plan.units.size and plan.units[belt].kind is :belt(_)
  require before.units.get(belt) is some(was) and speed_after(actions, belt, was.speed) == 0

  claim after.has_held(before, belt)
  claim every outlet in plan.units[belt].outlets { after.carried.get(outlet) == 0 }
}

// Whether a belt is stopped, and has all the ore that it had earlier, in the same places.
pub spec fn Plant.has_held(self, earlier: Plant, belt: Int) -> Bool {
  earlier.units.get(belt) is some(was)
    and @units.get(belt) is some(now)
    and now.speed == 0
    and now.level >= was.level
    and was.belt is some(before)
    and now.belt is some(after)
    and after.lies_as(before)
}

// Whether a belt is stopped, and none of these actions starts it.
pub spec fn Plant.stays_stopped(self, belt: Int, actions: [TimedAction]) -> Bool {
  @units.get(belt) is some(state)
    and state.belt is not none
    and state.speed == 0
    and every timed in actions {
      not (timed.action is :speed(unit, speed) and unit == belt and speed > 0)
    }
}

// ## Running it

pub fn Plant.new(plan: Layout) -> Plant {
  // Nothing moves until it's logged as moving.
  claim result.fits(plan) and result.at == plan.start
  claim every index, state in result.units {
    state.speed == 0 and state.level == plan.units[index].opening
  }

  claim every rate in result.rates { rate == 0 }

  Plant {
    at: plan.start,
    units: plan.units.map(unit => UnitState {
      level: unit.opening,
      belt: if unit.kind is :belt(length) { Belt(length) } else { none },
    }),
    rates: List.filled(plan.links.size, Mass(0)),
    carried: List.filled(plan.links.size, Mass(0)),
    drawn: List.filled(plan.units.size, Mass(0)),
  }
}

pub fn Plant.level(self, unit: Size) -> Mass { @units[unit].level }

pub fn correction_of(corrections: [Int], unit: Int) -> Int { corrections.get(unit) else 0 }

pub fn Plant.belt(self, unit: Size) -> read Belt {
  @units[unit].belt else panic("that unit is a belt")
}

// Runs up to `until`, and returns which ore stayed in each unit all that time. `actions` are those
// from now until then, in order of time.
pub fn Plant.run(edit self, plan: Layout, actions: [TimedAction], until: Second) -> List<Stay> {
  require entries.are_in_order(actions, @at, until)
  proved require @fits(plan)
  claim @fits(plan) and @at == max(until, old @at)

  // It ends up as it would have in one run from the start.
  claim every past: Past {
    if past.leads_on(plan, old self, actions, until) {
      past.has(self) and stay.are_true(result, past, old @at, @at)
    }
  }

  // A stopped belt holds its load for as long as no reading starts it.
  claim every belt in 0..plan.units.size {
    if (old self).stays_stopped(belt, actions) { @has_held(old self, belt) }
  }

  var next: Size = 0, stays = @units.map(state => Stay { front: 0, back: state.level })
  while @at < until {
    // The plant keeps to the log, and the stays are right for the seconds that have been run.
    invariant @at >= old @at and every past: Past {
      if past.leads_on(plan, old self, actions, until) {
        past.has(self) and stay.are_true(stays, past, old @at, @at)
      }
    }

    invariant every belt in 0..plan.units.size {
      if (old self).stays_stopped(belt, actions) { @has_held(old self, belt) }
    }

    spec before = self
    next = @step_from(plan, actions, next)
    prove every belt in 0..plan.units.size {
      if (old self).stays_stopped(belt, actions) { @has_held(old self, belt) }
    } by {
      prove speed_after(logged_at(actions, before.at), belt, 0) == 0
      a_stopped_belt_holds_its_load(before, self, plan, logged_at(actions, before.at), belt)
    }

    stay.add_second(edit stays, plan, self)
  }

  stays
}

// Runs for one second, whose actions begin at `first`. Returns where the next second's begin.
pub inline fn Plant.step_from(
  edit self,
  plan: Layout,
  actions: [TimedAction],
  first: Size,
) -> Size {
  proved require @fits(plan)
    and entries.is_by_time(actions)
    and entries.begins_second(actions, first, @at)
  claim @fits(plan) and @at == old @at + 1 and entries.begins_second(actions, result, @at)
  claim @follows(old self, plan, logged_at(actions, old @at))
  claim first <= result and actions[first..result] == logged_at(actions, old @at)
  claim every past: Past {
    if past.leads_on(plan, old self, actions, @at) { past.has(self) }
  }

  var end = first
  while end < actions.size and actions[end].at == @at { end += 1 }

  proof one_second_is_a_range(actions, first, end, @at)
  @step(plan, actions[first..end])
  end
}

// Runs for one second, in which `actions` were logged.
pub fn Plant.step(edit self, plan: Layout, actions: [TimedAction]) {
  proved require @fits(plan)
  claim @fits(plan) and @at == old @at + 1
  claim @follows(old self, plan, actions)
  claim @has_stages(old self, plan, actions)

  @take_readings(actions)
  @correct_stocks(plan, actions)
  @discharge(plan)
  @land(plan, actions)
  @at += 1
}

inline fn Plant.take_readings(edit self, actions: [TimedAction]) {
  claim @has_read(old self, actions)

  for timed in actions {
    match timed.action {
      :speed(unit, speed) => @units[unit].speed = speed.units
      :flow(link, rate) => @rates[link] = amounts.mass_each_second(rate)
      :tip(_, _) | :stock(_, _) => {}
    }
  }
}

inline fn Plant.correct_stocks(edit self, plan: Layout, actions: [TimedAction]) {
  proved require @fits(plan)
  claim @has_corrected(old self, plan, actions)

  @corrections.clear()
  for done, timed in actions {
    invariant @has_corrected(old self, plan, actions[..done])

    :stock(unit, measurement) = timed.action else continue
    if plan.units[unit].kind is not :bin | :tank { panic("only a bin or a tank is measured") }
    stock = corrected(@units[unit].level, measurement)
    @corrections.grow_to(plan.units.size, 0)
    @corrections[unit] += stock - @units[unit].level
    @units[unit].level = stock
  }
}

fn corrected(stock: Mass, measurement: Measurement) -> Mass {
  spec tons = measurement.tons.units * 360
  spec margin = measurement.margin.units * 360

  // The stock ends up within the margin, and no smaller change would have put it there.
  claim (result - tons).abs() <= margin
  claim every other in tons - margin..=tons + margin {
    (result - stock).abs() <= (other - stock).abs()
  }

  middle = amounts.mass_of(measurement.tons)
  leeway = amounts.mass_of(measurement.margin)
  stock.clamp(middle - leeway, middle + leeway)
}

inline fn Plant.discharge(edit self, plan: Layout) {
  proved require @fits(plan)
  claim @has_discharged(old self, plan, plan.units.size)

  for index, unit in plan.units {
    invariant @has_discharged(old self, plan, index)

    @drawn[index] = @units[index].discharge(unit, plan.links, @rates, edit @carried)
  }
}

// Sets what a unit's outlets carry in this second, and returns what's drawn from the unit.
fn UnitState.discharge(
  edit self,
  unit: Unit,
  links: [Link],
  rates: [Mass],
  edit carried: [Mass],
) -> Mass {
  proved require @fits(unit)
    and layout.has_fitting_outlets(unit, links)
    and layout.is_rising(unit.outlets)
  claim gives_up(old @level, unit, links, rates, carried, result)
  claim @has_moved(old self, result)
  claim @fits(unit) and @speed == old @speed and @level == old @level - result
  claim every link, mass in carried { unit.outlets.has(link) or mass == (old carried)[link] }

  var demand: Mass = 0
  if edit @belt is some(conveyor) {
    demand = conveyor.advance(@speed)
    carried[unit.outlets[0]] = demand
  } else if unit.kind is :exit {
    demand = @level
  } else {
    demand = set_flows(@level, unit, links, rates, edit carried)
  }

  drawn = min(demand, @level)
  @level -= drawn
  drawn
}

// Sets what the outlets of a bin or a tank carry, and returns their total.
inline fn set_flows(
  level: Mass,
  unit: Unit,
  links: [Link],
  rates: [Mass],
  edit carried: [Mass],
) -> Mass {
  proved require unit.kind is :bin | :tank
    and layout.has_fitting_outlets(unit, links)
    and layout.is_rising(unit.outlets)
  claim result == total_through(unit.outlets, carried)
  claim every outlet in unit.outlets { is_driven(outlet, links, rates, carried, level - result) }
  claim every link, mass in carried { unit.outlets.has(link) or mass == (old carried)[link] }

  var demand: Mass = 0
  for outlet in unit.outlets {
    carried[outlet] = match links[outlet].drive {
      :head => panic("only a belt has a head")
      :meter => rates[outlet]
      :overflow(above) => max(level - demand - above, 0)
    }

    demand += carried[outlet]
  }

  demand
}

inline fn Plant.land(edit self, plan: Layout, actions: [TimedAction]) {
  proved require @fits(plan)
  claim @has_landed(old self, plan, plan.units.size, actions)

  for index, unit in plan.units {
    invariant @has_landed(old self, plan, index, [])

    @units[index].receive(unit.inlets.sum(inlet => @carried[inlet]))
  }

  for done, timed in actions {
    invariant @has_landed(old self, plan, plan.units.size, actions[..done])

    if timed.action is :tip(unit, load) { @units[unit].receive(amounts.mass_of(load.tons)) }
  }
}

fn UnitState.receive(edit self, mass: Mass) {
  claim @has_received(old self, mass)

  @level += mass
  if edit @belt is some(conveyor) { conveyor.receive(mass) }
}
