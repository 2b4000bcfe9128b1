// Adds up what came into a bin or a tank, and what left it, as the plant runs through a period.
import ./amounts { Mass, Second, tons_text }
import ./entries { TimedAction }
import ./layout { Layout }
import ./past as history { Past, logged_at }
import ./plant { Plant, correction_of, stock_after, tipped_into, total_through }

// From the start of one second to the start of another.
pub data Period { unit: Size, from: Second, to: Second } where from <= to

// These are masses. An Int wouldn't hold them, since a large stock can go round a loop every
// second.
pub type Balance {
  pub readonly opening: i128,
  pub readonly inflow: i128 = 0,
  pub readonly surplus: i128 = 0,
  pub readonly unlogged: i128 = 0,
  pub readonly outflow: i128 = 0,
  pub readonly shortfall: i128 = 0,
  pub readonly closing: i128,
}
  claim @opening + @inflow + @surplus + @unlogged - @outflow - @shortfall == @closing

// ## What a balance means

spec fn stock_at(past: Past, unit: Int, at: Int) -> Int {
  stock_after(logged_at(past.log, at), unit, past.level(unit, at))
}

spec fn surplus_at(past: Past, unit: Int, at: Int) -> Int {
  max(stock_at(past, unit, at) - past.level(unit, at), 0)
}

spec fn shortfall_at(past: Past, unit: Int, at: Int) -> Int {
  max(past.level(unit, at) - stock_at(past, unit, at), 0)
}

spec fn inflow_at(past: Past, unit: Int, at: Int) -> Int {
  total_through(past.plan.units.get(unit)?.inlets else [], past.state(at + 1).carried)
    + tipped_into(logged_at(past.log, at), unit)
}

spec fn outflow_at(past: Past, unit: Int, at: Int) -> Int {
  total_through(past.plan.units.get(unit)?.outlets else [], past.state(at + 1).carried)
}

spec fn unlogged_at(past: Past, unit: Int, at: Int) -> Int {
  max(outflow_at(past, unit, at) - stock_at(past, unit, at), 0)
}

// Whether each figure is right, for the part of a period that's before `until`. A period takes in
// the measurement of its last second, but not that second's movements.
pub spec fn Balance.is_true_until(self, past: Past, period: Period, until: Int) -> Bool {
  unit = period.unit
  moved = range_list(period.from, min(until, period.to))
  measured = range_list(period.from + 1, until)
  @opening == stock_at(past, unit, period.from)
    and @inflow == moved.sum(at => inflow_at(past, unit, at))
    and @surplus == measured.sum(at => surplus_at(past, unit, at))
    and @unlogged == moved.sum(at => unlogged_at(past, unit, at))
    and @outflow == moved.sum(at => outflow_at(past, unit, at))
    and @shortfall == measured.sum(at => shortfall_at(past, unit, at))
    and @closing
      == if until > period.to { stock_at(past, unit, period.to) } else { past.level(unit, until) }
}

pub spec fn Balance.is_true_of(self, past: Past, period: Period) -> Bool {
  @is_true_until(past, period, period.to + 1)
}

pub proof fn the_next_period_opens_with_the_closing(
  past: Past,
  first: Period,
  next: Period,
  earlier: Balance,
  later: Balance,
) {
  require earlier.is_true_of(past, first), later.is_true_of(past, next)
  require next.unit == first.unit, next.from == first.to
  claim later.opening == earlier.closing
}

// ## Adding it up

pub fn Balance.new(opening: Mass) -> Balance { Balance { opening, closing: opening } }

// Runs the plant up to `until`, and counts the seconds that are in the period. The balance is
// complete once the plant has run through `period.to`, whose measurement it needs.
pub fn Balance.tally(
  edit self,
  period: Period,
  edit plant: Plant,
  plan: Layout,
  actions: [TimedAction],
  until: Second,
) {
  require plant.at <= until <= period.to + 1 and entries.are_in_order(actions, plant.at, until)
  require plan.units.get(period.unit)?.kind is some(:bin | :tank)
  proved require plant.fits(plan)
  claim plant.fits(plan) and plant.at == until
  claim every past: Past {
    if past.leads_on(plan, old plant, actions, until)
        and (old self).keeps_up(past, period, old plant.at) {
      past.has(plant) and @keeps_up(past, period, until)
    }
  }

  var next: Size = 0
  while plant.at < until {
    // The plant keeps to the log, and each figure is right for the seconds that have been run.
    invariant every past: Past {
      if past.leads_on(plan, old plant, actions, until)
          and (old self).keeps_up(past, period, old plant.at) {
        past.has(plant) and @keeps_up(past, period, plant.at)
      }
    }

    (level, first) = (plant.level(period.unit), next)
    next = plant.step_from(plan, actions, first)
    @add_second(period, level, plant, plan, actions[first..next])
  }
}

// Counts the second that the plant has just run. The unit held `level` before it.
fn Balance.add_second(
  edit self,
  period: Period,
  level: Mass,
  plant: Plant,
  plan: Layout,
  actions: [TimedAction],
) {
  claim every past: Past {
    if past.is_true()
        and identical(past.plan, plan)
        and past.has(plant)
        and plan.start < plant.at <= period.to + 1
        and plan.units.get(period.unit)?.kind is some(:bin | :tank)
        and level == past.level(period.unit, plant.at - 1)
        and actions == logged_at(past.log, plant.at - 1)
        and (old self).keeps_up(past, period, plant.at - 1) {
      @keeps_up(past, period, plant.at)
    }
  } by {
    a_second_adds_up(past, period.unit, plant.at - 1)
  }

  second = plant.at - 1
  correction = correction_of(plant.corrections, period.unit)
  if second == period.from { self = Balance(level + correction) }
  if second > period.from { @add_correction(correction) }
  if period.from <= second < period.to { @add_movement(plant, plan, period.unit, actions) }
}

// What `Plant.follows` says of a bin or a tank, in a balance's terms.
proof fn a_second_adds_up(past: Past, unit: Int, at: Int) {
  spec after = past.state(at + 1)
  spec stock = stock_at(past, unit, at)
  spec drawn = outflow_at(past, unit, at) - unlogged_at(past, unit, at)

  require past.is_true(), past.plan.start <= at < past.end()
  require past.plan.units.get(unit)?.kind is some(:bin | :tank)

  claim stock == past.level(unit, at) + correction_of(after.corrections, unit)
  claim after.drawn.get(unit) is some(mass) and mass == drawn
  claim past.level(unit, at + 1) == stock - drawn + inflow_at(past, unit, at)

  history.each_state_follows(past, at)
}

// There's nothing to count until the period has begun.
pub spec fn Balance.keeps_up(self, past: Past, period: Period, at: Int) -> Bool {
  at <= period.from or @is_true_until(past, period, at)
}

fn Balance.add_correction(edit self, correction: Int) {
  if correction > 0 { @surplus += correction } else { @shortfall -= correction }
  @closing += correction
}

fn Balance.add_movement(edit self, plant: Plant, plan: Layout, unit: Size, actions: [TimedAction]) {
  spec arrived = total_through(plan.units[unit].inlets, plant.carried) + tipped_into(actions, unit)
  spec carried = total_through(plan.units[unit].outlets, plant.carried)

  claim @opening == old @opening and @surplus == old @surplus and @shortfall == old @shortfall
  claim @inflow == old @inflow + arrived and @outflow == old @outflow + carried
  claim @unlogged == old @unlogged + carried - plant.drawn[unit]

  var inflow: Mass = plan.units[unit].inlets.sum(inlet => plant.carried[inlet])
  for timed in actions {
    if timed.action is :tip(place, load) and place == unit { inflow += amounts.mass_of(load.tons) }
  }

  outflow = plan.units[unit].outlets.sum(outlet => plant.carried[outlet])
  @inflow += inflow
  @outflow += outflow
  @unlogged += outflow - plant.drawn[unit]
  @closing += inflow - plant.drawn[unit]
}

pub fn Balance.text(self) -> Text {
  """
    opening {tons_text(@opening)}
    in {tons_text(@inflow)}
    surplus {tons_text(@surplus)}
    unlogged {tons_text(@unlogged)}
    out {tons_text(@outflow)}
    shortfall {tons_text(@shortfall)}
    closing {tons_text(@closing)}
    """
}
