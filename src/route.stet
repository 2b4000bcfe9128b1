// When ore could have arrived, for claims to refer to. This goes forward from the truck, and shares
// nothing with the search. None of it is ever run.
//
// Ore in a unit has some way to go before it can leave. On a belt, that's the centimeters to the
// head. In a bin, it's the ore ahead of it. In a tank, it's nothing.
import ./entries { Load }
import ./layout { Kind, Layout }
import ./past { Past }
import ./plant { correction_of }
import ./spot { Spot }

// A sample's place and time.
pub spec data Goal { spot: Spot, at: Int }

// Whether the log has this load, tipped before the sample was taken and in time to get there.
pub spec fn could_supply(past: Past, load: Load, goal: Goal) -> Bool {
  any timed in past.log {
    timed.action is :tip(unit, tipped)
      and tipped == load
      and timed.at < goal.at
      and could_reach(past, unit, way_on_landing(past, unit, timed.at), timed.at + 1, goal)
  }
}

// Whether ore that's in a unit at one time, with some way to go, could be in the sample.
pub spec fn could_reach(past: Past, unit: Int, way: Int, at: Int, goal: Goal) -> Bool {
  opaque

  decreases goal.at - at

  if at >= goal.at {
    return unit == goal.spot.unit and way <= way_from(past.plan, goal.spot)
  }

  // In this second, it either stays in the unit, or gets out by a link that's carrying ore.
  ahead = way_once_corrected(past, unit, way, at)
  gain = progress(past, unit, at)
  could_reach(past, unit, max(ahead - gain, 0), at + 1, goal)
    or (ahead < gain and any i, link in past.plan.links {
      link.from == unit
        and (past.state(at + 1).carried.get(i) else 0) > 0
        and could_reach(past, link.to, way_on_landing(past, link.to, at), at + 1, goal)
    })
}

pub spec fn kind_of(plan: Layout, unit: Int) -> Kind { plan.units.get(unit)?.kind else :exit }

// The claims have their own version of `Kind.is_mixed`, since they check that one.
pub spec fn mixes(plan: Layout, unit: Int) -> Bool { kind_of(plan, unit) is :tank | :exit }

// What a measurement added to a unit as one second began. A shortfall is negative.
pub spec fn correction_at(past: Past, unit: Int, at: Int) -> Int {
  correction_of(past.state(at + 1).corrections, unit)
}

// In a bin, a surplus goes ahead of all the ore, and a shortfall no longer holds it up.
pub spec fn way_once_corrected(past: Past, unit: Int, way: Int, at: Int) -> Int {
  if kind_of(past.plan, unit) is :bin { max(way + correction_at(past, unit, at), 0) } else { way }
}

// How much nearer its outlet a unit's ore gets in one second.
pub spec fn progress(past: Past, unit: Int, at: Int) -> Int {
  claim result >= 0

  after = past.state(at + 1)
  if kind_of(past.plan, unit) is :belt(_) {
    after.units.get(unit)?.speed else 0
  } else {
    after.drawn.get(unit) else 0
  }
}

// The way that ore has to go when it lands in a unit at the end of one second.
pub spec fn way_on_landing(past: Past, unit: Int, at: Int) -> Int {
  match kind_of(past.plan, unit) {
    :belt(length) => length
    :bin => (past.state(at).units.get(unit)?.level else 0)
      + correction_at(past, unit, at)
      - progress(past, unit, at)
    :tank | :exit => 0
  }
}

// The way that's left to go from where a sample is taken.
pub spec fn way_from(plan: Layout, spot: Spot) -> Int {
  if kind_of(plan, spot.unit) is :belt(length) { length - spot.position } else { 0 }
}

// A unit's progress over some seconds, counting a bin's shortfalls too.
pub spec fn progress_between(past: Past, unit: Int, from: Int, until: Int) -> Int {
  claim result >= 0
  decreases until - from

  if from >= until {
    0
  } else {
    lost = if kind_of(past.plan, unit) is :bin {
      max(-correction_at(past, unit, from), 0)
    } else {
      0
    }

    lost + progress(past, unit, from) + progress_between(past, unit, from + 1, until)
  }
}

// This checks the rule above from another side. Ore can't be found beyond a belt until that belt
// has moved all the way that it had to go, or beyond a bin until all the ore ahead of it has left
// or been taken away.
pub proof fn there_are_no_shortcuts(past: Past, unit: Int, way: Int, at: Int, goal: Goal) {
  require could_reach(past, unit, way, at, goal), unit != goal.spot.unit
  claim progress_between(past, unit, at, goal.at) > way
  decreases goal.at - at

  rest = max(way_once_corrected(past, unit, way, at) - progress(past, unit, at), 0)
  if at < goal.at and could_reach(past, unit, rest, at + 1, goal) {
    there_are_no_shortcuts(past, unit, rest, at + 1, goal)
  }
}
