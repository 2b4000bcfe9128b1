// A record of what moved in each second of a span of time, so that a search can go back through it.
part proofs/film

import ./amounts { Mass, Second }
import ./entries { TimedAction }
import ./layout { Layout }
import ./past as history { Past, logged_at }
import ./plant { Plant, correction_of, tipped_into, total_through }

// What moved in one second: the three lists that a Plant has for it, and the trucks that tipped.
pub data Movement { carried: [Mass], drawn: [Mass], corrections: [Int], tips: [TimedAction] }

// The movement of the second that ends at a time.
pub spec fn movement_until(past: Past, at: Int) -> Movement {
  plant = past.state(at)
  Movement {
    carried: plant.carried,
    drawn: plant.drawn,
    corrections: plant.corrections,
    tips: tips_in(logged_at(past.log, at - 1)),
  }
}

// The ore that landed in a unit, from its inlets and from trucks.
pub spec fn Movement.arrivals(self, plan: Layout, unit: Int) -> Int {
  total_through(plan.units.get(unit)?.inlets else [], @carried) + tipped_into(@tips, unit)
}

pub spec fn Movement.drawn_from(self, unit: Int) -> Int { @drawn.get(unit) else 0 }

// How much nearer its outlet a unit's ore got.
pub spec fn Movement.advance(self, unit: Int) -> Int {
  @drawn_from(unit) - correction_of(@corrections, unit)
}

// `carried`, `drawn` and `corrections` hold each second's lists in turn.
pub type Film {
  pub readonly from: Second,
  pub readonly until: Second,
  carried: List<Mass>,
  drawn: List<Mass>,
  corrections: List<List<Int>>,
  pub readonly tips: List<TimedAction>,
}
  claim entries.is_by_time(@tips) and every tip in @tips { tip.at < @until }

spec fn tips_in(actions: [TimedAction]) -> [TimedAction] {
  claim result.size <= actions.size

  actions.filter(timed => timed.action is :tip(_, _))
}

// Whether this is a film of a part of that past.
pub spec fn Film.shows(self, past: Past) -> Bool {
  past.plan.start <= @from
    and has_frames(@carried, @drawn, past, @from, @until)
    and has_corrections(@corrections, past, @from, @until)
    and every at in @from..@until { logged_at(@tips, at) == tips_in(logged_at(past.log, at)) }
}

// Runs the plant up to `until`, and records it.
pub fn Film.record(edit plant: Plant, plan: Layout, actions: [TimedAction], until: Second) -> Film {
  require plant.at <= until and entries.are_in_order(actions, plant.at, until)
  proved require plant.fits(plan)
  claim plant.fits(plan)
    and plant.at == until
    and result.from == old plant.at
    and result.until == until
  claim every past: Past {
    if past.leads_on(plan, old plant, actions, until) { past.has(plant) and result.shows(past) }
  }

  from = plant.at
  var carried = List<Mass>(), drawn = List<Mass>(), corrections = List<List<Int>>(), next: Size = 0
  while plant.at < until {
    invariant carried.size == (plant.at - from) * plan.links.size
      and drawn.size == (plant.at - from) * plan.units.size
      and corrections.size == plant.at - from
    invariant every past: Past {
      if past.leads_on(plan, old plant, actions, until) {
        past.has(plant)
          and has_frames(carried, drawn, past, from, plant.at)
          and has_corrections(corrections, past, from, plant.at)
      }
    }

    next = plant.step_from(plan, actions, next)
    carried.extend(plant.carried)
    drawn.extend(plant.drawn)
    corrections.push(plant.corrections)
  }

  prove every at in from..until {
    logged_at(tips_in(actions), at) == tips_in(logged_at(actions, at))
  } by {
    tips_of_one_second(actions, at)
  }

  tips = actions.filter(timed => timed.action is :tip(_, _))
  Film { from, until, carried, drawn, corrections, tips }
}

// Returns what moved in one second. `tips_end` is where the next second's tips begin.
pub inline fn Film.movement(self, plan: Layout, at: Second, tips_end: Size) -> Movement {
  proved require entries.begins_second(@tips, tips_end, at + 1)
  claim result.tips == logged_at(@tips, at)
  claim entries.begins_second(@tips, tips_end - result.tips.size, at)

  var tips_start = tips_end
  while tips_start > 0 and @tips[tips_start - 1].at == at { tips_start -= 1 }

  // The tips are in order of time, so those are all of this second's.
  proof history.one_second_is_a_range(@tips, tips_start, tips_end, at)
  frame = at - @from
  links = plan.links.size
  units = plan.units.size
  Movement {
    carried: @carried[frame * links..(frame + 1) * links],
    drawn: @drawn[frame * units..(frame + 1) * units],
    corrections: @corrections[frame],
    tips: @tips[tips_start..tips_end],
  }
}
