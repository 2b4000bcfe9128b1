// Why no load is found early. At each second of the search, the sample lies only in ore that could
// still reach it, so the same goes for each truck that it goes back into.
part of trail

// ## What going back a second does to each unit's dye

// Whether any of the sample lies in the ore that a unit received last.
spec fn Trail.is_in_arrivals(self, plan: Layout, unit: Int, movement: Movement) -> Bool {
  @dyes.get(unit) is some(dye)
    and dye.depth() > if dye.is_mixed { 0 } else { dye.mass - movement.arrivals(plan, unit) }
}

// Whether the sample has only gone back into the trucks and the links that could have brought it.
spec fn Trail.only_retraces(self, later: Trail, plan: Layout, movement: Movement) -> Bool {
  (every credit in @credits {
    later.credits.has(credit) or any tip in movement.tips {
      tip.action is :tip(unit, load)
        and load == credit.load
        and later.is_in_arrivals(plan, unit, movement)
    }
  })
    and every i, parts in @returned {
      parts == 0
        or ((movement.carried.get(i) else 0) > 0
          and plan.links.get(i) is some(link)
          and later.is_in_arrivals(plan, link.to, movement))
    }
}

spec fn lacks_arrivals(dye: Dye, later: Dye, arrived: Int) -> Bool {
  dye.is_mixed == later.is_mixed
    and dye.mass == later.mass - arrived
    and dye.depth() <= later.depth()
}

spec fn Trail.has_undone(
  self,
  later: Trail,
  plan: Layout,
  unit: Int,
  movement: Movement,
  correction: Int,
) -> Bool {
  @dyes.get(unit) is some(dye)
    and later.dyes.get(unit) is some(was)
    and movement.drawn.get(unit) is some(left)
    and dye.is_mixed == was.is_mixed
    and dye.mass == was.mass - movement.arrivals(plan, unit) + left - correction
    and (dye.is_mixed or dye.depth() <= max(was.depth() + left - correction, 0))
    and (dye.depth() == 0
      or was.depth() > 0
      or (left > 0 and any i, link in plan.links {
        link.from == unit
          and (movement.carried.get(i) else 0) > 0
          and later.is_in_arrivals(plan, link.to, movement)
      }))
}

spec fn Trail.undoes(self, later: Trail, plan: Layout, movement: Movement) -> Bool {
  @only_retraces(later, plan, movement) and every unit in 0..plan.units.size {
    @has_undone(later, plan, unit, movement, correction_of(movement.corrections, unit))
  }
}

// ## What holds at each second of the search

// How much of a unit's ore may have less than some way to go.
spec fn ore_within(state: UnitState, way: Int) -> Int {
  if state.belt is some(conveyor) { conveyor.may_fall(way) } else { way }
}

spec fn longest_way(kind: Kind, state: UnitState) -> Int {
  match kind {
    :belt(length) => length
    :bin => state.level
    :tank | :exit => 0
  }
}

// If ore with some way to go can't get there in time, the sample is all in the ore ahead of that.
spec fn Trail.is_on_time_in(self, past: Past, unit: Int, goal: Goal) -> Bool {
  kind = kind_of(past.plan, unit)
  @dyes.get(unit) is some(dye)
    and past.state(@at).units.get(unit) is some(state)
    and dye.is_mixed == mixes(past.plan, unit)
    and dye.mass == state.level
    and every way in 0..=longest_way(kind, state) {
      could_reach(past, unit, way, @at, goal) or dye.depth() <= ore_within(state, way)
    }
}

spec fn Trail.is_on_time(self, past: Past, goal: Goal) -> Bool {
  past.plan.start <= @at <= goal.at <= past.end()
    and (every unit in 0..past.plan.units.size { @is_on_time_in(past, unit, goal) })
    and every credit in @credits { could_supply(past, credit.load, goal) }
}

// Whether the sample is at its spot and nowhere else.
spec fn Trail.is_just_taken(self, plan: Layout, plant: Plant, spot: Spot) -> Bool {
  @credits.is_empty() and every unit in 0..plan.units.size {
    @dyes.get(unit) is some(dye) and is_first_dye(dye, plan, plant, spot, unit)
  }
}

spec fn is_first_dye(dye: Dye, plan: Layout, plant: Plant, spot: Spot, unit: Int) -> Bool {
  plant.units.get(unit) is some(state)
    and dye.is_mixed == mixes(plan, unit)
    and dye.mass == state.level
    and (dye.depth() == 0
      or (unit == spot.unit
        and (dye.is_mixed or dye.depth() <= ore_within(state, way_from(plan, spot) + 1))))
}

// ## The proof

proof fn a_sample_is_on_time(past: Past, trail: Trail, goal: Goal) {
  require past.is_true(), past.plan.start <= goal.at <= past.end()
  require trail.at == goal.at, trail.is_just_taken(past.plan, past.state(goal.at), goal.spot)
  claim trail.is_on_time(past, goal)
}

// What `Plant.follows` says of one unit, in terms of the way that its ore has to go.
proof fn a_unit_keeps_its_order(past: Past, unit: Int, at: Int) {
  spec (before, after) = (past.state(at), past.state(at + 1))
  spec kind = kind_of(past.plan, unit)
  spec gain = progress(past, unit, at)
  spec correction = correction_of(after.corrections, unit)

  require past.is_true(), past.plan.start <= at < past.end(), 0 <= unit < past.plan.units.size

  claim before.fits(past.plan) and after.fits(past.plan)
  claim after.units[unit].level
    == before.units[unit].level
      + correction
      - after.drawn[unit]
      + movement_until(past, at + 1).arrivals(past.plan, unit)
  claim kind is :belt(_)
    or (gain == after.drawn[unit] and gain <= before.units[unit].level + correction)
  claim kind is :bin | :tank or correction == 0
  claim ore_within(after.units[unit], 0) == 0
  claim ore_within(after.units[unit], way_on_landing(past, unit, at))
    <= before.units[unit].level + correction - after.drawn[unit]
  claim every way in gain..=longest_way(kind, before.units[unit]) {
    after.drawn[unit] + ore_within(after.units[unit], way - gain)
      <= ore_within(before.units[unit], way)
  }

  history.each_state_follows(past, at)
  actions = logged_at(past.log, at)
  unfold after.follows(before, past.plan, actions)
}

proof fn arrivals_are_on_time(past: Past, later: Trail, unit: Int, goal: Goal) {
  spec at = later.at - 1

  require past.is_true(),
    later.is_on_time(past, goal),
    past.plan.start <= at,
    later.dyes.size == past.plan.units.size

  claim if later.is_in_arrivals(past.plan, unit, movement_until(past, later.at)) {
    could_reach(past, unit, way_on_landing(past, unit, at), later.at, goal)
  }

  if 0 <= unit < past.plan.units.size { a_unit_keeps_its_order(past, unit, at) }
}

spec fn Trail.is_second_before(self, later: Trail, past: Past) -> Bool {
  @at == later.at - 1
    and past.plan.start <= @at
    and later.dyes.size == past.plan.units.size
    and @undoes(later, past.plan, movement_until(past, later.at))
}

proof fn a_unit_stays_on_time(
  past: Past,
  earlier: Trail,
  later: Trail,
  unit: Int,
  way: Int,
  goal: Goal,
) {
  require past.is_true(), later.is_on_time(past, goal), earlier.is_second_before(later, past)
  require 0 <= unit < past.plan.units.size,
    way >= 0,
    not could_reach(past, unit, way, earlier.at, goal)
  claim if past.state(earlier.at).units.get(unit) is some(state)
      and earlier.dyes.get(unit) is some(dye)
      and way <= longest_way(kind_of(past.plan, unit), state) {
    dye.depth() <= ore_within(state, way)
  }

  movement = movement_until(past, later.at)
  a_unit_keeps_its_order(past, unit, earlier.at)
  correction = correction_of(movement.corrections, unit)
  prove earlier.has_undone(later, past.plan, unit, movement, correction)
  prove every link in past.plan.links {
    if later.is_in_arrivals(past.plan, link.to, movement) {
      could_reach(past, link.to, way_on_landing(past, link.to, earlier.at), later.at, goal)
    }
  } by {
    arrivals_are_on_time(past, later, link.to, goal)
  }
}

proof fn a_second_stays_on_time(past: Past, earlier: Trail, later: Trail, goal: Goal) {
  require past.is_true(), later.is_on_time(past, goal), earlier.is_second_before(later, past)
  claim earlier.is_on_time(past, goal)

  before = past.state(earlier.at)
  movement = movement_until(past, later.at)
  history.each_state_follows(past, earlier.at)
  prove every unit in 0..past.plan.units.size { earlier.is_on_time_in(past, unit, goal) } by {
    prove every way in 0..=longest_way(kind_of(past.plan, unit), before.units[unit]) {
      could_reach(past, unit, way, earlier.at, goal)
        or earlier.dyes[unit].depth() <= ore_within(before.units[unit], way)
    } by {
      a_unit_stays_on_time(past, earlier, later, unit, way, goal)
    }
  }

  prove every tip in movement.tips {
    if tip.action is :tip(unit, load) and later.is_in_arrivals(past.plan, unit, movement) {
      could_supply(past, load, goal)
    }
  } by {
    if tip.action is :tip(place, _) { arrivals_are_on_time(past, later, place, goal) }
  }
}

proof fn a_search_stays_on_time(past: Past, trail: Trail, goal: Goal) {
  require past.is_true(), trail.is_whole(past.plan), trail.is_on_time(past, goal)
  claim if end_of_search(past, trail) is some(end) { end.is_on_time(past, goal) }
  decreases trail.at

  if not trail.is_finished()
      and trail.at > past.plan.start
      and trail_before(past, trail) is some(earlier) {
    a_second_stays_on_time(past, earlier, trail, goal)
    a_search_stays_on_time(past, earlier, goal)
  }
}
