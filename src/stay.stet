// Which of a unit's ore has been there all through some span of time. A search can pass over a span
// if the whole sample lies in such ore, however much else came and went.
import ./amounts { Mass }
import ./layout { Layout }
import ./past as history { Past }
import ./plant { Plant }
import ./route { correction_at, mixes }

// The ore that lies between two depths, which are measured from the outlet. In front of it is any
// surplus from the span, and behind it is what arrived in the span.
pub data Stay { front: Mass, back: Mass } where front <= back

// How much ore is ahead of a point in a unit at the end of a span, given how much was at first. A
// surplus in a tank mixes with all of its ore, so none of that counts as having stayed.
pub spec fn depth_after(past: Past, unit: Int, first: Int, from: Int, until: Int) -> Int {
  claim if first == 0 and mixes(past.plan, unit) { result == 0 }
  decreases until - from

  if until <= from { return first }
  correction = correction_at(past, unit, until - 1)
  if correction > 0 and mixes(past.plan, unit) { return 0 }
  drawn = past.state(until).drawn.get(unit) else 0
  max(depth_after(past, unit, first, from, until - 1) + correction - drawn, 0)
}

pub spec fn are_true(stays: [Stay], past: Past, from: Int, until: Int) -> Bool {
  stays.size == past.plan.units.size and every unit, stay in stays {
    stay.front == depth_after(past, unit, 0, from, until)
      and stay.back == depth_after(past, unit, past.level(unit, from), from, until)
  }
}

// Extends a span by the second that the plant has just run.
pub fn add_second(edit stays: [Stay], plan: Layout, plant: Plant) {
  claim every past: Past {
    every from in plan.start..plant.at {
      if identical(past.plan, plan)
          and past.has(plant)
          and plant.fits(plan)
          and are_true(old stays, past, from, plant.at - 1) {
        are_true(stays, past, from, plant.at)
      }
    }
  }

  for unit, correction in plant.corrections {
    if correction > 0 and plan.units[unit].kind.is_mixed() {
      stays[unit] = Stay { front: 0, back: 0 }
    } else {
      stays[unit].shift(correction)
    }
  }

  for unit, edit stay in stays {
    if stay.back > 0 { stay.shift(-plant.drawn[unit]) }
  }
}

fn Stay.shift(edit self, distance: Int) {
  self = Stay { front: max(@front + distance, 0), back: max(@back + distance, 0) }
}

// ## Lemmas

// What stayed in a span depends only on what's logged before its end, and on no origin or grade.
pub proof fn same_ore_gives_same_stays(
  stays: [Stay],
  one: Past,
  other: Past,
  from: Int,
  until: Int,
) {
  require one.is_true(), other.is_true(), identical(one.plan, other.plan)
  require one.plan.start <= from <= until <= min(one.end(), other.end())
  require one.moves_same_ore_as(other, until), are_true(stays, other, from, until)
  claim are_true(stays, one, from, until)

  prove every at in from..=until { identical(one.state(at), other.state(at)) } by {
    history.same_ore_gives_same_state(one, other, at)
  }

  depths_agree(one, other, from, until)
}

proof fn depths_agree(one: Past, other: Past, from: Int, until: Int) {
  require identical(one.plan, other.plan)
  require every at in from..=until { identical(one.state(at), other.state(at)) }
  claim every unit: Int {
    every first: Int {
      depth_after(one, unit, first, from, until) == depth_after(other, unit, first, from, until)
    }
  }

  decreases until - from

  if from < until { depths_agree(one, other, from, until - 1) }
}
