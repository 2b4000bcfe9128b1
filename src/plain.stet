// The search, done the plain way for claims to refer to: back through a whole past a second at a
// time, with no checkpoints and no films. None of this is ever run.
part of trail

// This is none only if some step of it would panic.
pub spec fn plain_answer(past: Past, spot: Spot, at: Int) -> Findings? {
  sample = try first_trail(past.plan, past.state(at), spot)
  last_findings(try end_of_search(past, sample), past.plan)
}

// Ore never appears at a point before it could have arrived.
pub proof fn no_load_is_found_early(past: Past, spot: Spot, at: Int) {
  require past.is_true(), past.plan.start <= at <= past.end()
  claim if plain_answer(past, spot, at) is some(findings) {
    every credit in findings.credits { could_supply(past, credit.load, Goal { spot, at }) }
  }

  history.states_are_on_time(past, at)
  if first_trail(past.plan, past.state(at), spot) is some(sample) {
    a_sample_is_on_time(past, sample, Goal { spot, at })
    a_search_stays_on_time(past, sample, Goal { spot, at })
  }
}

pub spec fn end_of_search(past: Past, trail: Trail) -> Trail? {
  opaque

  require trail.is_whole(past.plan)
  claim if result is some(end) {
    end.is_whole(past.plan) and (end.is_finished() or end.at <= past.plan.start)
  }

  decreases trail.at

  if trail.is_finished() or trail.at <= past.plan.start { return trail }
  end_of_search(past, try trail_before(past, trail))
}

// The trail a second earlier.
spec fn trail_before(past: Past, trail: Trail) -> Trail? {
  require trail.is_whole(past.plan)

  movement = movement_until(past, trail.at)
  if earlier_trail(trail, past.plan, movement) is some(earlier) { return earlier }
  if trail.is_still(past.plan, movement) { trail.shifted(past.plan, movement) } else { none }
}

// These three are optional so that a proof can tell whether they returned.
pub fn first_trail(plan: Layout, plant: Plant, spot: Spot) -> Trail? {
  claim if result is some(trail) { trail.is_whole(plan) and trail.at == plant.at }
  claim if result is some(trail) and plant.fits(plan) { trail.is_just_taken(plan, plant, spot) }

  Trail(plan, plant, spot)
}

fn earlier_trail(trail: Trail, plan: Layout, movement: Movement) -> Trail? {
  proved require trail.is_whole(plan)
  claim if result is some(earlier) { earlier.is_whole(plan) and earlier.at == trail.at - 1 }
  claim if result is some(earlier) { earlier.undoes(trail, plan, movement) }
  claim if result is some(earlier) and trail.is_still(plan, movement) {
    earlier.has_shifted(trail, movement)
  }

  var earlier = copy trail
  earlier.step_back(plan, movement)
  earlier
}

pub fn last_findings(trail: Trail, plan: Layout) -> Findings? {
  proved require trail.is_whole(plan)
  claim if result is some(findings) { findings.credits == trail.credits }

  if trail.is_finished() or trail.at == plan.start { trail.findings(plan) } else { none }
}
