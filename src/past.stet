// What a log means, for claims to refer to: the plant at each second, from one run that begins at
// the start and has no checkpoints. None of this is ever run.
import ./entries { TimedAction, actions_move_same_ore }
import ./layout { Layout }
import ./plant { Plant }

// `states` has the plant at the start, and after each second up to some time.
pub data Past { plan: Layout, log: List<TimedAction>, states: List<Plant> } where states.size > 0

pub spec fn Past.end(self) -> Int { @plan.start + @states.size - 1 }

pub spec fn Past.state(self, at: Int) -> Plant { @states.get(at - @plan.start) else @states[0] }

// A unit's stock as a second begins, before any measurement of that second.
pub spec fn Past.level(self, unit: Int, at: Int) -> Int { @state(at).units.get(unit)?.level else 0 }

pub spec fn logged_at(actions: [TimedAction], at: Int) -> [TimedAction] {
  claim result.size <= actions.size

  actions.filter(timed => timed.at == at)
}

// Whether the states really are those that the log leads to.
pub spec fn Past.is_true(self) -> Bool {
  opaque
  identical(first_state(@plan), some(@states[0])) and every at in @plan.start..@end() {
    @state(at).fits(@plan)
      and next_state(@state(at), @plan, logged_at(@log, at)) returns _
      and identical(next_state(@state(at), @plan, logged_at(@log, at)), some(@state(at + 1)))
  }
}

// These two are optional so that a proof can tell whether they returned.
pub fn first_state(plan: Layout) -> Plant? { Plant(plan) }

pub fn next_state(plant: Plant, plan: Layout, actions: [TimedAction]) -> Plant? {
  proved require plant.fits(plan)
  claim if result is some(next) {
    next.follows(plant, plan, actions) and next.fits(plan) and next.at == plant.at + 1
  }

  var next = copy plant
  next.step(plan, actions)
  next
}

// Whether a plant is just as the log has it at that time.
pub spec fn Past.has(self, plant: Plant) -> Bool {
  @plan.start <= plant.at <= @end() and identical(plant, @state(plant.at))
}

// Whether these actions are what's logged from one time until just before another.
pub spec fn Past.has_logged(self, actions: [TimedAction], from: Int, until: Int) -> Bool {
  every at in from..until { logged_at(actions, at) == logged_at(@log, at) }
}

// Whether a run from this plant, with these actions, is a part of this past.
pub spec fn Past.leads_on(
  self,
  plan: Layout,
  plant: Plant,
  actions: [TimedAction],
  until: Int,
) -> Bool {
  @is_true()
    and identical(@plan, plan)
    and @has(plant)
    and until <= @end()
    and @has_logged(actions, plant.at, until)
}

// Whether this past has an earlier one's log, but for any origins and grades, and any changes at or
// after a time.
pub spec fn Past.amends(self, earlier: Past, changed: Int) -> Bool {
  @is_true()
    and identical(@plan, earlier.plan)
    and @end() <= earlier.end()
    and @moves_same_ore_as(earlier, changed)
}

// Whether two logs are the same before a time, but for their loads' origins and grades.
pub spec fn Past.moves_same_ore_as(self, other: Past, until: Int) -> Bool {
  every at in @plan.start..until {
    actions_move_same_ore(logged_at(@log, at), logged_at(other.log, at))
  }
}

// ## Lemmas

// These two show that every log has a true past, for as long as its run doesn't panic. Otherwise
// the claims about one could be empty.
pub proof fn a_past_begins(plan: Layout, log: List<TimedAction>) {
  claim if first_state(plan) is some(first) { Past { plan, log, states: [first] }.is_true() }
}

pub proof fn a_past_goes_on(past: Past, last: Plant) {
  require past.is_true(),
    past.states.size < 1 << 40,
    identical(last, past.state(past.end())),
    last.fits(past.plan)
  claim if next_state(last, past.plan, logged_at(past.log, past.end())) returns some(next) {
    Past { ..past, states: past.states + [next] }.is_true()
  }
}

pub proof fn states_are_on_time(past: Past, at: Int) {
  require past.is_true(), past.plan.start <= at <= past.end()
  claim past.state(at).at == at and past.state(at).fits(past.plan)
  decreases at - past.plan.start

  if at > past.plan.start { states_are_on_time(past, at - 1) }
}

pub proof fn each_state_follows(past: Past, at: Int) {
  require past.is_true(), past.plan.start <= at < past.end()
  claim past.state(at).fits(past.plan) and past.state(at + 1).fits(past.plan)
  claim past.state(at + 1).follows(past.state(at), past.plan, logged_at(past.log, at))
}

// The plant at one time depends only on what's logged before it, and on no origin or grade.
pub proof fn same_ore_gives_same_state(one: Past, other: Past, at: Int) {
  require one.is_true(), other.is_true(), identical(one.plan, other.plan)
  require one.plan.start <= at <= min(one.end(), other.end())
  require one.moves_same_ore_as(other, at)
  claim identical(one.state(at), other.state(at))
  decreases at - one.plan.start

  if at > one.plan.start {
    same_ore_gives_same_state(one, other, at - 1)
    plant.same_ore_gives_same_second(
      one.state(at - 1),
      one.plan,
      logged_at(one.log, at - 1),
      logged_at(other.log, at - 1),
    )
  }
}

// In a list that's in order of time, one second's actions are all together.
pub proof fn one_second_is_a_range(actions: [TimedAction], first: Int, end: Int, at: Int) {
  require 0 <= first <= end <= actions.size
  require every i, timed in actions { (timed.at == at) == (first <= i < end) }
  claim logged_at(actions, at) == actions[first..end]

  filter_none(actions[..first], timed => timed.at == at)
  filter_all(actions[first..end], timed => timed.at == at)
}
