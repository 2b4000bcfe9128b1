// Traces samples in a log of any length. It keeps the plant's state at regular checkpoints, so that
// a search only replays the intervals in which the sample's ore went from one place to another, and
// holds one interval's film at once. A balance starts from a checkpoint too, and replays its
// period.
import ./amounts { Second }
import ./balance { Balance, Period }
import ./entries { TimedAction }
import ./film { Film }
import ./findings { Findings }
import ./layout { Layout }
import ./past as history { Past }
import ./plant { Plant }
import ./route { Goal, could_supply }
import ./spot { Spot }
import ./stay { Stay }
import ./trail {
  Trail, end_of_search, first_trail, last_findings, no_load_is_found_early, plain_answer,
}

// Checkpoint i is the plant after i intervals, and `stays[i]` is the ore that stayed until the
// next.
pub type Tracer { plan: Layout, interval: Int, checkpoints: List<Plant>, stays: List<List<Stay>> }
  where interval > 0
  claim @checkpoints.size == @stays.size + 1
  claim every i, plant in @checkpoints {
    plant.fits(@plan) and plant.at == @plan.start + i * @interval
  }

// Whether each checkpoint is what a run from the start would give, for the log of this past.
spec fn Tracer.is_current(self, past: Past) -> Bool {
  past.is_true()
    and identical(past.plan, @plan)
    and every plant in @checkpoints { plant.at > past.end() or past.has(plant) }
    and every i, stays in @stays {
      (from, until) = (@checkpoints[i].at, @checkpoints[i + 1].at)
      until > past.end() or stay.are_true(stays, past, from, until)
    }
}

// Whether every read of the log so far has agreed with this past.
spec fn is_read_from(past: Past) -> Bool {
  every fetch(from, until, _) returned actions { past.has_logged(actions, from, until) }
}

pub fn Tracer.new(plan: Layout, interval: Int) -> Tracer {
  claim every past: Past {
    if past.is_true() and identical(past.plan, plan) { result.is_current(past) }
  }

  Tracer { plan, interval, checkpoints: [Plant(plan)], stays: [] }
}

// Call this when the log has changed at or after a time, in more than an origin or a grade.
pub fn Tracer.forget_after(edit self, changed: Second) {
  // Whatever the change was, the checkpoints that are left are right for the new log.
  claim every was: Past {
    every now: Past {
      if (old self).is_current(was) and now.amends(was, changed) { @is_current(now) }
    }
  }

  // No more are forgotten than have to be.
  claim every i, plant in old @checkpoints { plant.at > changed or i < @checkpoints.size }

  last = @checkpoint_at_or_before(max(changed, @plan.start))
  @checkpoints.truncate(last + 1)
  @stays.truncate(last)
  prove every was: Past {
    every now: Past {
      every plant in @checkpoints {
        if (old self).is_current(was) and now.amends(was, changed) and plant.at <= now.end() {
          now.has(plant)
        }
      }
    }
  } by {
    history.same_ore_gives_same_state(now, was, plant.at)
  }

  prove every was: Past {
    every now: Past {
      every i, stays in @stays {
        if (old self).is_current(was)
            and now.amends(was, changed)
            and @checkpoints[i + 1].at <= now.end() {
          stay.are_true(stays, now, @checkpoints[i].at, @checkpoints[i + 1].at)
        }
      }
    }
  } by {
    stay.same_ore_gives_same_stays(stays, now, was, @checkpoints[i].at, @checkpoints[i + 1].at)
  }
}

// `read_log` returns the actions from one time until just before another, in order.
pub fn Tracer.trace<E: Copy>(
  edit self,
  spot: Spot,
  at: Second,
  read_log: fn(Second, Second) -> List<TimedAction> fails E,
) -> Findings fails E {
  require at >= @plan.start

  // The checkpoints stay right, even if a read fails.
  claim every past: Past {
    if (old self).is_current(past) and is_read_from(past) { @is_current(past) }
  }

  // The answer is the one that a search with no checkpoints gives.
  claim every past: Past {
    if succeeds and (old self).is_current(past) and is_read_from(past) and at <= past.end() {
      plain_answer(past, spot, at) == result
    }
  }

  // Each load that it finds is in the log, and could have got to the sample in time.
  claim every past: Past {
    if succeeds and (old self).is_current(past) and is_read_from(past) and at <= past.end() {
      every credit in result.credits { could_supply(past, credit.load, Goal { spot, at }) }
    }
  } by {
    no_load_is_found_early(past, spot, at)
  }

  var index = @checkpoint_at_or_before(at)
  @add_checkpoints(index, read_log)

  (latest, sampled) = @replay(index, at, read_log)
  var trail = Trail(@plan, sampled, spot)
  spec sample = trail
  trail.rewind(@plan, latest)
  while index > 0 and not trail.is_finished() {
    invariant every past: Past {
      if (old self).is_current(past) and is_read_from(past) {
        @is_current(past)
          and (at > past.end()
            or (past.has(sampled)
              and identical(end_of_search(past, trail), end_of_search(past, sample))))
      }
    }

    invariant @checkpoints[index].at <= at

    index -= 1
    if trail.lies_still(@stays[index]) {
      trail.skip(@plan, @checkpoints[index], @checkpoints[index + 1], @stays[index])
    } else {
      (film, _) = @replay(index, @checkpoints[index + 1].at, read_log)
      trail.rewind(@plan, film)
    }
  }

  findings = trail.findings(@plan)
  prove identical(last_findings(trail, @plan), some(findings))

  findings
}

// `read_log` is as for `trace`.
pub fn Tracer.balance<E: Copy>(
  edit self,
  period: Period,
  read_log: fn(Second, Second) -> List<TimedAction> fails E,
) -> Balance fails E {
  require period.from >= @plan.start

  // The checkpoints stay right, even if a read fails.
  claim every past: Past {
    if (old self).is_current(past) and is_read_from(past) { @is_current(past) }
  }

  // Each figure is what one run from the start gives.
  claim every past: Past {
    if succeeds and (old self).is_current(past) and is_read_from(past) and period.to < past.end() {
      result.is_true_of(past, period)
    }
  }

  index = @checkpoint_at_or_before(period.from)
  @add_checkpoints(index, read_log)

  var plant = copy @checkpoints[index], totals = Balance(0)
  while plant.at <= period.to {
    invariant every past: Past {
      if (old self).is_current(past) and is_read_from(past) and period.to < past.end() {
        past.has(plant) and totals.keeps_up(past, period, plant.at)
      }
    }

    until = min(plant.at + @interval, period.to + 1)
    totals.tally(period, edit plant, @plan, fetch(plant.at, until, read_log), until)
  }

  totals
}

// Runs on from the last checkpoint, until there's one at `index`.
fn Tracer.add_checkpoints<E: Copy>(
  edit self,
  index: Size,
  read_log: fn(Second, Second) -> List<TimedAction> fails E,
) fails E {
  claim identical(@plan, old @plan) and @interval == old @interval
  claim if succeeds { index < @checkpoints.size }
  claim every past: Past {
    if (old self).is_current(past) and is_read_from(past) { @is_current(past) }
  }

  while @checkpoints.size <= index {
    var plant = copy @checkpoints[@checkpoints.size - 1]
    until = plant.at + @interval
    @stays.push(plant.run(@plan, fetch(plant.at, until, read_log), until))
    @checkpoints.push(plant)
  }
}

// Every read goes through here, so that claims can name it.
fn fetch<E: Copy>(
  from: Second,
  until: Second,
  read_log: fn(Second, Second) -> List<TimedAction> fails E,
) -> List<TimedAction> fails E {
  read_log(from, until)
}

fn Tracer.checkpoint_at_or_before(self, at: Second) -> Size { (at - @plan.start) / @interval }

// Returns the film from a checkpoint until a time, and the plant at that time.
fn Tracer.replay<E: Copy>(
  self,
  index: Size,
  until: Second,
  read_log: fn(Second, Second) -> List<TimedAction> fails E,
) -> (Film, Plant) fails E {
  claim if succeeds {
    result.0.from == @checkpoints[index].at and result.0.until == until and result.1.at == until
  }

  claim every past: Past {
    if succeeds and @is_current(past) and is_read_from(past) and until <= past.end() {
      result.0.shows(past) and past.has(result.1)
    }
  }

  var plant = copy @checkpoints[index]
  film = Film.record(edit plant, @plan, fetch(plant.at, until, read_log), until)
  (film, plant)
}
