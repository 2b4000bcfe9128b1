// Traces samples in a log of any length. It keeps the plant's state at regular checkpoints, so that
// a search only replays the time that it goes back through, and holds one interval's film at once.
import ./amounts { Second }
import ./entries { TimedAction }
import ./layout { Layout }
import ./plant { Plant }
import ./trail { Film, Findings, Spot, Trail }

// Checkpoint i is the plant after i intervals.
pub type Tracer { plan: Layout, interval: Int, checkpoints: List<Plant> } where interval > 0
  claim every plant in @checkpoints { plant.fits(@plan) }

pub fn Tracer.new(plan: Layout, interval: Int) -> Tracer {
  Tracer { plan, interval, checkpoints: [Plant(plan)] }
}

// Call this when the log has changed at or after a time.
pub fn Tracer.forget_after(edit self, changed: Second) {
  @checkpoints.truncate(@checkpoint_at_or_before(max(changed, @plan.start)) + 1)
}

// `read_log` returns the actions from one time until just before another, in order.
pub fn Tracer.trace<E: Copy>(
  edit self,
  spot: Spot,
  at: Second,
  read_log: fn(Second, Second) -> List<TimedAction> fails E,
) -> Findings fails E {
  require at >= @plan.start

  var index = @checkpoint_at_or_before(at)
  while @checkpoints.size <= index {
    var plant = copy @checkpoints[@checkpoints.size - 1]
    until = plant.at + @interval
    plant.run(@plan, read_log(plant.at, until), until)
    @checkpoints.push(plant)
  }

  (latest, sampled) = @replay(index, at, read_log)
  var trail = Trail(@plan, sampled, spot)
  trail.rewind(@plan, latest)
  while index > 0 and not trail.is_finished() {
    invariant trail.is_whole(@plan)

    index -= 1
    (film, _) = @replay(index, @checkpoints[index + 1].at, read_log)
    trail.rewind(@plan, film)
  }

  trail.findings(@plan)
}

fn Tracer.checkpoint_at_or_before(self, at: Second) -> Size { (at - @plan.start) / @interval }

// Returns the film from a checkpoint until a time, and the plant at that time.
fn Tracer.replay<E: Copy>(
  self,
  index: Size,
  until: Second,
  read_log: fn(Second, Second) -> List<TimedAction> fails E,
) -> (Film, Plant) fails E {
  var plant = copy @checkpoints[index]
  film = Film.record(edit plant, @plan, read_log(plant.at, until), until)
  (film, plant)
}
