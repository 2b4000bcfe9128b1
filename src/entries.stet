// What the plant's loggers report.
import ./amounts { Grade, Name, Rate, Second, Speed, Stock, Tons }
import ./layout { Layout }
import ./rejection { Rejection }

// A truckload, and where it was tipped. The weighbridge may not know its grade.
pub data Load { ticket: Name, place: Name, tons: Tons, grade: Grade?, origin: Name }

// The lab's grade for a truckload, or none to withdraw it. It has no time and moves no ore, so it
// isn't an Event.
pub data Assay { ticket: Name, grade: Grade? }

// What a bin or a tank held as a second began, give or take a margin.
pub data Measurement { tons: Stock, margin: Stock }

// A speed or a flow holds until the next one for that belt or meter.
pub type Event =
  | tip(Load)
  | speed(belt: Name, speed: Speed)
  | flow(from: Name, to: Name, rate: Rate)
  | stock(place: Name, measurement: Measurement)

// Names what an event is about, for a message.
pub fn Event.place(self) -> Text {
  match self {
    :tip(load) => load.place
    :speed(belt, _) => "the belt {belt}"
    :flow(from, to, _) => "the meter from {from} to {to}"
    :stock(place, _) => "the bin or tank {place}"
  }
}

pub data Entry { at: Second, event: Event }

// Two entries *move the same ore* if the plant runs the same with either, whoever's the ore is and
// whatever its grade. A correction of that kind spoils no checkpoint.
//
// The store's rule and the claims that check this have their own versions, all with `same_ore` in
// their names. Keep those apart from this one, or one slip would change both.
pub fn Entry.moves_same_ore_as(self, other: Entry) -> Bool {
  @at == other.at and match (@event, other.event) {
    (:tip(ours), :tip(theirs)) => ours.place == theirs.place and ours.tons == theirs.tons
    else => @event == other.event
  }
}

// Anything that can be sent to the log.
pub type Submission = entry(Entry) | assay(Assay)

// A submission is first logged as revision 0, and corrected by logging it with a higher one.
pub type Revision = u32

// An event, with its names looked up in the plant's layout.
pub type Action =
  | tip(unit: Size, load: Load)
  | speed(unit: Size, speed: Speed)
  | flow(link: Size, rate: Rate)
  | stock(unit: Size, measurement: Measurement)

pub data TimedAction { at: Second, action: Action }

pub spec fn is_by_time(actions: [TimedAction]) -> Bool {
  every j, timed in actions {
    every i in 0..j { actions[i].at <= timed.at }
  }
}

// Whether each action moves the same ore as the one in its place in the other list.
pub spec fn actions_move_same_ore(ours: [TimedAction], theirs: [TimedAction]) -> Bool {
  ours.size == theirs.size and every i, timed in ours {
    match (timed.action, theirs[i].action) {
      (:tip(unit, load), :tip(place, other)) => unit == place and load.tons == other.tons
      else => timed.action == theirs[i].action
    }
  }
}

// Whether the actions before a position are just those from before a time.
pub spec fn begins_second(actions: [TimedAction], position: Int, at: Int) -> Bool {
  0 <= position <= actions.size and every i, timed in actions { (i < position) == (timed.at < at) }
}

// Whether some actions are in order of time, from one time until just before another.
pub fn are_in_order(actions: [TimedAction], from: Second, until: Second) -> Bool {
  claim result == (is_by_time(actions) and every timed in actions { from <= timed.at < until })

  var earliest = from
  for timed in actions {
    if not (earliest <= timed.at < until) { return false }
    earliest = timed.at
  }

  true
}

pub fn Event.action_in(self, plan: Layout) -> Action fails Rejection {
  // An entry acts on the unit or the meter that it names, with the values that were logged.
  claim if succeeds {
    match (self, result) {
      (:tip(logged), :tip(unit, load)) => plan.is_named(unit, logged.place) and load == logged
      (:speed(belt, logged), :speed(unit, speed)) => plan.is_named(unit, belt) and speed == logged
      (:flow(from, to, logged), :flow(link, rate)) => rate == logged
        and plan.links.get(link) is some(meter)
        and meter.drive is :meter
        and plan.is_named(meter.from, from)
        and plan.is_named(meter.to, to)
      (:stock(place, logged), :stock(unit, measurement)) => measurement == logged
        and plan.is_named(unit, place)
        and plan.units[unit].kind is :bin | :tank
      else => false
    }
  }

  match self {
    :tip(load) => :tip(plan.unit_named(load.place), load)
    :speed(belt, speed) => :speed(plan.belt_named(belt), speed)
    :flow(from, to, rate) => :flow(plan.meter_between(from, to), rate)
    :stock(place, measurement) => :stock(plan.vessel_named(place), measurement)
  }
}
