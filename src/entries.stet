// What the plant's loggers report.
import ./amounts { Grade, Name, Rate, Second, Speed, Tons }
import ./layout { Layout }
import ./rejection { Rejection }

// A truckload, and where it was tipped. It has no grade until it has been assayed.
pub data Load { ticket: Name, place: Name, tons: Tons, grade: Grade?, origin: Name }

// A speed or a flow holds until the next one for that belt or meter.
pub type Event =
  | tip(Load)
  | speed(belt: Name, speed: Speed)
  | flow(from: Name, to: Name, rate: Rate)

// Names what an event is about, for a message.
pub fn Event.place(self) -> Text {
  match self {
    :tip(load) => load.place
    :speed(belt, _) => "the belt {belt}"
    :flow(from, to, _) => "the meter from {from} to {to}"
  }
}

pub data Entry { at: Second, event: Event }

// An entry is first logged as revision 0, and corrected by logging it with a higher one.
pub type Revision = u32

// An event, with its names looked up in the plant's layout.
pub type Action =
  | tip(unit: Size, load: Load)
  | speed(unit: Size, speed: Speed)
  | flow(link: Size, rate: Rate)

pub data TimedAction { at: Second, action: Action }

pub fn Event.action_in(self, plant: Layout) -> Action fails Rejection {
  match self {
    :tip(load) => :tip(plant.unit_named(load.place), load)
    :speed(belt, speed) => :speed(plant.belt_named(belt), speed)
    :flow(from, to, rate) => :flow(plant.meter_between(from, to), rate)
  }
}
