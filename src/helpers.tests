// Helpers that several modules' tests share.
import ./amounts { Grade, Meters, Name, Rate, Second, Speed, Stock, Tons }
import ./entries { Entry, Load, Measurement, TimedAction }
import ./layout { BeltFile, ExitFile, Layout, OverflowFile, PlantFile, UnitFile, VesselFile }

// With so few values, generated steps often name the same thing.
pub type Few = Int where 0 <= it <= 3

// Builds a plant, and adds an exit named "out".
pub fn layout_of(units: [UnitFile], start: Second = 0) -> Layout {
  all = copy units + [UnitFile.exit(ExitFile { name: "out" })]
  Layout.from_file(PlantFile { start: "{Moment.from_seconds(start)}", units: all })
}

pub fn conveyor(name: Name, meters: Meters, to: Name) -> UnitFile {
  :belt(BeltFile { name, meters, to })
}

pub fn bin(
  name: Name,
  metered_to: [Name],
  opening_tons: Stock = 0,
  overflow: OverflowFile? = none,
) -> UnitFile {
  :bin(VesselFile { name, metered_to, opening_tons, overflow })
}

pub fn tank(
  name: Name,
  metered_to: [Name],
  opening_tons: Stock = 0,
  overflow: OverflowFile? = none,
) -> UnitFile {
  :tank(VesselFile { name, metered_to, opening_tons, overflow })
}

pub fn above(tons: Stock, to: Name) -> OverflowFile { OverflowFile { above_tons: tons, to } }

pub fn tip(at: Second, ticket: Name, place: Name, tons: Tons, grade: Grade? = 1) -> Entry {
  Entry { at, event: :tip(Load { ticket, place, tons, grade, origin: "pit" }) }
}

pub fn speed(at: Second, name: Name, meters_a_second: Speed) -> Entry {
  Entry { at, event: :speed(name, meters_a_second) }
}

// A rate of 3600 is one ton a second.
pub fn flow(at: Second, from: Name, to: Name, rate: Rate) -> Entry {
  Entry { at, event: :flow(from, to, rate) }
}

pub fn measured(at: Second, place: Name, tons: Stock, margin: Stock = 0) -> Entry {
  Entry { at, event: :stock(place, Measurement { tons, margin }) }
}

pub fn actions_of(plan: Layout, log: [Entry]) -> List<TimedAction> {
  log
    .map(entry => TimedAction { at: entry.at, action: entry.event.action_in(plan) })
    .sorted_by(timed => timed.at)
}
