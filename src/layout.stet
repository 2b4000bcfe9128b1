// The plant's units and the links between them, as the operator's JSON file describes them.
import json { Json }
import ./amounts { Mass, Meters, Name, Second, Stock }
import ./rejection { Rejection }

pub const max_units = 100
pub const max_links = 200

// ## The file

pub data PlantFile is Json { start: Text, units: List<UnitFile> }

pub type UnitFile = belt(BeltFile) | bin(VesselFile) | tank(VesselFile) | exit(ExitFile)
pub UnitFile is Json { tag = :member("kind") }

pub data BeltFile { name: Name, meters: Meters, to: Name }
pub data ExitFile { name: Name }
pub data OverflowFile { above_tons: Stock, to: Name }

pub data VesselFile {
  name: Name,
  opening_tons: Stock = 0,
  metered_to: List<Name> = [],
  overflow: OverflowFile? = none,
}

fn UnitFile.name(self) -> Name {
  match self {
    :belt(belt) => belt.name
    :bin(vessel) | :tank(vessel) => vessel.name
    :exit(exit) => exit.name
  }
}

// ## The layout

// An exit is where ore leaves the plant. It holds only what arrived in the last second.
pub type Kind = belt(centimeters: Size) | bin | tank | exit

// What decides how much ore goes through a link.
pub type Drive =
  | head                   // All that reaches the end of a belt.
  | meter                  // The logged flow rate.
  | overflow(above: Mass)  // All that's over a level, once the meters have had theirs.

// Units and links refer to each other by their positions in the Layout's lists.
pub data Link { from: Size, to: Size, drive: Drive }

// `opening` is the ore that the unit held at the start. An overflow is the last of the outlets.
pub data Unit {
  name: Name,
  kind: Kind,
  opening: Mass = 0,
  inlets: List<Size> = [],
  outlets: List<Size> = [],
}

pub type Layout {
  pub readonly start: Second,  // When the log begins. Nothing moves until it's logged as moving.
  pub readonly units: List<Unit> = [],
  pub readonly links: List<Link> = [],
}

pub data Mistake { message: Text }

pub fn Layout.from_file(file: PlantFile) -> Layout fails Mistake {
  start = amounts.parse_second(file.start)
    else fail Mistake { message: "start must be a time such as 2027-01-01T00:00:00Z" }
  if file.units.size > max_units { fail Mistake { message: "there are over {max_units} units" } }

  var layout = Layout { start }
  for unit in file.units { layout.add_unit(unit) }
  for from, unit in file.units { layout.add_outlets(from, unit) }

  layout
}

fn Layout.find(self, name: Str) -> Size? { @units.find_where(unit => unit.name == name) }

pub fn Layout.unit_named(self, name: Name) -> Size fails Rejection {
  @find(name) else fail :no_unit(name)
}

pub fn Layout.belt_named(self, name: Name) -> Size fails Rejection {
  unit = @unit_named(name)
  if @units[unit].kind is not :belt(_) { fail :not_a_belt(name) }
  unit
}

// Returns the position of a link.
pub fn Layout.meter_between(self, from: Name, to: Name) -> Size fails Rejection {
  link = Link { from: @unit_named(from), to: @unit_named(to), drive: :meter }
  @links.find(link) else fail :no_meter(from, to)
}

fn Layout.add_unit(edit self, file: UnitFile) fails Mistake {
  name = file.name()
  if @find(name) is not none { fail Mistake { message: "two units are named {name}" } }
  @units.push(match file {
    :belt(belt) => {
      if belt.meters == 0 { fail Mistake { message: "{name} has no length" } }
      Unit { name, kind: :belt(belt.meters.units) }
    }
    :bin(vessel) => Unit { name, kind: :bin, opening: amounts.mass_of(vessel.opening_tons) }
    :tank(vessel) => Unit { name, kind: :tank, opening: amounts.mass_of(vessel.opening_tons) }
    :exit(_) => Unit { name, kind: :exit }
  })
}

fn Layout.add_outlets(edit self, from: Size, file: UnitFile) fails Mistake {
  match file {
    :belt(belt) => @add_link(from, belt.to, :head)
    :bin(vessel) | :tank(vessel) => {
      for to in vessel.metered_to { @add_link(from, to, :meter) }
      if vessel.overflow is some(overflow) {
        @add_link(from, overflow.to, :overflow(amounts.mass_of(overflow.above_tons)))
      }
    }
    :exit(_) => {}
  }
}

// Links may form loops, as when a cyclone returns coarse ore to its mill.
fn Layout.add_link(edit self, from: Size, to_name: Name, drive: Drive) fails Mistake {
  name = @units[from].name
  to = @find(to_name) else fail Mistake { message: "{name} feeds {to_name}, which isn't a unit" }
  if to == from { fail Mistake { message: "{name} feeds itself" } }

  link = Link { from, to, drive }
  if @links.has(link) {
    fail Mistake { message: "{name} has two meters to {to_name}" }
  }

  if @links.size >= max_links { fail Mistake { message: "there are over {max_links} links" } }

  @units[from].outlets.push(@links.size)
  @units[to].inlets.push(@links.size)
  @links.push(link)
}
