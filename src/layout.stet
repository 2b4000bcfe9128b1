// The plant's units and the links between them, as the operator's JSON file describes them.
import json { Json }
import ./amounts { Mass, Meters, Name, Second, Stock }
import ./rejection { Rejection }

pub const max_units = 100
pub const max_links = 200

// ## The file

pub data PlantFile is Json { start: Text, units: List<UnitFile> }

pub type UnitFile = belt(BeltFile) | bin(VesselFile) | tank(VesselFile) | exit(ExitFile)
pub UnitFile is Json { tag = :member("kind") }

pub data BeltFile { name: Name, meters: Meters, to: Name }
pub data ExitFile { name: Name }
pub data OverflowFile { above_tons: Stock, to: Name }

pub data VesselFile {
  name: Name,
  opening_tons: Stock = 0,
  metered_to: List<Name> = [],
  overflow: OverflowFile? = none,
}

fn UnitFile.name(self) -> Name {
  match self {
    :belt(belt) => belt.name
    :bin(vessel) | :tank(vessel) => vessel.name
    :exit(exit) => exit.name
  }
}

// ## The layout

// An exit is where ore leaves the plant. It holds only what arrived in the last second.
pub type Kind = belt(centimeters: Size) | bin | tank | exit

// Whether a unit's ore is all one blend, and so has no order.
pub fn Kind.is_mixed(self) -> Bool { self is :tank | :exit }

// What decides how much ore goes through a link.
pub type Drive =
  | head                   // All that reaches the end of a belt.
  | meter                  // The logged flow rate.
  | overflow(above: Mass)  // All that's over a level, once the meters have had theirs.

// Units and links refer to each other by their positions in the Layout's lists.
pub data Link { from: Size, to: Size, drive: Drive }

// `opening` is the ore that the unit held at the start. An overflow is the last of the outlets.
pub data Unit {
  name: Name,
  kind: Kind,
  opening: Mass = 0,
  inlets: List<Size> = [],
  outlets: List<Size> = [],
}

pub type Layout {
  pub readonly start: Second,  // When the log begins. Nothing moves until it's logged as moving.
  pub readonly units: List<Unit>,
  pub readonly links: List<Link>,
}
  claim are_joined(@units, @links)
  claim every unit in @units { has_fitting_outlets(unit, @links) }

// Whether each unit lists just the links that come to it and those that leave it, each once.
pub spec fn are_joined(units: [Unit], links: [Link]) -> Bool {
  (every at, link in links {
    link.from < units.size
      and units[link.from].outlets.has(at)
      and link.to < units.size
      and units[link.to].inlets.has(at)
  })
    and every index, unit in units {
      (every inlet in unit.inlets { inlet < links.size and links[inlet].to == index })
        and (every outlet in unit.outlets { outlet < links.size and links[outlet].from == index })
        and is_rising(unit.inlets)
        and is_rising(unit.outlets)
    }
}

pub spec fn is_rising(positions: [Size]) -> Bool {
  every j, position in positions {
    every i in 0..j { positions[i] < position }
  }
}

// A belt starts bare and has just its head, and an exit has no outlet.
pub spec fn has_fitting_outlets(unit: Unit, links: [Link]) -> Bool {
  match unit.kind {
    :belt(_) =>
      unit.opening == 0 and unit.outlets.size == 1 and links.get(unit.outlets[0])?.drive == :head
    :exit => unit.outlets.is_empty()
    :bin | :tank => every i, outlet in unit.outlets {
      links.get(outlet) is some(link)
        and (link.drive is :meter or (link.drive is :overflow(_) and i == unit.outlets.size - 1))
    }
  }
}

pub data Mistake { message: Text }

pub fn Layout.from_file(file: PlantFile) -> Layout fails Mistake {
  claim if succeeds {
    result.units.size == file.units.size
      and every i, unit in result.units { is_as_described(unit, file.units[i]) }
  }

  start = amounts.parse_second(file.start)
    else fail Mistake { message: "start must be a time such as 2027-01-01T00:00:00Z" }
  if file.units.size > max_units { fail Mistake { message: "there are over {max_units} units" } }

  var draft = Draft {}
  for unit in file.units {
    invariant every i, added in draft.units {
      is_as_described(added, file.units[i]) and added.outlets.is_empty()
    }

    draft.add_unit(unit)
  }

  for from, unit in file.units {
    invariant every i, added in draft.units {
      if i < from { has_fitting_outlets(added, draft.links) } else { added.outlets.is_empty() }
    }

    draft.add_outlets(from, unit)
  }

  Layout { start, units: draft.units, links: draft.links }
}

fn find(units: [Unit], name: Str) -> Size? { units.find_where(unit => unit.name == name) }

pub spec fn Layout.is_named(self, unit: Int, name: Name) -> Bool { @units.get(unit)?.name == name }

pub fn Layout.unit_named(self, name: Name) -> Size fails Rejection {
  claim succeeds == any unit in @units { unit.name == name }
  claim if succeeds { @is_named(result, name) }

  find(@units, name) else fail :no_unit(name)
}

pub fn Layout.belt_named(self, name: Name) -> Size fails Rejection {
  unit = @unit_named(name)
  if @units[unit].kind is not :belt(_) { fail :not_a_belt(name) }
  unit
}

pub fn Layout.vessel_named(self, name: Name) -> Size fails Rejection {
  unit = @unit_named(name)
  if @units[unit].kind is not :bin | :tank { fail :not_a_vessel(name) }
  unit
}

// Returns the position of a link.
pub fn Layout.meter_between(self, from: Name, to: Name) -> Size fails Rejection {
  link = Link { from: @unit_named(from), to: @unit_named(to), drive: :meter }
  @links.find(link) else fail :no_meter(from, to)
}

// ## Building it

// A layout whose units may not have their outlets yet.
type Draft { units: List<Unit> = [], links: List<Link> = [] }
  claim are_joined(@units, @links)

spec fn is_as_described(unit: Unit, file: UnitFile) -> Bool {
  match file {
    :belt(belt) => unit.kind is :belt(length) and length == belt.meters.units and unit.opening == 0
    :bin(_) => unit.kind is :bin
    :tank(_) => unit.kind is :tank
    :exit(_) => unit.kind is :exit
  }
}

fn Draft.add_unit(edit self, file: UnitFile) fails Mistake {
  name = file.name()
  if find(@units, name) is not none { fail Mistake { message: "two units are named {name}" } }
  @units.push(match file {
    :belt(belt) => {
      if belt.meters == 0 { fail Mistake { message: "{name} has no length" } }
      Unit { name, kind: :belt(belt.meters.units) }
    }
    :bin(vessel) => Unit { name, kind: :bin, opening: amounts.mass_of(vessel.opening_tons) }
    :tank(vessel) => Unit { name, kind: :tank, opening: amounts.mass_of(vessel.opening_tons) }
    :exit(_) => Unit { name, kind: :exit }
  })
}

fn Draft.add_outlets(edit self, from: Size, file: UnitFile) fails Mistake {
  proved require from < @units.size
    and @units[from].outlets.is_empty()
    and is_as_described(@units[from], file)
  claim if succeeds {
    @extends(old self, from) and has_fitting_outlets(@units[from], @links)
  }

  match file {
    :belt(belt) => @add_link(from, belt.to, :head)
    :bin(vessel) | :tank(vessel) => {
      for to in vessel.metered_to {
        invariant every outlet in @units[from].outlets { @links.get(outlet)?.drive == :meter }

        @add_link(from, to, :meter)
      }

      if vessel.overflow is some(overflow) {
        @add_link(from, overflow.to, :overflow(amounts.mass_of(overflow.above_tons)))
      }
    }
    :exit(_) => {}
  }
}

// Whether this is an earlier draft with more links from one unit.
spec fn Draft.extends(self, earlier: Draft, from: Size) -> Bool {
  @units.size == earlier.units.size
    and earlier.links.is_prefix_of(@links)
    and every i, unit in @units {
      unit.kind == earlier.units[i].kind
        and unit.opening == earlier.units[i].opening
        and (i == from or unit.outlets == earlier.units[i].outlets)
    }
}

// Links may form loops, as when a cyclone returns coarse ore to its mill.
fn Draft.add_link(edit self, from: Size, to_name: Name, drive: Drive) fails Mistake {
  claim if succeeds {
    @extends(old self, from)
      and @links.size == old @links.size + 1
      and @links[old @links.size].drive == drive
      and @units[from].outlets == (old @units)[from].outlets + [old @links.size]
  }

  name = @units[from].name
  to = find(@units, to_name)
    else fail Mistake { message: "{name} feeds {to_name}, which isn't a unit" }
  if to == from { fail Mistake { message: "{name} feeds itself" } }

  link = Link { from, to, drive }
  if @links.has(link) {
    fail Mistake { message: "{name} has two meters to {to_name}" }
  }

  if @links.size >= max_links { fail Mistake { message: "there are over {max_links} links" } }

  @units[from].outlets.push(@links.size)
  @units[to].inlets.push(@links.size)
  @links.push(link)
}
