// Follows a sample backward through the plant, a second at a time, until its parts have gone back
// into the trucks that brought them.
import ./amounts { Mass, Meters, Name, Second }
import ./dye { Dye, Parts, portion, whole }
import ./entries { Load, TimedAction }
import ./layout { Layout, Unit }
import ./plant { Plant }
import ./rejection { Rejection }

// A tank never quite gives up the last of any ore, so the search ends when this little is left.
const negligible = whole / 1_000_000

// Where a sample is taken. On a belt, `position` is in centimeters from the tail. In a bin it's
// taken at the outlet.
pub data Spot { unit: Size, position: Size = 0 }

// A sample from a belt is taken at its head, unless it has a position.
pub fn Spot.find(plan: Layout, place: Name, meters: Meters?) -> Spot fails Rejection {
  unit = plan.unit_named(place)
  :belt(length) = plan.units[unit].kind else {
    if meters is not none { fail :not_a_belt(place) }
    return Spot { unit }
  }

  position = meters?.units else length
  if position > length { fail :off_belt(place) }
  Spot { unit, position }
}

pub data Credit { load: Load, parts: Parts }

// Where each part of a sample came from.
pub data Findings {
  credits: List<Credit>,
  opening: Parts,   // It was in the plant before the log began.
  unlogged: Parts,  // It was seen where the log has no ore.
  faint: Parts,     // It's too little to follow further.
} where credits.sum(credit => credit.parts) + opening + unlogged + faint == whole

// ## What happened in a span of time

data Tip { at: Second, unit: Size, load: Load }

// What moved in one second, as a Plant has it.
data Movement { carried: [Mass], drawn: [Mass] }

// `carried` and `drawn` hold each second's Movement in turn.
pub type Film {
  from: Second,
  until: Second,
  carried: List<Mass>,
  drawn: List<Mass>,
  tips: List<Tip>,
}

// Runs the plant up to `until`, and records it.
pub fn Film.record(edit plant: Plant, plan: Layout, actions: [TimedAction], until: Second) -> Film {
  require entries.are_in_order(actions, plant.at, until)
  proved require plant.fits(plan)
  claim plant.fits(plan)

  var film = Film { from: plant.at, until, carried: [], drawn: [], tips: [] }
  var next: Size = 0
  while plant.at < until {
    invariant plant.fits(plan)

    first = next
    next = entries.end_of_second(actions, first, plant.at)
    plant.step(plan, actions[first..next])
    film.carried.extend(plant.carried)
    film.drawn.extend(plant.drawn)
  }

  for timed in actions {
    if timed.action is :tip(unit, load) { film.tips.push(Tip { at: timed.at, unit, load }) }
  }

  film
}

fn Film.movement(self, plan: Layout, at: Second) -> Movement {
  frame = at - @from
  links = plan.links.size
  units = plan.units.size
  Movement {
    carried: @carried[frame * links..(frame + 1) * links],
    drawn: @drawn[frame * units..(frame + 1) * units],
  }
}

// ## The search

pub type Trail {
  at: Second,
  dyes: List<Dye> = [],  // One for each unit.
  credits: List<Credit> = [],
  unlogged: Parts = 0,
  in_plant: Parts = whole,
}

// Takes a sample from the plant as it stands.
pub fn Trail.new(plan: Layout, plant: Plant, spot: Spot) -> Trail {
  var trail = Trail { at: plant.at }
  ahead = mass_ahead_of(plan, plant, spot)
  for index, unit in plan.units {
    var dye = Dye(is_mixed: unit.kind is :tank | :exit)
    level = plant.level(index)
    if index == spot.unit and ahead is some(mass) {
      dye.put_back(level - mass - 1, 0)
      dye.put_back(1, whole)
      dye.put_back(mass, 0)
    } else {
      dye.put_back(level, 0)
    }

    trail.dyes.push(dye)
  }

  if ahead is none { trail.mark_unlogged(whole) }
  trail
}

// Returns how much of the unit's ore will leave before the sample would have, or none if the log
// has no ore at that spot.
fn mass_ahead_of(plan: Layout, plant: Plant, spot: Spot) -> Mass? {
  match plan.units[spot.unit].kind {
    :belt(_) => plant.belt(spot.unit).mass_ahead_of(spot.position)
    :bin | :tank | :exit => if plant.level(spot.unit) > 0 { 0 } else { none }
  }
}

pub fn Trail.is_finished(self) -> Bool { @in_plant <= negligible }

// Goes back through a film that ends where the trail has got to.
pub fn Trail.rewind(edit self, plan: Layout, film: Film) {
  require film.until == @at

  var returned = List.filled(plan.units.size, Parts(0))
  var tips_end = film.tips.size
  while @at > film.from and not @is_finished() {
    @at -= 1
    var tips_start = tips_end
    while tips_start > 0 and film.tips[tips_start - 1].at == @at { tips_start -= 1 }

    movement = film.movement(plan, @at)
    for index, unit in plan.units {
      @undo_arrival(plan, index, unit, movement, film.tips[tips_start..tips_end], edit returned)
    }

    for index, unit in plan.units {
      @undo_discharge(index, unit, movement, replace(edit returned[index], 0))
    }

    tips_end = tips_start
  }
}

// All that lands in a unit in one second is blended, so its parts are divided by weight. A link's
// parts are added to `returned`, for the unit that the link comes from.
fn Trail.undo_arrival(
  edit self,
  plan: Layout,
  index: Size,
  unit: Unit,
  movement: Movement,
  tips: [Tip],
  edit returned: [Parts],
) {
  var mass: Mass = unit.inlets.sum(inlet => movement.carried[inlet])
  for tip in tips {
    if tip.unit == index { mass += amounts.mass_of(tip.load.tons) }
  }

  var parts: Parts = @dyes[index].take_back(mass)
  if parts == 0 { return }

  for inlet in unit.inlets {
    returned[plan.links[inlet].from] += divide_off(edit parts, edit mass, movement.carried[inlet])
  }

  for tip in tips {
    if tip.unit != index { continue }
    credited = divide_off(edit parts, edit mass, amounts.mass_of(tip.load.tons))
    if credited > 0 { @credits.push(Credit { load: tip.load, parts: credited }) }
    @in_plant -= credited
  }
}

// Removes `piece` from some evenly dyed ore, and returns the parts that go with it.
fn divide_off(edit parts: Parts, edit mass: Mass, piece: Mass) -> Parts {
  taken = portion(parts, piece, mass)
  parts -= taken
  mass -= piece
  taken
}

fn Trail.undo_discharge(edit self, index: Size, unit: Unit, movement: Movement, parts: Parts) {
  drawn = movement.drawn[index]
  if parts == 0 { return @dyes[index].put_back(drawn, 0) }

  logged = portion(parts, drawn, unit.outlets.sum(outlet => movement.carried[outlet]))
  @dyes[index].put_back(drawn, logged)
  @mark_unlogged(parts - logged)
}

fn Trail.mark_unlogged(edit self, parts: Parts) {
  @unlogged += parts
  @in_plant -= parts
}

pub fn Trail.findings(self, plan: Layout) -> Findings {
  require @is_finished() or @at == plan.start

  left = @dyes.sum(dye => dye.parts())
  Findings {
    credits: @credits,
    opening: if @at == plan.start { left } else { 0 },
    unlogged: @unlogged,
    faint: if @at == plan.start { 0 } else { left },
  }
}
