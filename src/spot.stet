// Where in the plant a sample is taken, and which ore lies there.
import ./amounts { Mass, Meters, Name }
import ./layout { Layout }
import ./plant { Plant }
import ./rejection { Rejection }

// On a belt, `position` is in centimeters from the tail. In a bin, a sample is taken at the outlet.
pub data Spot { unit: Size, position: Size = 0 }

// A sample from a belt is taken at its head, unless it has a position.
pub fn Spot.find(plan: Layout, place: Name, meters: Meters?) -> Spot fails Rejection {
  claim if succeeds {
    plan.is_named(result.unit, place)
      and if plan.units[result.unit].kind is :belt(length) {
        result.position <= length and result.position == (meters?.units else length)
      } else {
        meters is none
      }
  }

  unit = plan.unit_named(place)
  :belt(length) = plan.units[unit].kind else {
    if meters is not none { fail :not_a_belt(place) }
    return Spot { unit }
  }

  position = meters?.units else length
  if position > length { fail :off_belt(place) }
  Spot { unit, position }
}

// Returns how much of the unit's ore will leave before the sample would have, or none if the log
// has no ore at that spot.
pub fn Spot.mass_ahead(self, plan: Layout, plant: Plant) -> Mass? {
  // Ore is found wherever the log has some, and none that has gone past the spot is taken for it.
  claim if plant.fits(plan) and plant.units.get(@unit) is some(state) {
    match (state.belt, result) {
      (some(conveyor), some(ahead)) =>
        conveyor.has_ore_at(@position) and ahead >= conveyor.must_fall(conveyor.length - @position)
      (some(conveyor), none) => not conveyor.has_ore_at(@position)
      (none, some(ahead)) => state.level > 0 and ahead == 0
      (none, none) => state.level == 0
    }
  }

  match plan.units[@unit].kind {
    :belt(_) => plant.belt(@unit).mass_ahead_of(@position)
    :bin | :tank | :exit => if plant.level(@unit) > 0 { 0 } else { none }
  }
}
