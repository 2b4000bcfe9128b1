// Follows a sample backward through the plant, a second at a time, until its parts have gone back
// into the trucks that brought them.
part undo, sweep, skip, plain, proofs/route, proofs/skip

import ./amounts { Mass, Second }
import ./blend { Blend, Credit, Division }
import ./dye { Dye, Parts, is_portion, portion, whole }
import ./entries
import ./film { Film, Movement, movement_until }
import ./findings { Findings }
import ./layout { Kind, Layout, Unit }
import ./past as history { Past, logged_at }
import ./plant { Plant, UnitState, correction_of, tipped_into, total_through }
import ./route {
  Goal, could_reach, could_supply, kind_of, mixes, progress, way_from, way_on_landing,
  way_once_corrected,
}
import ./spot { Spot }
import ./stay { Stay, depth_after }

// A tank never quite gives up the last of any ore, so the search ends when this little is left.
const negligible = whole / 1_000_000

pub type Trail {
  pub readonly at: Second,
  sampled_at: Second,
  dyes: List<Dye>,        // One for each unit.
  returned: List<Parts>,  // What's on its way back through each link, partway through a second.
  credits: List<Credit> = [],
  unlogged: Parts = 0,
  surplus: Parts = 0,
  swept: Parts = 0,  // What sweeps have given up.
  in_plant: Parts = whole,
}

// Whether each part of the sample is in just one place.
spec fn Trail.adds_up(self, plan: Layout) -> Bool {
  @dyes.size == plan.units.size
    and @returned.size == plan.links.size
    and @in_plant == @dyes.sum(dye => dye.parts) + @returned.sum()
    and @credits.sum(credit => credit.parts) + @unlogged + @surplus + @swept + @in_plant == whole
    and @swept <= negligible
}

// The same, between seconds.
pub spec fn Trail.is_whole(self, plan: Layout) -> Bool {
  @adds_up(plan) and every parts in @returned { parts == 0 }
}

// Whether a unit has the whole sample, with just this much ore ahead of it.
spec fn is_taken_behind(dye: Dye, ahead: Int) -> Bool {
  dye.parts == whole and (dye.is_mixed or (dye.lead() == ahead and dye.depth() == ahead + 1))
}

// Takes a sample from the plant as it stands.
pub fn Trail.new(plan: Layout, plant: Plant, spot: Spot) -> Trail {
  claim result.is_whole(plan) and result.at == plant.at and result.surplus == 0
  claim if plant.fits(plan) { result.is_just_taken(plan, plant, spot) }

  // A sample only starts out as unlogged if the log has no ore at its spot. Otherwise it's in the
  // ore that's there.
  claim match spot.mass_ahead(plan, plant) {
    none => result.unlogged == whole
    some(mass) => result.dyes.get(spot.unit) is some(dye) and is_taken_behind(dye, mass)
  }

  ahead = spot.mass_ahead(plan, plant)
  var dyes = List<Dye>()
  for index, unit in plan.units {
    invariant if plant.fits(plan) {
      every i, dye in dyes { is_first_dye(dye, plan, plant, spot, i) }
    }

    invariant if index > spot.unit and ahead is some(mass) {
      dyes.get(spot.unit) is some(dye) and is_taken_behind(dye, mass)
    }

    invariant dyes.sum(dye => dye.parts)
      == if index > spot.unit and ahead is not none { whole } else { 0 }

    var dye = Dye(is_mixed: unit.kind.is_mixed())
    level = plant.level(index)
    if index == spot.unit and ahead is some(mass) {
      dye.put_back(level - mass - 1, 0)
      dye.put_back(1, whole)
      dye.put_back(mass, 0)
    } else {
      dye.put_back(level, 0)
    }

    dyes.push(dye)
  }

  var trail = Trail {
    at: plant.at,
    sampled_at: plant.at,
    dyes,
    returned: List.filled(plan.links.size, Parts(0)),
  }

  if ahead is none { trail.mark_unlogged(whole) }
  trail
}

pub fn Trail.is_finished(self) -> Bool { @in_plant + @swept <= negligible }

// Goes back through a film that ends where the trail has got to.
pub fn Trail.rewind(edit self, plan: Layout, film: Film) {
  require film.until == @at
  proved require @is_whole(plan)
  claim @is_whole(plan) and (@is_finished() or @at == min(film.from, film.until))
  claim every past: Past {
    if identical(past.plan, plan) and film.shows(past) {
      identical(end_of_search(past, self), end_of_search(past, old self))
    }
  }

  var tips_end = film.tips.size
  while @at > film.from and not @is_finished() {
    invariant @is_whole(plan)
      and min(film.from, film.until) <= @at <= film.until
      and entries.begins_second(film.tips, tips_end, @at)
    invariant every past: Past {
      if identical(past.plan, plan) and film.shows(past) {
        identical(end_of_search(past, self), end_of_search(past, old self))
      }
    }

    movement = film.movement(plan, @at - 1, tips_end)
    @step_back(plan, movement)
    tips_end -= movement.tips.size
  }
}

// Goes back one second.
fn Trail.step_back(edit self, plan: Layout, movement: Movement) {
  proved require @is_whole(plan)
  claim @is_whole(plan) and @at == old @at - 1
  claim @undoes(old self, plan, movement)

  // If the sample lay still in this second, the ore around it is all that changes.
  claim if (old self).is_still(plan, movement) { @has_shifted(old self, movement) }

  @undo_second(plan, movement)
  if @is_sweep_due() { @sweep(plan) }
}

fn Trail.mark_unlogged(edit self, parts: Parts) {
  @unlogged += parts
  @in_plant -= parts
}

pub fn Trail.findings(self, plan: Layout) -> Findings {
  require @is_finished() or @at == plan.start
  proved require @is_whole(plan)

  // Ore is only opening stock if it was followed back to the start, and at most a millionth of the
  // sample isn't followed to the end.
  claim result.credits == @credits and result.unlogged == @unlogged and result.surplus == @surplus
  claim result.opening == if @at == plan.start { @in_plant } else { 0 }
  claim result.opening + result.unfollowed == @in_plant + @swept
    and result.unfollowed * 1_000_000 <= whole

  left = @dyes.sum(dye => dye.parts)
  Findings {
    credits: @credits,
    opening: if @at == plan.start { left } else { 0 },
    unlogged: @unlogged,
    surplus: @surplus,
    unfollowed: @swept + if @at == plan.start { 0 } else { left },
  }
}
