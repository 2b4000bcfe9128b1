// Gives up on the last few parts of a sample in a unit. A tank never quite loses those, so they'd
// seem to be on the move for as long as other ore lay in a bin, and no time could be skipped.
part of trail

// These are seconds that a search has gone back.
const first_sweep = 24 * 3_600
const between_sweeps = 3_600

// The most that a sweep gives up in one unit.
const billionth = whole / 1_000_000_000

fn Trail.is_sweep_due(self) -> Bool {
  age = @sampled_at - @at
  age >= first_sweep and age % between_sweeps == 0
}

// Whether a unit has so few parts that a sweep would give them up. The limit starts at a billionth,
// and shrinks with what's left of the negligible millionth, so that never runs out.
fn Trail.is_faint(self, parts: Parts) -> Bool {
  0 < parts <= (negligible - @swept) / (negligible / billionth)
}

fn Trail.sweep(edit self, plan: Layout) {
  proved require @is_whole(plan)
  claim @is_whole(plan)
  claim identical(self, Trail { ..old self, dyes: @dyes, swept: @swept, in_plant: @in_plant })

  claim if every dye in old @dyes { not (old self).is_faint(dye.parts) } {
    identical(self, old self)
  }

  // A unit keeps all of its parts, unless it has at most a billionth of the sample.
  claim every index, dye in @dyes {
    was = (old @dyes)[index]
    identical(dye, was)
      or (was.parts * 1_000_000_000 <= whole
        and dye.parts == 0
        and dye.mass == was.mass
        and dye.is_mixed == was.is_mixed)
  }

  for index in 0..@dyes.size {
    if not @is_faint(@dyes[index].parts) { continue }
    parts = @dyes[index].wash_out()
    @swept += parts
    @in_plant -= parts
  }
}
