// Where the ore is on a belt. Distances are in centimeters. Ore's position comes from how far the
// belt has moved, and never from the time, which is why a stop or a change of speed can't upset it.
import ./amounts { Mass }

// Ore that's spread evenly over a part of the belt. Its front edge was at the tail when the
// odometer read `boarded`.
data Stretch { boarded: Size, length: Int, mass: Mass } where length > 0 and mass > 0

pub type Belt {
  pub readonly length: Size,
  pub readonly odometer: Size = 0,
  pile: Mass = 0,                       // Ore that has landed on the tail, and not yet moved.
  stretches: Deque<Stretch> = Deque(),  // The one nearest the head is first.
}
  // All of the ore lies between the tail and the head, so none stays on once it has gone the whole
  // way. No stretch overlaps or overtakes another.
  claim every stretch in @stretches {
    @odometer - @length <= stretch.boarded and stretch.boarded + stretch.length <= @odometer
  }
  claim is_in_line(@stretches.items())

pub fn Belt.new(length: Size) -> Belt {
  claim result.length == length and result.load() == 0

  Belt { length }
}

spec fn is_in_line(stretches: [Stretch]) -> Bool {
  every j, behind in stretches {
    every i in 0..j { stretches[i].boarded + stretches[i].length <= behind.boarded }
  }
}

spec fn total(stretches: [Stretch]) -> Int { stretches.sum(stretch => stretch.mass) }

// The ore in those stretches that boarded before the odometer showed a reading.
spec fn boarded_before(stretches: [Stretch], reading: Int) -> Int {
  stretches.sum(stretch => if stretch.boarded < reading { stretch.mass } else { 0 })
}

// The same, of those that had boarded from end to end.
spec fn wholly_boarded_by(stretches: [Stretch], reading: Int) -> Int {
  stretches.sum(stretch => if stretch.boarded + stretch.length <= reading {
    stretch.mass
  } else {
    0
  })
}

pub spec fn Belt.load(self) -> Int { @pile + total(@stretches.items()) }

// The ore in those stretches that the belt will have carried over `distance`, once it has made a
// move of `next_move`.
spec fn Belt.carried_over(self, distance: Int, next_move: Int) -> Int {
  boarded_before(@stretches.items(), @odometer + next_move - distance)
    + if next_move > distance { @pile } else { 0 }
}

// The most ore that can fall off in a move, and the least that must. They differ only by the
// stretch that the move leaves lying across the head.
pub spec fn Belt.may_fall(self, distance: Int) -> Int {
  claim 0 <= result <= @load() and (distance > 0 or result == 0)

  @carried_over(@length, distance)
}

pub spec fn Belt.must_fall(self, distance: Int) -> Int {
  wholly_boarded_by(@stretches.items(), @odometer + distance - @length)
}

pub fn Belt.receive(edit self, mass: Mass) {
  claim @lies_as(old self) and @load() == old @load() + mass

  @pile += mass
}

// Whether this is an earlier belt after a move in which `fallen` left its head. Ore may have landed
// on its tail since.
pub spec fn Belt.has_moved(self, earlier: Belt, distance: Int, fallen: Int) -> Bool {
  @length == earlier.length
    and @odometer == earlier.odometer + distance
    and (distance > 0 or (fallen == 0 and @lies_as(earlier)))
    and earlier.must_fall(distance) <= fallen <= earlier.may_fall(distance)
    and every further in 0..=@length {
      fallen + @may_fall(further) <= earlier.may_fall(distance + further)
        and fallen + @must_fall(further) >= earlier.must_fall(distance + further)
    }
}

// Whether all the ore is where it was, apart from the pile at the tail.
pub spec fn Belt.lies_as(self, earlier: Belt) -> Bool {
  identical(self, Belt { ..earlier, pile: @pile })
}

// Moves the belt, and returns the ore that falls off its head.
pub fn Belt.advance(edit self, distance: Size) -> Mass {
  // A stopped belt holds its load, and holds it in place.
  claim if distance == 0 { result == 0 and identical(self, old self) }

  // No ore is lost or made, and none falls off before it has been carried the belt's length.
  claim @load() + result == old @load()
  claim result <= (old self).carried_over(@length, distance)
  claim @odometer == old @odometer + distance

  // Ore falls off once it has gone the whole way. A move takes the pile along too.
  claim result >= (old self).must_fall(distance)
  claim if distance > 0 { @must_fall(@length) == @load() }

  // What stays on has moved by just that distance, so the same holds over any number of moves.
  claim @has_moved(old self, distance, result)

  if distance == 0 { return 0 }
  if @pile > 0 {
    @stretches.push_back(Stretch { boarded: @odometer, length: distance, mass: @pile })
    @pile = 0
  }

  @odometer += distance

  spec loaded = @stretches.items()
  spec reading = @odometer - @length
  prove every further in 0..=@length {
    wholly_boarded_by(loaded, reading + further) >= (old self).must_fall(distance + further)
  }

  // The ore that may fall now, or in a later move, was already due before this one.
  prove every further in 0..=@length {
    boarded_before(loaded, reading + further) <= (old self).may_fall(distance + further)
  }

  var fallen: Mass = 0
  while @stretches.first() is some(first) and first.overhang(@odometer, @length) >= first.length {
    invariant fallen + total(@stretches.items()) == total(loaded)
    invariant is_in_line(@stretches.items())
    invariant every stretch in @stretches { stretch.boarded + stretch.length <= @odometer }
    invariant every further in 0..=@length {
      fallen + boarded_before(@stretches.items(), reading + further)
          == boarded_before(loaded, reading + further)
        and fallen + wholly_boarded_by(@stretches.items(), reading + further)
          == wholly_boarded_by(loaded, reading + further)
    }

    fallen += first.mass
    @stretches.pop_front()
  }

  first = @stretches.first() else return fallen
  overhang = first.overhang(@odometer, @length)
  if overhang <= 0 { return fallen }

  spec uncut = @stretches.items()
  cut = first.mass_in_front(overhang)
  @stretches[0] = Stretch {
    boarded: first.boarded + overhang,
    length: first.length - overhang,
    mass: first.mass - cut,
  }

  prove every further in 0..=@length {
    cut + wholly_boarded_by(@stretches.items(), reading + further)
      >= wholly_boarded_by(uncut, reading + further)
  }

  // The cut comes from ore that had passed the head, so it was due however far the belt went on.
  prove every further in 0..=@length {
    cut + boarded_before(@stretches.items(), reading + further)
      <= boarded_before(uncut, reading + further)
  }

  fallen + cut
}

pub spec fn Belt.has_ore_at(self, position: Int) -> Bool {
  (position == 0 and @pile > 0) or any stretch in @stretches {
    stretch.boarded <= @odometer - position < stretch.boarded + stretch.length
  }
}

// Returns how much ore is ahead of the ore at a position, which is measured from the tail. Returns
// none if the belt is bare there.
pub fn Belt.mass_ahead_of(self, position: Size) -> Mass? {
  // The ore that's found has been carried at least that far.
  claim if result is some(found) { found < @may_fall(@length - position + 1) }

  // Ore is found wherever there is some, and none that has wholly gone past is taken for it.
  claim (result is not none) == @has_ore_at(position)
  claim if result is some(found) { found >= @must_fall(@length - position) }

  var ahead: Mass = 0
  spec reading = @odometer - position + 1
  for at, stretch in @stretches {
    invariant ahead == boarded_before(@stretches.items()[..at], reading)

    overhang = stretch.overhang(@odometer, position)
    if overhang < 0 { return none }
    if overhang < stretch.length { return ahead + stretch.mass_in_front(overhang) }
    ahead += stretch.mass
  }

  if position == 0 and @pile > 0 { ahead } else { none }
}

// How far a stretch's front edge has gone past a position. It's negative until it gets there.
fn Stretch.overhang(self, odometer: Size, position: Size) -> Int { odometer - @boarded - position }

fn Stretch.mass_in_front(self, distance: Int) -> Mass {
  require 0 <= distance < @length
  claim result < @mass and result == @mass * distance / @length

  @mass.mul_div(distance, @length, :floor) else never
}
