// Where the ore is on a belt. Distances are in centimeters. Ore's position comes from how far the
// belt has moved, and never from the time, which is why a stop or a change of speed can't upset it.
import ./amounts { Mass }

// Ore that's spread evenly over a part of the belt. Its front edge was at the tail when the
// odometer read `boarded`.
data Stretch { boarded: Size, length: Int, mass: Mass } where length > 0 and mass > 0

pub type Belt {
  length: Size,
  odometer: Size = 0,
  pile: Mass = 0,                       // Ore that has landed on the tail, and not yet moved.
  stretches: Deque<Stretch> = Deque(),  // The one nearest the head is first.
}

pub fn Belt.new(length: Size) -> Belt { Belt { length } }

spec fn total(stretches: [Stretch]) -> Int { stretches.sum(stretch => stretch.mass) }

// The ore in those stretches that boarded before the odometer showed a reading.
spec fn boarded_before(stretches: [Stretch], reading: Int) -> Int {
  stretches.sum(stretch => if stretch.boarded < reading { stretch.mass } else { 0 })
}

spec fn Belt.load(self) -> Int { @pile + total(@stretches.items()) }

// The ore in those stretches that the belt will have carried over `distance`, once it has made a
// move of `next_move`.
spec fn Belt.carried_over(self, distance: Int, next_move: Int) -> Int {
  boarded_before(@stretches.items(), @odometer + next_move - distance)
    + if next_move > distance { @pile } else { 0 }
}

pub fn Belt.receive(edit self, mass: Mass) { @pile += mass }

// Moves the belt, and returns the ore that falls off its head.
pub fn Belt.advance(edit self, distance: Size) -> Mass {
  // A stopped belt holds its load, and holds it in place.
  claim if distance == 0 { result == 0 and identical(self, old self) }

  // No ore is lost or made, and none falls off before it has been carried the belt's length.
  claim @load() + result == old @load()
  claim result <= (old self).carried_over(@length, distance)
  claim @odometer == old @odometer + distance

  if distance == 0 { return 0 }
  if @pile > 0 {
    @stretches.push_back(Stretch { boarded: @odometer, length: distance, mass: @pile })
    @pile = 0
  }

  @odometer += distance

  spec loaded = @stretches.items()
  spec reading = @odometer - @length
  var fallen: Mass = 0
  while @stretches.first() is some(first) and @overhang(first, @length) >= first.length {
    invariant fallen + total(@stretches.items()) == total(loaded)
    invariant fallen + boarded_before(@stretches.items(), reading)
      == boarded_before(loaded, reading)

    fallen += first.mass
    @stretches.pop_front()
  }

  first = @stretches.first() else return fallen
  overhang = @overhang(first, @length)
  if overhang <= 0 { return fallen }

  cut = first.mass_in_front(overhang)
  @stretches[0] = Stretch {
    boarded: first.boarded + overhang,
    length: first.length - overhang,
    mass: first.mass - cut,
  }

  fallen + cut
}

// Returns how much ore is ahead of the ore at a position, which is measured from the tail. Returns
// none if the belt is bare there.
pub fn Belt.mass_ahead_of(self, position: Size) -> Mass? {
  // The ore that's found has been carried at least that far.
  claim if result is some(found) { found < @carried_over(position - 1, 0) }

  var ahead: Mass = 0
  spec reading = @odometer - position + 1
  for at, stretch in @stretches {
    invariant ahead == boarded_before(@stretches.items()[..at], reading)

    overhang = @overhang(stretch, position)
    if overhang < 0 { return none }
    if overhang < stretch.length { return ahead + stretch.mass_in_front(overhang) }
    ahead += stretch.mass
  }

  if position == 0 and @pile > 0 { ahead } else { none }
}

// How far a stretch's front edge has gone past a position. It's negative until it gets there.
fn Belt.overhang(self, stretch: Stretch, position: Size) -> Int {
  @odometer - stretch.boarded - position
}

fn Stretch.mass_in_front(self, distance: Int) -> Mass {
  require 0 <= distance < @length
  claim result < @mass

  @mass.mul_div(distance, @length, :floor) else never
}
