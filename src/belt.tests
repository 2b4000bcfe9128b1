test "ore falls off once the belt has carried it the whole way" {
  var belt = Belt(1000)
  belt.receive(600)
  expect List.filled_by(6, _ => belt.advance(300)) == [0, 0, 0, 400, 200, 0]
}

test "a stopped belt holds its load, and what lands meanwhile piles up at the tail" {
  var belt = Belt(400)
  belt.receive(10)
  expect belt.advance(200) == 0

  for _ in 0..1000 {
    belt.receive(1)
    expect belt.advance(0) == 0
  }

  expect belt.mass_ahead_of(200) == 0 and belt.mass_ahead_of(0) == 10
  expect List.filled_by(4, _ => belt.advance(200)) == [0, 10, 1000, 0]
}

test "a position has the ore that covers it, and none in a gap" {
  var belt = Belt(1000)
  belt.receive(50)
  _ = belt.advance(100)
  _ = belt.advance(100)
  belt.receive(80)
  _ = belt.advance(100)

  positions = [301, 300, 250, 201, 200, 101, 100, 50, 0]
  expect positions.map(position => belt.mass_ahead_of(position))
    == [none, 0, 25, 49, none, none, 50, 90, none]
}

test "each parcel falls after it has gone the belt's length, and within one move of that" (
  length: u8,
  steps: List<(u16, u8)>,
) {
  var belt = Belt(length), fallen = 0
  var parcels = List<(Int, Int)>()  // Each one's mass, and how far it has been carried.
  for (mass, distance) in steps {
    belt.receive(mass)
    parcels.push((mass, 0))
    fallen += belt.advance(distance)
    for edit parcel in parcels { parcel.1 += distance }

    expect fallen <= parcels.filter(parcel => parcel.1 > length).sum(parcel => parcel.0)
    expect fallen >= parcels.filter(parcel => parcel.1 >= Int(length) + 255).sum(parcel => parcel.0)
  }
}
