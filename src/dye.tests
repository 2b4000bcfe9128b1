test "in a bin, ore leaves in the order that it arrived" {
  var dye = Dye(is_mixed: false)
  dye.put_back(10, 0)
  dye.put_back(10, 600)
  dye.put_back(5, 0)
  dye.put_back(5, 0)
  dye.put_back(10, 400)
  expect dye.bands.size == 2
  expect [10, 5, 15, 1, 9].map(mass => dye.take_back(mass)) == [0, 300, 300, 40, 360]
}

test "in a tank, every arrival has its share of the mix" {
  var dye = Dye(is_mixed: true)
  dye.put_back(100, 1000)
  expect dye.take_back(10) == 100
  dye.put_back(10, 0)
  expect dye.take_back(10) == 90
  expect dye.take_back(90) == 810 and dye.parts == 0
}

test "parts that don't divide evenly stay behind" {
  var dye = Dye(is_mixed: each(false, true))
  dye.put_back(3, 100)
  expect List.filled_by(3, _ => dye.take_back(1)) == [33, 33, 34]
}

test "a surplus is the first ore in a bin, and has its share of a tank" {
  var line = Dye(is_mixed: false), mix = Dye(is_mixed: true)
  for parts in [400, 0, 600] {
    line.put_back(10, parts)
    mix.put_back(10, parts)
  }

  expect [3, 12, 9, 6].map(mass => line.take_front(mass)) == [180, 420, 160, 240]
  expect [3, 12, 9, 6].map(mass => mix.take_front(mass)) == [100, 400, 300, 200]
}
