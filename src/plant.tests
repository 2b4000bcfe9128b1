import ./entries { Entry }
import ./helpers { above, actions_of, bin, conveyor, flow, layout_of, measured, speed, tank, tip }

const ton = 360_000

// Returns the whole tons in each unit at a time.
fn tons_at(plan: Layout, log: [Entry], at: Second) -> List<Int> {
  var plant = Plant(plan)
  _ = plant.run(plan, actions_of(plan, log).filter(timed => timed.at < at), at)
  plant.units.map(unit => unit.level / ton)
}

test "ore goes from a bin along a belt, and waits there while the belt is stopped" {
  plan = layout_of([bin("rom", ["cv"]), conveyor("cv", 10, "mill"), tank("mill", [])])
  log = [
    tip(0, "A", "rom", 20),
    flow(1, "rom", "cv", 3600),
    speed(1, "cv", 2),
    flow(11, "rom", "cv", 0),
    speed(11, "cv", 0),
    speed(500, "cv", 1),
  ]
  expect tons_at(plan, log, 0) == [0, 0, 0, 0]
  expect tons_at(plan, log, 1) == [20, 0, 0, 0]
  expect tons_at(plan, log, 7) == [14, 6, 0, 0]
  expect tons_at(plan, log, 8) == [13, 6, 1, 0]
  expect tons_at(plan, log, each(11, 500)) == [10, 6, 4, 0]
  expect tons_at(plan, log, 511) == [10, 0, 10, 0]
}

test "a vessel overflows only what its meters leave above its level" {
  plan = layout_of([
    tank("sump", ["left"], opening_tons: 9, overflow: above(5, "right")),
    bin("left", []),
    bin("right", []),
  ])
  log = [flow(0, "sump", "left", 3600)]
  expect tons_at(plan, log, 1) == [5, 1, 3, 0]
  expect tons_at(plan, log, 3) == [3, 3, 3, 0]
}

test "a meter's flow goes on when its bin is empty, and an exit keeps nothing" {
  plan = layout_of([bin("rom", ["out"], opening_tons: 2)])
  var plant = Plant(plan), seen = List<(Int, Int)>()
  for at in 0..3 {
    plant.step(
      plan,
      actions_of(plan, [flow(0, "rom", "out", 3600)]).filter(timed => timed.at == at),
    )
    seen.push((plant.carried[0], plant.drawn[0]))
  }

  expect seen == [(ton, ton), (ton, ton), (ton, 0)]
  expect plant.level(0) == 0 and plant.level(1) == ton
}

test "a stock moves to the nearer end of a measurement's margin, if it's outside that" {
  plan = layout_of([bin("rom", [], opening_tons: 50)])
  expect tons_at(plan, [measured(0, "rom", each(45, 50, 55), 5)], 1) == [50, 0]
  expect tons_at(plan, [measured(0, "rom", 44, 5)], 1) == [49, 0]
  expect tons_at(plan, [measured(0, "rom", 56, 5)], 1) == [51, 0]
  expect tons_at(plan, [measured(0, "rom", 0)], 1) == [0, 0]
  expect tons_at(plan, [measured(0, "rom", 0, 100_000_000)], 1) == [50, 0]
}

test "a correction comes before anything moves in its second" {
  plan = layout_of([
    tank("sump", ["left"], overflow: above(5, "right")),
    bin("left", []),
    bin("right", []),
  ])
  log = [tip(3, "A", "sump", 20), flow(3, "sump", "left", 3600), measured(3, "sump", 9)]
  expect tons_at(plan, log, 3) == [0, 0, 0, 0]
  expect tons_at(plan, log, 4) == [25, 1, 3, 0]
}
