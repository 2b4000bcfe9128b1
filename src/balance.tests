import ./entries { Entry }
import ./helpers { above, actions_of, bin, flow, layout_of, measured, tank, tip }

// Returns the seven figures of the first unit's balance.
fn figures(plan: Layout, log: [Entry], from: Second, to: Second) -> Text {
  var plant = Plant(plan), balance = Balance(0)
  actions = actions_of(plan, log).filter(timed => timed.at <= to)
  balance.tally(Period { unit: 0, from, to }, edit plant, plan, actions, to + 1)
  balance.text().lines().map(line => line.cut(' ').1 else panic("a line has a figure")).join(" ")
}

test "a period shows the correction at its end, and opens after the one at its start" {
  plan = layout_of([bin("rom", ["out"], opening_tons: 10)])
  log = [
    flow(0, "rom", "out", 3600),
    measured(2, "rom", 5),
    tip(2, "A", "rom", 7),
    measured(4, "rom", 12),
  ]
  expect figures(plan, log, 0, 2) == "10.000 0.000 0.000 0.000 2.000 3.000 5.000"
  expect figures(plan, log, 2, 2) == "5.000 0.000 0.000 0.000 0.000 0.000 5.000"
  expect figures(plan, log, 2, 4) == "5.000 7.000 2.000 0.000 2.000 0.000 12.000"
  expect figures(plan, log, 0, 20) == "10.000 7.000 2.000 4.000 20.000 3.000 0.000"
}

test "each figure is rounded by itself, with halves up" {
  plan = layout_of([bin("rom", ["out"], opening_tons: 1)])
  log = [flow(0, "rom", "out", 0.01)]
  expect figures(plan, log, 0, 179) == "1.000 0.000 0.000 0.000 0.000 0.000 1.000"
  expect figures(plan, log, 0, 180) == "1.000 0.000 0.000 0.000 0.001 0.000 1.000"
  expect figures(plan, log, 0, 181) == "1.000 0.000 0.000 0.000 0.001 0.000 0.999"
}

test "the largest stock can go round a loop for days" {
  plan = layout_of([
    tank("a", [], 100_000_000, above(0, "b")),
    tank("b", [], 100_000_000, above(0, "a")),
  ])
  expect figures(plan, [], 0, 300_000)
    == "100000000.000 30000000000000.000 0.000 0.000 30000000000000.000 0.000 100000000.000"
}
