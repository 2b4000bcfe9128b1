import ./entries { Entry }
import ./helpers { above, actions_of, bin, conveyor, flow, layout_of, measured, speed, tank, tip }

fn follow(plan: Layout, log: [Entry], spot: Spot, at: Second) -> Findings {
  var plant = Plant(plan)
  film = Film.record(edit plant, plan, actions_of(plan, log).filter(timed => timed.at < at), at)
  var trail = Trail(plan, plant, spot)
  trail.rewind(plan, film)
  trail.findings(plan)
}

// Lists a sample's sources by name, with their percentages.
fn sources(plan: Layout, log: [Entry], place: Str, at: Second, position: Size = 0) -> Text {
  findings = follow(plan, log, Spot { unit: plan.unit_named(amounts.Name(place)), position }, at)
  named = findings.credits.map(credit => (Text(credit.load.ticket), credit.parts)) + [
    (Text("opening"), findings.opening),
    (Text("unlogged"), findings.unlogged),
    (Text("surplus"), findings.surplus),
  ]
  named.sorted()
    .filter(source => source.1 > 0)
    .map(((name, parts)) => "{name} {(100 * F64(parts) / F64(whole)).to_fixed(1)}")
    .join(", ")
}

test "a bin empties in order, starting with what it held at first" {
  plan = layout_of([bin("rom", ["out"], opening_tons: 5)])
  log = [tip(0, "A", "rom", 10), tip(3, "B", "rom", 10), flow(10, "rom", "out", 3600)]
  expect sources(plan, log, "rom", each(0, 10, 14)) == "opening 100.0"
  expect sources(plan, log, "rom", each(15, 24)) == "A 100.0"
  expect sources(plan, log, "rom", each(25, 34)) == "B 100.0"
  expect sources(plan, log, "rom", 35) == "unlogged 100.0"
}

test "trucks that tip in the same second are blended, and an empty one gets no share" {
  plan = layout_of([bin("rom", [])])
  log = [tip(0, "A", "rom", 30), tip(0, "B", "rom", 10), tip(0, "C", "rom", 0)]
  expect sources(plan, log, "rom", 1) == "A 75.0, B 25.0"
}

test "ore reaches each point of a belt on time, and a stop holds it where it is" {
  plan = layout_of([conveyor("cv", 100, "out")])
  log = [speed(0, "cv", 2), tip(0, "A", "cv", 1), speed(21, "cv", 0), speed(1000, "cv", 4)]
  expect sources(plan, log, "cv", 20, position: 4000) == "unlogged 100.0"
  expect sources(plan, log, "cv", each(21, 500, 1000), position: 4000) == "A 100.0"
  expect sources(plan, log, "cv", 1015, position: 10_000) == "A 100.0"
  expect sources(plan, log, "out", each(52, 1015, 1017)) == "unlogged 100.0"
  expect sources(plan, log, "out", 1016) == "A 100.0"
}

test "a tank washes out as theory says, leaving 1/e after one residence time" {
  plan = layout_of([bin("rom", ["leach"]), tank("leach", [], 3600, above(3600, "out"))])
  log = [tip(0, "A", "rom", 3600), tip(1, "B", "rom", 9000), flow(2, "rom", "leach", 3600)]
  expect sources(plan, log, "leach", 3602) == "A 63.2, opening 36.8"
  expect sources(plan, log, "leach", 7202) == "A 23.3, B 63.2, opening 13.5"
}

test "streams that join are weighted by their flows" {
  plan = layout_of([bin("left", ["out"]), bin("right", ["out"])])
  log = [
    tip(0, "A", "left", 9),
    tip(0, "B", "right", 9),
    flow(1, "left", "out", 300),
    flow(1, "right", "out", 100),
  ]
  expect sources(plan, log, "out", 60) == "A 75.0, B 25.0"
}

test "what a meter shows beyond the logged ore is unknown, at each outlet alike" {
  plan = layout_of([bin("rom", ["left", "right"]), tank("left", []), tank("right", [])])
  log = [tip(0, "A", "rom", 5), flow(1, "rom", "left", 3600), flow(1, "rom", "right", 3600)]
  expect sources(plan, log, each("left", "right"), 11) == "A 25.0, unlogged 75.0"
}

test "a bin's shortfall is the ore nearest its outlet, which goes nowhere" {
  plan = layout_of([bin("rom", ["mill"]), tank("mill", [])])
  log = [
    tip(0, "A", "rom", 10),
    tip(1, "B", "rom", 10),
    tip(2, "C", "rom", 10),
    measured(5, "rom", 15),
    flow(5, "rom", "mill", 3600),
  ]
  expect sources(plan, log, "rom", 5) == "A 100.0"
  expect sources(plan, log, "rom", each(6, 9)) == "B 100.0"
  expect sources(plan, log, "mill", 20) == "B 33.3, C 66.7"
}

test "a bin's surplus goes ahead of its loads, and is unknown wherever it travels" {
  plan = layout_of([bin("rom", ["cv"]), conveyor("cv", 2, "mill"), tank("mill", [])])
  log = [
    tip(0, "A", "rom", 10),
    tip(1, "B", "rom", 10),
    speed(0, "cv", 1),
    measured(5, "rom", 25),
    flow(5, "rom", "cv", 3600),
  ]
  expect sources(plan, log, "rom", each(5, 10, 19)) == "A 100.0"
  expect sources(plan, log, "rom", each(6, 9)) == "surplus 100.0"
  expect sources(plan, log, "mill", 33) == "A 40.0, B 40.0, surplus 20.0"
}

test "a tank loses evenly, and a surplus is mixed in before a truck of the same second" {
  plan = layout_of([tank("mix", [], opening_tons: 10)])
  log = [
    tip(0, "A", "mix", 30),
    measured(1, "mix", 20),
    tip(2, "B", "mix", 25),
    measured(2, "mix", 25),
  ]
  expect sources(plan, log, "mix", each(1, 2)) == "A 75.0, opening 25.0"
  expect sources(plan, log, "mix", 3) == "A 30.0, B 50.0, opening 10.0, surplus 10.0"
}

test "a shortfall doesn't come back as a later surplus, or through a meter" {
  plan = layout_of([each(bin("rom", ["mill"]), tank("rom", ["mill"])), tank("mill", [])])
  log = [
    tip(0, "A", "rom", 10),
    measured(1, "rom", 0),
    measured(2, "rom", 10),
    flow(1, "rom", "mill", 3600),
  ]
  expect sources(plan, log, "mill", 21) == "surplus 50.0, unlogged 50.0"
}

test "the search ends once all but a millionth is found" {
  plan = layout_of([bin("rom", ["leach"]), tank("leach", [], 10, above(10, "out"))])
  log = List.filled_by(50, i => tip(i, amounts.Name("T{i}"), "rom", 10))
    + [flow(1, "rom", "leach", 3600)]
  findings = follow(plan, log, Spot { unit: 1 }, 500)
  expect 0 < findings.unfollowed <= whole / 1_000_000 and findings.opening == 0
  expect findings.credits.size < 20
}

test "the last few parts in a tank are given up after a day" {
  plan = layout_of([bin("rom", ["mill"], 1_000), tank("mill", [], 1, above(1, "out"))])
  end = each(first_sweep - 1, first_sweep)
  log = [flow(0, "rom", "mill", 36)]
  findings = follow(plan, log, Spot { unit: 1 }, end)

  // Each second's arrival is 1/101 of the mill's ore, so its share of 100 parts rounds to none.
  expect findings.unfollowed == if end == first_sweep { 100 } else { 0 }
  expect findings.opening == whole - findings.unfollowed
}
