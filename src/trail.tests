import ./entries { Entry }
import ./helpers { above, actions_of, bin, conveyor, flow, layout_of, speed, tank, tip }

fn follow(plan: Layout, log: [Entry], spot: Spot, at: Second) -> Findings {
  var plant = Plant(plan)
  film = Film.record(edit plant, plan, actions_of(plan, log).filter(timed => timed.at < at), at)
  var trail = Trail(plan, plant, spot)
  trail.rewind(plan, film)
  trail.findings(plan)
}

// Lists a sample's sources by name, with their percentages.
fn sources(plan: Layout, log: [Entry], place: Str, at: Second, position: Size = 0) -> Text {
  findings = follow(plan, log, Spot { unit: plan.unit_named(amounts.Name(place)), position }, at)
  named = findings.credits.map(credit => (Text(credit.load.ticket), credit.parts))
    + [(Text("opening"), findings.opening), (Text("unlogged"), findings.unlogged)]
  named.sorted()
    .filter(source => source.1 > 0)
    .map(((name, parts)) => "{name} {(100 * F64(parts) / F64(whole)).to_fixed(1)}")
    .join(", ")
}

test "a bin empties in order, starting with what it held at first" {
  plan = layout_of([bin("rom", ["out"], opening_tons: 5)])
  log = [tip(0, "A", "rom", 10), tip(3, "B", "rom", 10), flow(10, "rom", "out", 3600)]
  expect sources(plan, log, "rom", each(0, 10, 14)) == "opening 100.0"
  expect sources(plan, log, "rom", each(15, 24)) == "A 100.0"
  expect sources(plan, log, "rom", each(25, 34)) == "B 100.0"
  expect sources(plan, log, "rom", 35) == "unlogged 100.0"
}

test "trucks that tip in the same second are blended, and an empty one gets no share" {
  plan = layout_of([bin("rom", [])])
  log = [tip(0, "A", "rom", 30), tip(0, "B", "rom", 10), tip(0, "C", "rom", 0)]
  expect sources(plan, log, "rom", 1) == "A 75.0, B 25.0"
}

test "ore reaches each point of a belt on time, and a stop holds it where it is" {
  plan = layout_of([conveyor("cv", 100, "out")])
  log = [speed(0, "cv", 2), tip(0, "A", "cv", 1), speed(21, "cv", 0), speed(1000, "cv", 4)]
  expect sources(plan, log, "cv", 20, position: 4000) == "unlogged 100.0"
  expect sources(plan, log, "cv", each(21, 500, 1000), position: 4000) == "A 100.0"
  expect sources(plan, log, "cv", 1015, position: 10_000) == "A 100.0"
  expect sources(plan, log, "out", each(52, 1015, 1017)) == "unlogged 100.0"
  expect sources(plan, log, "out", 1016) == "A 100.0"
}

test "a tank washes out as theory says, leaving 1/e after one residence time" {
  plan = layout_of([bin("rom", ["leach"]), tank("leach", [], 3600, above(3600, "out"))])
  log = [tip(0, "A", "rom", 3600), tip(1, "B", "rom", 9000), flow(2, "rom", "leach", 3600)]
  expect sources(plan, log, "leach", 3602) == "A 63.2, opening 36.8"
  expect sources(plan, log, "leach", 7202) == "A 23.3, B 63.2, opening 13.5"
}

test "streams that join are weighted by their flows" {
  plan = layout_of([bin("left", ["out"]), bin("right", ["out"])])
  log = [
    tip(0, "A", "left", 9),
    tip(0, "B", "right", 9),
    flow(1, "left", "out", 300),
    flow(1, "right", "out", 100),
  ]
  expect sources(plan, log, "out", 60) == "A 75.0, B 25.0"
}

test "what a meter shows beyond the logged ore is unknown, at each outlet alike" {
  plan = layout_of([bin("rom", ["left", "right"]), tank("left", []), tank("right", [])])
  log = [tip(0, "A", "rom", 5), flow(1, "rom", "left", 3600), flow(1, "rom", "right", 3600)]
  expect sources(plan, log, each("left", "right"), 11) == "A 25.0, unlogged 75.0"
}

test "the search ends once all but a millionth is found" {
  plan = layout_of([bin("rom", ["leach"]), tank("leach", [], 10, above(10, "out"))])
  log = List.filled_by(50, i => tip(i, amounts.Name("T{i}"), "rom", 10))
    + [flow(1, "rom", "leach", 3600)]
  findings = follow(plan, log, Spot { unit: 1 }, 500)
  expect 0 < findings.faint <= whole / 1_000_000 and findings.opening == 0
  expect findings.credits.size < 20
}
