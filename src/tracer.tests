import random
import ./amounts { Hundredths, Meters, Name, Rate, Speed, Stock, Thousandths, Tons }
import ./entries { Entry, Load }
import ./helpers {
  Few, above, actions_of, bin, conveyor, flow, layout_of, measured, speed, tank, tip,
}
import ./model { Model, Place, Step }
import ./dye
import ./layout { UnitFile }
import ./report { Report }

// Gives a tracer the parts of a log that it asks for, and notes each span that it read.
type Reader { actions: List<TimedAction>, spans: List<(Int, Int)> = [] }

fn Reader.new(plan: Layout, log: [Entry]) -> Reader { Reader { actions: actions_of(plan, log) } }

fn Reader.read(edit self, from: Second, until: Second) -> List<TimedAction> {
  @spans.push((from, until))
  @actions.filter(timed => from <= timed.at < until)
}

fn Tracer.trace_in(edit self, log: [Entry], spot: Spot, at: Second) -> Findings {
  var reader = Reader(@plan, log)
  @trace(spot, at, (from, until) => reader.read(from, until))
}

fn Tracer.balance_in(edit self, log: [Entry], period: Period) -> Balance {
  var reader = Reader(@plan, log)
  @balance(period, (from, until) => reader.read(from, until))
}

const belt_meters = 30

fn circuit() -> Layout {
  layout_of([
    bin("rom", ["cv"]),
    conveyor("cv", belt_meters, "mill"),
    tank("mill", [], 5, above(5, "out")),
  ])
}

// A truck tips every 10 seconds, and the plant runs at a ton a second.
fn steady_log() -> List<Entry> {
  List.filled_by(10, i => tip(10 * i, Name("T{i}"), "rom", 10))
    + [flow(1, "rom", "cv", 3600), speed(1, "cv", 2)]
}

// ## Checkpoints

test "the interval between checkpoints doesn't change an answer" {
  var plain = Tracer(circuit(), 1_000), tracer = Tracer(circuit(), each(1, 7, 50))
  for at in [100, 0, 49, 50, 51, 140] {
    for unit in 0..4 {
      spot = Spot { unit, position: 1_500 }
      expect tracer.trace_in(steady_log(), spot, at) == plain.trace_in(steady_log(), spot, at)
    }
  }
}

test "a late entry changes the answer, once the checkpoints after it are forgotten" {
  var tracer = Tracer(circuit(), 10), fresh = Tracer(circuit(), 10)
  before = tracer.trace_in(steady_log(), Spot { unit: 2 }, 100)

  late = each(9, 10, 11)
  log = steady_log() + [flow(late, "rom", "cv", 1800)]
  tracer.forget_after(late)
  after = tracer.trace_in(log, Spot { unit: 2 }, 100)
  expect after != before and after == fresh.trace_in(log, Spot { unit: 2 }, 100)
}

test "a search reads only as far back as the sample's ore" {
  var tracer = Tracer(circuit(), 10), reader = Reader(circuit(), steady_log())
  _ = tracer.trace_in(steady_log(), Spot { unit: 0 }, 100)
  _ = tracer.trace(
    Spot { unit: 1, position: 3_000 },
    100,
    (from, until) => reader.read(from, until),
  )
  expect reader.spans.map(span => span.0).min() == 80
}

test "a balance reads only from the checkpoint before it, and an interval at a time" {
  var tracer = Tracer(circuit(), 10), reader = Reader(circuit(), steady_log())
  _ = tracer.trace_in(steady_log(), Spot { unit: 0 }, 100)
  _ = tracer.balance(
    Period { unit: 0, from: 45, to: 60 },
    (from, until) => reader.read(from, until),
  )
  expect reader.spans == [(40, 50), (50, 60), (60, 61)]
}

// ## Belts

type MetersASecond = Int where 0 <= it <= 12

test "no load is found past a belt that hasn't yet carried it the whole way" (
  speeds: List<MetersASecond>,
) {
  var log =
    List.filled_by(speeds.size, at => speed(at, "cv", Speed(amounts.Hundredths(speeds[at]))))
  for at in 0..speeds.size {
    log.push(tip(at, Name("{at}"), if at % 2 == 0 { "rom" } else { "cv" }, 1))
  }

  log.push(flow(0, "rom", "cv", 7200))

  var tracer = Tracer(circuit(), 8)
  for at in 0..=speeds.size {
    for unit in [2, 3] {
      for credit in tracer.trace_in(log, Spot { unit }, at).credits {
        tipped = credit.load.ticket.to_int() else panic("the ticket is the time")
        expect speeds[tipped..at].sum() >= belt_meters
      }
    }
  }
}

test "stopping the plant for a while only delays each answer" {
  pause = each(1, 500)
  log = steady_log().filter(entry => entry.at < 45)
  paused = log + [
    flow(45, "rom", "cv", 0),
    speed(45, "cv", 0),
    flow(45 + pause, "rom", "cv", 3600),
    speed(45 + pause, "cv", 2),
  ]

  var running = Tracer(circuit(), 20), stopping = Tracer(circuit(), 20)
  for position in 0..=3_000 by 250 {
    spot = Spot { unit: 1, position }
    expect stopping.trace_in(paused, spot, 45 + pause) == running.trace_in(log, spot, 45)
    expect stopping.trace_in(paused, spot, 50 + pause) == running.trace_in(log, spot, 50)
  }

  mill = Spot { unit: 2 }
  expect stopping.trace_in(paused, mill, 60 + pause) == running.trace_in(log, mill, 60)
}

// ## Against the plain model

fn fractions(findings: Findings) -> Map<Text, F64> {
  var parts = Map.of(findings.credits, credit => (Text(credit.load.ticket), credit.parts))
  parts["opening"] = findings.opening
  parts["unlogged"] = findings.unlogged
  parts["surplus"] = findings.surplus
  Map.of_pairs(parts.map((source, amount) => (source, F64(amount) / F64(dye.whole))))
}

// The tracer may leave a millionth of a sample unfollowed.
fn expect_agreement(plain: Model, edit tracer: Tracer) {
  for place in Place.all {
    for meters in 0..=if place is :feed | :back { model.belt_meters } else { 0 } {
      spot = Spot { unit: Int(place), position: 100 * meters }
      found = fractions(tracer.trace_in(plain.log, spot, plain.now))
      expected = plain.sample(place, meters)
      for source in found.keys() + expected.keys() {
        expect ((found.get(source) else 0.0) - (expected.get(source) else 0.0)).abs() <= 1.01e-6
      }
    }
  }
}

// Compares balances up to the last second that has passed, over no time, a little and all of it.
fn expect_same_balances(plain: Model, edit tracer: Tracer) {
  to = Second.of(plain.now - 1) else return
  for vessel in model.Vessel.all {
    for from in [to, max(to - 3, 0), 0] {
      found = tracer.balance_in(plain.log, Period { unit: Int(vessel.place), from, to })
      masses = [
        found.opening,
        found.inflow,
        found.surplus,
        found.unlogged,
        found.outflow,
        found.shortfall,
        found.closing,
      ]
      for i, kilograms in plain.balance(vessel.place, from, to) {
        expect (F64(Int(masses[i])) / 360.0 - kilograms).abs() <= 1e-6
      }
    }
  }
}

// Takes the steps. After each wait, it compares a sample from every spot, and each unit's balance.
fn follow_along(steps: [Step]) {
  var plain = Model(), tracer = Tracer(model.plan(), 5)
  for step in steps {
    plain.apply(step)
    if step is :wait(_) {
      expect_same_balances(plain, edit tracer)
      expect_agreement(plain, edit tracer)
    }
  }
}

test "the tracer agrees with a plain model" (steps: List<Step>) { follow_along(steps) }

// Generated lists are mostly too short for ore to get around the loop.
test "the tracer agrees with a plain model over a long, busy run" {
  is_surveyed = each(false, true)
  var rng = random.new(each(0..10)), steps = List<Step>()
  for _ in 0..40 {
    steps.push(:truck(Place.all[rng.below(6)], rng.below(4)))
    steps.push(:truck(:rom, rng.below(4)))
    steps.push(:meter(model.Meter.all[rng.below(4)], rng.below(4)))
    steps.push(
      if rng.below(2) == 0 { :feed_speed(rng.below(4)) } else { :back_speed(rng.below(4)) }
    )
    if is_surveyed {
      steps.push(:survey(model.Vessel.all[rng.below(3)], rng.below(9), rng.below(4)))
    }

    steps.push(:wait(rng.below(4)))
  }

  follow_along(steps)
}

// ## Small sources

type TonsAnHour = Int where 36 <= it <= 3_600
type SumpKilograms = Int where 0 <= it <= 2_000

// A search rounds at each step, and leaves the last of the ore in the sump unfollowed.
test "however a source gets there, it's named if it has 0.1%, and small if it has under 0.099%" (
  rate: TonsAnHour,
  sump_holds: SumpKilograms,
  is_drained: Bool,
  grouping: report.Grouping,
) {
  // One ton of B is mixed into the rest. Then it's sampled there, or once it has flushed the sump.
  level = Stock(Thousandths.units(sump_holds))
  plan = layout_of([
    bin("rom", [], 0, above(0, "mix")),
    bin("pile", ["rom"]),
    tank("mix", ["sump"]),
    tank("sump", [], 0, above(level, "out")),
  ])
  feed = [tip(0, "B", "pile", 1), flow(1, "pile", "rom", Rate(Hundredths(rate)))]
  seconds = 3_600 / rate
  last_rate = Rate(Hundredths(3_600 - seconds * rate))
  ends = [flow(1 + seconds, "pile", "rom", last_rate), flow(2 + seconds, "pile", "rom", 0)]
  drain = [flow(110, "mix", "sump", 3600)]
  spot = Spot { unit: if is_drained { 3 } else { 2 } }

  rests: List<(Tons, Bool)> = [(999, true), (1_009.102, false)]
  for (rest, is_named) in rests {
    north = Load { ticket: "A", place: "mix", tons: rest, grade: 1, origin: "north" }
    log = copy feed[..] + ends + drain + [Entry { at: 0, event: :tip(north) }]
    var tracer = Tracer(plan, 50)
    text = Report(tracer.trace_in(log, spot, 200), grouping).text()
    expect text.contains(" pit ") == is_named and text.ends_with(" small 1") != is_named
  }
}

// ## Ore that lies still

const hour = 3_600
const day = 24 * hour

// Returns what a search finds, and how many seconds it replays once the checkpoints are made.
fn Tracer.measure(edit self, log: [Entry], spot: Spot, at: Second) -> (Findings, Int) {
  _ = @trace_in(log, Spot { unit: @plan.units.size - 1 }, at)
  var reader = Reader(@plan, log)
  findings = @trace(spot, at, (from, until) => reader.read(from, until))
  (findings, reader.spans.sum(((from, until)) => until - from))
}

// A tank never gives up the last few parts of a sample, so those are still there all along.
test "a sample with old ore from a pile doesn't replay the days that it lay there" {
  plan =
    layout_of([bin("pile", ["mill"]), bin("rom", ["mill"]), tank("mill", [], 20, above(20, "out"))])
  low = Load { ticket: "P", place: "pile", tons: 10_000, grade: 0.5, origin: "low" }
  log = List.filled_by(6 * 48, i => tip(i * 1_800, Name("T{i}"), "rom", 100, 2)) + [
    Entry { at: 0, event: :tip(low) },
    flow(0, "rom", "mill", 200),
    flow(5 * day, "pile", "mill", 20),
  ]

  var tracer = Tracer(plan, hour)
  (at_pile, briefly) = tracer.measure(log, Spot { unit: 0 }, 6 * day)
  expect at_pile.credits.map(credit => credit.load) == [low] and briefly <= hour

  (at_exit, replayed) = tracer.measure(log, Spot { unit: 3 }, 6 * day)
  expect Report(at_exit, :by_origin).text().lines()
    == ["grade 1.864 g/t for 100.00%", "90.91% origin pit 2.000", "9.09% origin low 0.500"]
  expect replayed <= day + hour
}

test "ore that waits in two piles in turn is traced the same whatever is skipped, and is quick" {
  plan = layout_of([
    bin("first", ["wash"]),
    tank("wash", [], 1, above(1, "second")),
    bin("second", ["cv"]),
    conveyor("cv", 30, "mill"),
    tank("mill", [], 2, above(2, "out")),
    bin("rom", ["mill"], 10_000),
  ])
  log = List.filled_by(6, i => tip(i * 5_000, Name("T{i}"), "first", 3)) + [
    flow(2 * day, "first", "wash", 36),
    flow(2 * day + 1_800, "first", "wash", 0),
    measured(3 * day, "second", 19),
    speed(0, "cv", 1),
    flow(0, "rom", "mill", 36),
    flow(4 * day, "second", "cv", 36),
  ]

  (spot, at) = (Spot { unit: 4 }, 4 * day + 1_500)
  var tracer = Tracer(plan, each(1_000, hour)), plain = Tracer(plan, 5 * day)
  (findings, replayed) = tracer.measure(log, spot, at)
  expect findings == plain.trace_in(log, spot, at) and replayed < day + 12 * hour
  expect findings.credits.size == 5 and findings.surplus > 0 and findings.unfollowed > 0
}

type PileWork = truck(Few) | stack(Few) | reclaim(Few) | survey(model.Several)

fn PileWork.logged(self, at: Second) -> Entry {
  match self {
    :truck(tons) => tip(at, Name("T{at}"), "pile", Tons(Thousandths(tons)))
    :stack(rate) => flow(at, "yard", "pile", Rate(Hundredths(360) * rate))
    :reclaim(rate) => flow(at, "pile", "out", Rate(Hundredths(180) * rate))
    :survey(tons) => measured(at, "pile", Stock(Thousandths(5 * tons)))
  }
}

// The ore at a bin's outlet came all in one second, or was there at the start.
fn expect_quick_samples(work: [PileWork]) {
  plan = layout_of([bin("pile", ["out"], 2), bin("yard", ["pile"], 1_000)])
  log = List.filled_by(work.size, i => work[i].logged(3 * i))
  var tracer = Tracer(plan, 10), plain = Tracer(plan, 1_000_000)
  for at in 0..3 * work.size + 60 by 7 {
    (findings, replayed) = tracer.measure(log, Spot { unit: 0 }, at)
    expect findings == plain.trace_in(log, Spot { unit: 0 }, at)
    expect replayed <= at % 10 + 10
  }
}

test "whatever is done to a bin, only the time when the sample came or went is replayed" (
  work: List<PileWork>,
) {
  expect_quick_samples(work)
}

test "however long a bin is busy, only the time when the sample came or went is replayed" {
  var rng = random.new(each(0..12))
  kinds = each(3, 4)  // Without surveys, and with them.
  expect_quick_samples(List.filled_by(80, _ => {
    amount = rng.below(4)
    [PileWork.truck(amount), :stack(amount), :reclaim(amount), :survey(5 + amount)][rng.below(
      kinds
    )]
  }))
}

// ## Any plant
//
// The claims only cover a search that returns, so these look for one that panics.

type Amount = least | little | several | most

type AnyUnit =
  | belt(Amount, to: Few)
  | vessel(is_tank: Bool, opening: Amount, meter_to: Few?, overflow: (Amount, Few)?)

type AnyEntry =
  | truck(place: Few, Amount)
  | gauge(unit: Few, Amount)
  | survey(unit: Few, Amount, margin: Amount)

// Returns a number of the smallest units, for an amount whose largest is given.
fn Amount.up_to(self, largest: Int) -> Int {
  match self {
    :least => 0
    :little => 1
    :several => 7
    :most => largest
  }
}

// A unit may feed any of the other three, or the exit.
fn target(from: Int, choice: Few) -> Name {
  if choice == from { "out" } else { Name("u{choice}") }
}

fn stock(amount: Amount) -> Stock { Stock(Thousandths.units(amount.up_to(100_000_000_000))) }

fn AnyUnit.file(self, index: Int) -> UnitFile {
  name = Name("u{index}")
  match self {
    :belt(length, to) =>
      conveyor(name, Meters(Hundredths.units(1 + length.up_to(9_999_999))), target(index, to))
    :vessel(is_tank, opening, meter_to, overflow) => {
      meters: List<Name> = if meter_to is some(to) { [target(index, to)] } else { [] }
      spill = overflow.map(((level, to)) => above(stock(level), target(index, to)))
      if is_tank {
        tank(name, meters, stock(opening), spill)
      } else {
        bin(name, meters, stock(opening), spill)
      }
    }
  }
}

// Returns none for a reading of a unit that has no gauge, or a survey of a belt.
fn AnyEntry.logged(self, units: [AnyUnit], at: Second, ticket: Name) -> Entry? {
  match self {
    :truck(place, tons) =>
      tip(at, ticket, Name("u{place}"), Tons(Thousandths.units(tons.up_to(10_000_000))))
    :survey(unit, tons, margin) => match units[unit] {
      :belt(_, _) => none
      :vessel(_, _, _, _) => measured(at, Name("u{unit}"), stock(tons), stock(margin))
    }
    :gauge(unit, amount) => match units[unit] {
      :belt(_, _) => speed(at, Name("u{unit}"), Speed(Hundredths.units(amount.up_to(10_000))))
      :vessel(_, _, meter_to, _) => flow(
        at,
        Name("u{unit}"),
        target(unit, try meter_to),
        Rate(Hundredths.units(amount.up_to(10_000_000))),
      )
    }
  }
}

test "any plant, with the smallest and largest amounts, gets a whole answer at every spot" (
  units: [AnyUnit; 4],
  sent: List<(Few, AnyEntry)>,
) {
  plan = layout_of(List.filled_by(4, index => units[index].file(index)))
  var log = List<Entry>()
  for i, (at, entry) in sent {
    if entry.logged(units, 3 * at, Name("T{i}")) is some(logged) { log.push(logged) }
  }

  var tracer = Tracer(plan, 5)
  for at in [0, 1, 4, 11, 24] {
    for index, unit in plan.units {
      if unit.kind is :bin | :tank {
        first = tracer.balance_in(log, Period { unit: index, from: 0, to: at })
        next = tracer.balance_in(log, Period { unit: index, from: at, to: 24 })
        expect next.opening == first.closing and next.text().lines().size == 7
      }

      length: Size = if unit.kind is :belt(centimeters) { centimeters } else { 0 }
      for position in [0, length / 2, length] {
        findings = tracer.trace_in(log, Spot { unit: index, position }, at)
        tickets = findings.credits.map(credit => credit.load.ticket)
        expect Set.of(tickets).size == tickets.size
        expect Report(findings, :by_origin).text().starts_with("grade ")
      }
    }
  }
}
