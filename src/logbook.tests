import server/saved_state { fake_tx, run_rules }
import ./helpers { flow, measured, speed, tip }

fn truckload(ticket: Name, grade: Grade?) -> Load {
  Load { ticket, place: "rom", tons: 1, grade, origin: "pit" }
}

type OneOfThree = Int where 0 <= it <= 2
type Kind = truck | belt | meter | survey

// Makes an entry whose values follow from what it's about and its revision, as an honest logger's
// do.
fn honest_entry(kind: Kind, which: OneOfThree, revision: OneOfThree) -> Entry {
  match kind {
    :truck => tip(revision, Name("T{which}"), "rom", 1)
    :belt => speed(which, "cv", Speed(amounts.Hundredths(revision)))
    :meter => flow(which, "a", "b", Rate(amounts.Hundredths(revision)))
    :survey => measured(which, "rom", amounts.Stock(amounts.Thousandths(revision)))
  }
}

// ## What the log holds

test "entries come back in order of time, from one time until just before another" {
  log = [
    tip(10, "B", "rom", 1),
    speed(11, "cv", 1),
    flow(12, "a", "b", 1),
    tip(13, "A", "rom", 1),
    measured(14, "rom", 5, 1),
  ]
  var book = Logbook()
  for entry in reverse log { book.record(:entry(entry), 0) }

  from = each(10..=15)
  until = each(from..=15)
  expect book.entries_between(from, until) == copy log[from - 10..until - 10]
}

fn log_after(sent: [(Kind, OneOfThree, OneOfThree)]) -> List<Entry> {
  var book = Logbook()
  for (kind, which, revision) in sent {
    book.record(:entry(honest_entry(kind, which, revision)), u32(revision)) catch :stale(_) {}
  }

  book.entries_between(0, 3)
}

test "the log is the same whatever the order, and however often each entry arrives" (
  sent: List<(Kind, OneOfThree, OneOfThree)>,
) {
  expect log_after(sent) == log_after(sent.reversed())
  expect log_after(sent)
    == log_after(sent.sorted_by(((kind, which, revision)) => (Int(kind), which, revision)) + sent)
}

// ## Which changes are noticed

test "a change is noticed at its hour, and a load that's moved at both of its hours" {
  var book = Logbook()
  book.record(:entry(tip(3_700, "A", "rom", 1)), 0)
  expect book.first_change_since(0) == 3_600

  version = book.version
  book.record(:entry(tip(3_700, "A", "rom", 1)), 0)
  expect book.first_change_since(version) is none

  book.record(
    :entry(each(speed(7_200, "cv", 1), flow(10_799, "a", "b", 1), measured(7_200, "rom", 1))),
    0,
  )
  expect book.first_change_since(version) == 7_200

  book.record(:entry(tip(20_000, "A", "rom", 1)), 1)
  expect book.first_change_since(version) == 3_600
  expect book.entries_between(0, 7_200).is_empty()
}

test "a correction of only a load's origin or grade spoils no checkpoint" {
  var book = Logbook()
  load = truckload("A", 2)
  book.record(:entry(Entry { at: 0, event: :tip(load) }), 0)
  version = book.version

  corrected = Entry {
    at: 0,
    event: :tip(each(Load { ..load, origin: "east" }, Load { ..load, grade: 2.5 })),
  }

  book.record(:entry(corrected), 1)
  expect book.first_change_since(version) is none and book.entries_between(0, 1) == [corrected]
}

test "a later revision is noticed just if it moves other ore" (
  kind: Kind,
  first: OneOfThree,
  second: OneOfThree,
  is_east: Bool,
  grade: Grade?,
) {
  origin: Name = if is_east { "east" } else { "pit" }
  var book = Logbook(), correction = honest_entry(kind, 0, second)
  if correction.event is :tip(load) { correction.event = :tip(Load { ..load, origin, grade }) }
  book.record(:entry(honest_entry(kind, 0, first)), 0)
  version = book.version
  book.record(:entry(correction), 1)
  expect (book.first_change_since(version) is none) == (first == second)
}

// ## Assays

test "an assay stands in for its own load's grade, until it's withdrawn" {
  estimate: Grade? = each(none, 4)
  var book = Logbook()
  expect book.grade_of(truckload("A", estimate)) == estimate

  book.record(:assay(Assay { ticket: "A", grade: 0 }), 0)
  expect book.grade_of(truckload("A", estimate)) == 0
  expect book.grade_of(truckload("B", estimate)) == estimate

  book.record(:assay(Assay { ticket: "A", grade: none }), 1)
  expect book.grade_of(truckload("A", estimate)) == estimate
}

test "only a later revision replaces an assay or its withdrawal, whatever the load's revision" {
  assay = Assay { ticket: "A", grade: each(none, 6) }
  var book = Logbook()
  book.record(:entry(tip(0, "A", "rom", 1)), 5)
  for _ in 0..2 { book.record(:assay(assay), 1) }
  expect book.record(:assay(Assay { ..assay, grade: 0 }), 1) fails :conflict
  expect book.record(:assay(assay), 0) fails :stale(1)
}

test "an assay changes no entry and marks no hour, so it spoils no checkpoint" {
  var book = Logbook()
  book.record(:entry(tip(0, "A", "rom", 1)), 0)
  version = book.version
  book.record(:assay(Assay { ticket: "A", grade: 6 }), 0)
  expect book.first_change_since(version) is none
  expect book.entries_between(0, 1) == [tip(0, "A", "rom", 1)]
}

// ## The store's rules

// Returns the rule that a change breaks, in a log that has one entry of each kind.
fn broken_by(change: fn(edit Logbook)) -> Text {
  var before = Logbook()
  for entry in [
    tip(0, "A", "rom", 1),
    speed(0, "cv", 1),
    flow(0, "a", "b", 1),
    measured(0, "rom", 1),
  ] {
    before.record(:entry(entry), 1)
  }

  before.record(:assay(Assay { ticket: "A", grade: 6 }), 1)

  var after = copy before, tx = fake_tx("", Moment.epoch())
  change(edit after)
  run_rules(before, after, edit tx)
  tx.broken_rule?.text() else "none"
}

fn Logbook.move_load(edit self, at: Second, revision: Revision) {
  _ = @loads.update("A", (edit row) => { row = LoadRow { ..row, at, revision } })
}

test "a change can't remove an entry, or replace it without a later revision" {
  rule = "an entry stays until a later revision replaces it"
  expect broken_by((edit book) => book.loads.remove("A")) == rule
  expect broken_by((edit book) => book.speeds.remove((0, "cv"))) == rule
  expect broken_by((edit book) => book.flows.remove((0, "a", "b"))) == rule
  expect broken_by((edit book) => book.stocks.remove((0, "rom"))) == rule
  expect broken_by((edit book) => book.assays.remove("A")) == rule
  expect broken_by((edit book) => book.move_load(1, each(0, 1))) == rule
  expect broken_by((edit book) => book.assays.put("A", AssayRow { revision: 1, grade: 7 })) == rule
}

test "a change has to mark the hours that it affects" {
  rule = "a change marks each hour that it affects"
  expect broken_by((edit book) => book.speeds.put((1, "cv"), SpeedRow { revision: 0, speed: 1 }))
    == rule
  expect broken_by((edit book) => book.flows.put((1, "a", "b"), FlowRow { revision: 0, rate: 1 }))
    == rule

  survey = StockRow { revision: 0, measurement: Measurement { tons: 1, margin: 0 } }
  expect broken_by((edit book) => book.stocks.put((1, "rom"), survey)) == rule

  choices: List<List<Second>> = [[0], [3_600], [0, 3_600]]
  for marked in choices {
    broken = broken_by((edit book) => {
      book.move_load(3_600, 2)
      for at in marked { book.mark_changed(at) }
    })

    expect broken == if marked.size == 2 { "none" } else { rule }
  }
}

test "a change can't hide an earlier one" {
  rule = "an hour's mark is only replaced by a new version"
  expect broken_by((edit book) => book.hours.remove(0)) == rule
  expect broken_by((edit book) => book.hours.put(0, HourRow { version: 1 })) == rule
  expect broken_by((edit book) => { book.version = 0 }) == rule
}
