// These tests use the real store, and checkpoints that are only seconds apart. The plant starts
// just before an hour ends, so that a change may spoil all of the checkpoints or only some.
import random
import system { FakeDisk, FakeEnv }
import server/rules
import server/saved_state
import server/saved_state_disk
import ./amounts { Grade, Hundredths, Name, Rate, Speed, Stock, Thousandths, Tons }
import ./dye
import ./entries { Assay, Entry, Revision, Submission }
import ./helpers {
  Few, above, actions_of, bin, conveyor, flow, layout_of, measured, speed, tank, tip,
}

with Fs, Disk, FileInfo, FileControl = FakeDisk.new(), Env = FakeEnv {}
with saved_state.Store = saved_state_disk.open_in(database, "data")

const start = 3_594
const seconds = 16

fn circuit() -> Layout {
  layout_of(
    [bin("rom", ["cv"], 1), conveyor("cv", 3, "mill"), tank("mill", [], 2, above(2, "out"))],
    start,
  )
}

// Returns false if the log refuses it.
fn send(sent: Submission, revision: Revision) -> Bool {
  database.change(rules.no_caller(), (book, _) => book.record(sent, revision)) catch Rejection(_) {
    return false
  }

  true
}

// ## Answers against a plain log

// The log as a plain map, from what each submission is about.
type PlainLog { rows: Map<Text, (Revision, Submission)> = Map() }

fn PlainLog.send(edit self, sent: Submission, revision: Revision) -> Bool {
  key = match sent {
    :entry(entry) => if entry.event is :tip(load) {
      Text(load.ticket)
    } else {
      "{entry.event.place()} {entry.at}"
    }
    :assay(assay) => "assay of {assay.ticket}"
  }

  if @rows.get(key) is some(row) and row.0 >= revision { return row == (revision, sent) }
  @rows[key] = (revision, sent)
  true
}

// Returns an entry as it would be if the lab had sent the whole load again.
fn PlainLog.as_assayed(self, entry: Entry) -> Entry {
  :tip(load) = entry.event else return entry
  (_, :assay(assay)) = @rows.get("assay of {load.ticket}") else return entry
  if assay.grade is none { return entry }
  Entry { at: entry.at, event: :tip(Load { ..load, grade: assay.grade }) }
}

// Replays the whole log, with no checkpoints.
fn PlainLog.answer(self, question: Question) -> Text {
  log = @rows.entry_list().sorted_by(row => row.key).filter_map(row => {
    if row.value.1 is :entry(entry) { @as_assayed(entry) } else { none }
  })

  actions = actions_of(circuit(), log)
  var tracer = Tracer(circuit(), 1_000)
  match question {
    :trace(spot, at, grouping) => Report(
      tracer.trace(spot, at, (_, _) => actions.filter(timed => timed.at < at)),
      grouping,
    ).text()
    :balance(period) =>
      tracer.balance(period, (_, _) => actions.filter(timed => timed.at <= period.to)).text()
  }
}

fn question_at(unit: Size, offset: Offset, grouping: Grouping = :by_load) -> Question {
  :trace(Spot { unit, position: 200 }, start + offset, grouping)
}

type Offset = Int where 0 <= it < seconds
type Interval = Int where 1 <= it <= 7
type Gauge = truck(ticket: Few) | belt | meter | bin_level | tank_level

type Step =
  | log(Gauge, Offset, amount: Few, revision: Few)
  | assay(ticket: Few, grade: Grade?, revision: Few)
  | relabel(ticket: Few, origin: Few, grade: Grade?)
  | ask(Offset)
  | balance(Offset, Offset)

type Steps = List<Step> where it.size <= 24

fn entry_of(gauge: Gauge, offset: Offset, amount: Few) -> Submission {
  :entry(match gauge {
    :truck(ticket) => tip(
      start + offset,
      Name("T{ticket}"),
      "rom",
      Tons(Thousandths(amount)),
      if ticket % 2 == 0 { 1 } else { none },
    )
    :belt => speed(start + offset, "cv", Speed(Hundredths(amount)))
    :meter => flow(start + offset, "rom", "cv", Rate(Hundredths(1_800) * amount))
    :bin_level => measured(start + offset, "rom", Stock(Thousandths(amount)), 0.25)
    :tank_level => measured(start + offset, "mill", Stock(Thousandths(amount)))
  })
}

fn follow_along(steps: [Step], interval: Interval) {
  var desk = Desk(circuit(), interval), plain = PlainLog {}
  for step in steps {
    match step {
      :log(gauge, offset, amount, revision) => {
        entry = entry_of(gauge, offset, amount)
        expect send(entry, u32(revision)) == plain.send(entry, u32(revision))
      }
      :assay(ticket, grade, revision) => {
        assay = Submission.assay(Assay { ticket: Name("T{ticket}"), grade })
        expect send(assay, u32(revision)) == plain.send(assay, u32(revision))
      }
      :relabel(ticket, origin, grade) => {
        (revision, :entry(logged)) = plain.rows.get("T{ticket}") else continue
        :tip(load) = logged.event else panic("a ticket is a load's")
        relabeled = Load { ..load, origin: Name("pit-{origin}"), grade }
        entry = Submission.entry(Entry { at: logged.at, event: :tip(relabeled) })
        next = revision + 1
        expect send(entry, next) and plain.send(entry, next)
      }
      :ask(offset) => for unit in 0..4 {
        for grouping in Grouping.all {
          question = question_at(unit, offset, grouping)
          expect desk.answer(question) == plain.answer(question)
        }
      }
      :balance(one, other) => for unit in [0, 2] {
        period = Period { unit, from: start + min(one, other), to: start + max(one, other) }
        expect desk.answer(:balance(period)) == plain.answer(:balance(period))
      }
    }
  }
}

test "after any late entries and corrections, an answer is the same as a fresh one" (
  steps: Steps,
  interval: Interval,
) {
  follow_along(steps + [Step.ask(seconds - 1)], interval)
}

// In a generated list, the plant seldom runs for long enough that a stale checkpoint would show.
test "over a long, busy run of corrections, an answer is the same as a fresh one" {
  seed = each(0..7)
  kinds = each(3, 5)  // Without measurements, and with them.
  var rng = random.new(seed), steps = List<Step>()
  for round in 0..40 {
    gauges = [Gauge.truck(rng.below(4)), :belt, :meter, :bin_level, :tank_level]
    steps.push(:log(gauges[rng.below(kinds)], rng.below(seconds), rng.below(4), round / 10))
    if round % 4 == 0 { steps.push(:balance(round % seconds, seconds - 1)) }
    if rng.below(3) > 0 { steps.push(:ask(seconds - 1 - rng.below(4))) }
  }

  follow_along(steps, seed + 1)
}

// Four trucks, of which two have no grade. All are in the mill and its overflow by the last second.
fn running_plant() -> List<Step> {
  List.filled_by(4, i => Step.log(:truck(i), i, 1, 0))
    + [Step.log(:belt, 0, 2, 0), Step.log(:meter, 0, 1, 0)]
}

test "as a running plant's loads are assayed and corrected, an answer is the same as a fresh one" {
  var rng = random.new(each(0..4)), steps = running_plant()
  grades: List<Grade?> = [none, 0, 4.125, 1_000_000]
  for round in 0..16 {
    steps.push(:assay(rng.below(4), grades[rng.below(4)], rng.below(round / 4 + 1)))
    if round % 4 == 0 {
      steps.push(:log(:truck(rng.below(4)), rng.below(4), rng.below(4), round / 4))
    }

    steps.push(:ask(seconds - 1 - rng.below(4)))
  }

  follow_along(steps, 4)
}

test "after a load is moved and its origin or grade corrected, an answer is the same as a fresh one" {
  var rng = random.new(each(0..4)), steps = running_plant() + [Step.ask(seconds - 1)]
  for round in 0..12 {
    ticket = rng.below(4)
    if round % 3 == 0 {
      steps.push(:log(:truck(ticket), rng.below(4), rng.below(4), 3))
    }

    steps.push(:relabel(ticket, rng.below(4), if round % 2 == 0 { 2.5 } else { none }))
    steps.push(:ask(seconds - 1 - rng.below(4)))
  }

  follow_along(steps, 4)
}

// ## Assays

// Returns a trace's lines for its shares, without their grades.
fn shares_in(answer: Str) -> List<Text> {
  answer.lines()[1..].map(line => {
    Text(
      if line.contains(" load ") or line.contains(" origin ") { line.cut_last(' ').0 } else { line }
    )
  })
}

test "assays change no share and no balance, and a load shows one grade at every place" (
  grades: [Grade?; 4],
) {
  follow_along(running_plant(), 4)
  var desk = Desk(circuit(), 4)
  samples = Grouping.all.flat_map(
    grouping => List.filled_by(4, unit => question_at(unit, seconds - 1, grouping))
  )
  balance = Question.balance(Period { unit: 2, from: start, to: start + seconds })
  shares = samples.map(sample => shares_in(desk.answer(sample)))
  figures = desk.answer(balance)

  for i, grade in grades {
    expect send(:assay(Assay { ticket: Name("T{i}"), grade }), 0)
  }

  answers = samples.map(sample => desk.answer(sample))
  expect answers.map(answer => shares_in(answer)) == shares and desk.answer(balance) == figures

  lines = answers.flat_map(answer => answer.lines().map(line => Text(line)))
  for i in 0..4 {
    shown =
      lines.filter(line => line.contains(" load T{i} ")).map(line => Text(line.cut('%').1 else ""))
    expect shown.size >= 2 and Set.of(shown).size == 1
  }
}

test "a sample is refused if its assays can't be read, and isn't given the weighbridge's grades" {
  var opened = saved_state_disk.open_in(database, "unreadable")
  opened.fail_reads("T0")
  with saved_state.Store = edit opened {
    expect send(:assay(Assay { ticket: "T1", grade: 6 }), 0)  // With no assays, none would be read.
    load = Load { ticket: "T0", place: "rom", tons: 1, grade: 1, origin: "pit" }
    findings = Findings {
      credits: [Credit { load, parts: dye.whole }],
      opening: 0,
      unlogged: 0,
      surplus: 0,
      unfollowed: 0,
    }

    expect read_assays(database.state(), findings) fails :down
  }
}

// ## Races

test "a trace that races some writes sees one version of the log, and the next sees them all" {
  var plain = PlainLog {}
  for entry in [entry_of(:truck(0), 0, 3), entry_of(:belt, 0, 2), entry_of(:meter, 0, 1)] {
    expect send(entry, 0) and plain.send(entry, 0)
  }

  // The first moves a load from one hour to the next, so half of it would be no load or two.
  writes = [entry_of(:truck(0), 7, 3), entry_of(:meter, 1, 2)]
  question = question_at(2, 12)
  var versions = [plain.answer(question)] + writes.map(entry => {
    _ = plain.send(entry, 1)
    plain.answer(question)
  })

  expect Set.of(versions).size == 3

  var desk = Desk(circuit(), 4)
  if each(false, true) { expect desk.answer(question) == versions[0] }

  (answers, _) = simulate(
    only: [],
    () => tasks.all(
      () => List.filled_by(2, _ => desk.answer(question)),
      () => for entry in writes { expect send(entry, 1) },
    ),
  )
  seen = answers.map(answer => versions.find(answer) else panic("no version gives {answer}"))
  expect seen.is_sorted()
  expect desk.answer(question) == versions[2]
}

test "a trace that races an assay and a correction sees one version of the log" {
  var plain = PlainLog {}
  for entry in [entry_of(:truck(0), 0, 3), entry_of(:belt, 0, 2), entry_of(:meter, 0, 1)] {
    expect send(entry, 0) and plain.send(entry, 0)
  }

  // The assay comes second, so it mustn't be seen with the shares from before the correction.
  (moved, assay) = (entry_of(:truck(0), 7, 3), Submission.assay(Assay { ticket: "T0", grade: 6 }))
  question = question_at(2, 12)
  var versions: List<Text> = [plain.answer(question)]
  expect plain.send(moved, 1)
  versions.push(plain.answer(question))
  expect plain.send(assay, 0)
  versions.push(plain.answer(question))
  expect Set.of(versions).size == 3

  var desk = Desk(circuit(), 4)
  (answer, _) = simulate(
    only: [],
    () => tasks.all(
      () => desk.answer(question),
      () => { expect send(moved, 1) and send(assay, 0) },
    ),
  )
  expect versions.has(answer) and desk.answer(question) == versions[2]
}
