// The saved log. What it holds depends only on which entries were sent, and not on their order or
// on how often each one arrived.
import server/saved_state
import server/store { DiskRow, SavedKey }
import ./amounts { Grade, Name, Rate, Second, Speed }
import ./entries { Assay, Entry, Event, Load, Measurement, Revision, Submission }
import ./rejection { Rejection }

data LoadRow { revision: Revision, at: Second, load: Load }
data SpeedRow { revision: Revision, speed: Speed }
data FlowRow { revision: Revision, rate: Rate }
data StockRow { revision: Revision, measurement: Measurement }
data AssayRow { revision: Revision, grade: Grade? }
data HourRow { version: Int }

// The store's rule has its own version of `Entry.moves_same_ore_as`, since it checks that one.
fn LoadRow.moves_same_ore_as(self, other: LoadRow) -> Bool {
  @at == other.at and @load.place == other.load.place and @load.tons == other.load.tons
}

data LoadIndexes { at: store.Index<Second> }

LoadIndexes is store.Indexes<Name, LoadRow> {
  fn add_keys(edit self, _ticket: Name, row: LoadRow) { @at.add(row.at) }
}

const seconds_per_hour = 3_600

pub type Logbook {
  loads: store.Table<Name, LoadRow, store.OnDisk, LoadIndexes> = store.Table(),
  speeds: store.Table<(Second, Name), SpeedRow, store.OnDisk> = store.Table(),
  flows: store.Table<(Second, Name, Name), FlowRow, store.OnDisk> = store.Table(),
  stocks: store.Table<(Second, Name), StockRow, store.OnDisk> = store.Table(),
  assays: store.Table<Name, AssayRow, store.OnDisk> = store.Table(),

  // The version goes up with each change to how ore moved. Each hour of the log has the version
  // that last changed that.
  pub readonly version: Int = 0,
  hours: store.Table<Second, HourRow> = store.Table(),
}

pub Logbook is store.Tables

pub Logbook is saved_state.Stored {
  fn rules(before: Logbook, after: Logbook, edit tx: saved_state.Tx) {
    only_revised = is_only_revised(before.loads, after.loads, row => row.revision)
      and is_only_revised(before.speeds, after.speeds, row => row.revision)
      and is_only_revised(before.flows, after.flows, row => row.revision)
      and is_only_revised(before.stocks, after.stocks, row => row.revision)
      and is_only_revised(before.assays, after.assays, row => row.revision)
    kept_entries = tx.keeps_rule("an entry stays until a later revision replaces it", only_revised)
    proved require kept_entries

    // The desk relies on the next two rules to tell which of its checkpoints are out of date.
    since = before.version
    loads_marked = after.loads.all_changes(before.loads, (_, was, now) => {
      now is some(row) and match was {
        some(replaced) => replaced.moves_same_ore_as(row)
          or (after.is_marked(replaced.at, since) and after.is_marked(row.at, since))
        none => after.is_marked(row.at, since)
      }
    })

    speeds_marked = after.speeds.all_changes(before.speeds, (key, was, now) => {
      was?.speed == now?.speed or after.is_marked(key.0, since)
    })

    flows_marked = after.flows.all_changes(before.flows, (key, was, now) => {
      was?.rate == now?.rate or after.is_marked(key.0, since)
    })

    stocks_marked = after.stocks.all_changes(before.stocks, (key, was, now) => {
      was?.measurement == now?.measurement or after.is_marked(key.0, since)
    })

    all_marked = loads_marked and speeds_marked and flows_marked and stocks_marked
    kept_marking = tx.keeps_rule("a change marks each hour that it affects", all_marked)
    proved require kept_marking

    only_newer = after.version >= since and after.hours.all_changes(before.hours, (_, _, now) => {
      now is some(hour) and since < hour.version <= after.version
    })

    kept_marks = tx.keeps_rule("an hour's mark is only replaced by a new version", only_newer)
    proved require kept_marks
  }
}

// Whether no row was removed, and each one that was replaced now has a later revision.
fn is_only_revised<K: SavedKey, Row: Copy + Owned + Equal + DiskRow, By: store.Indexes<K, Row>>(
  before: store.Table<K, Row, store.OnDisk, By>,
  after: store.Table<K, Row, store.OnDisk, By>,
  revision_of: fn(Row) -> Revision,
) -> Bool {
  after.all_changes(before, (_, was, now) => {
    now is some(row)
      and (was is none or (was is some(replaced) and revision_of(replaced) < revision_of(row)))
  })
}

// Whether the hour that has this second in it is marked as newer than a version.
fn Logbook.is_marked(self, at: Second, version: Int) -> Bool {
  @hours.get(at / seconds_per_hour * seconds_per_hour) is some(hour) and hour.version > version
}

pub const database = saved_state.Database<Logbook>.new()

pub fn Logbook.new() -> Logbook { Logbook {} }

// ## What the log holds, for claims to refer to

// The revision of whatever is logged under a submission's ticket, or for its gauge and time.
spec fn Logbook.revision_of(self, submission: Submission) -> Revision? {
  match submission {
    :entry(entry) => match entry.event {
      :tip(load) => @loads.row(load.ticket)?.revision
      :speed(belt, _) => @speeds.row((entry.at, belt))?.revision
      :flow(from, to, _) => @flows.row((entry.at, from, to))?.revision
      :stock(place, _) => @stocks.row((entry.at, place))?.revision
    }
    :assay(assay) => @assays.row(assay.ticket)?.revision
  }
}

spec fn Logbook.holds(self, submission: Submission, revision: Revision) -> Bool {
  match submission {
    :entry(entry) => match entry.event {
      :tip(load) => @loads.row(load.ticket) == LoadRow { revision, at: entry.at, load }
      :speed(belt, speed) => @speeds.row((entry.at, belt)) == SpeedRow { revision, speed }
      :flow(from, to, rate) => @flows.row((entry.at, from, to)) == FlowRow { revision, rate }
      :stock(place, measurement) => @stocks.row((entry.at, place))
        == StockRow { revision, measurement }
    }
    :assay(assay) => @assays.row(assay.ticket) == AssayRow { revision, grade: assay.grade }
  }
}

// Whether both are about the same truck, the same gauge at the same time, or the same truck's
// assay.
spec fn are_rivals(first: Submission, second: Submission) -> Bool {
  match (first, second) {
    (:entry(a), :entry(b)) => match (a.event, b.event) {
      (:tip(one), :tip(other)) => one.ticket == other.ticket
      (:speed(one, _), :speed(other, _)) => a.at == b.at and one == other
      (:flow(from, to, _), :flow(source, target, _)) =>
        a.at == b.at and from == source and to == target
      (:stock(one, _), :stock(other, _)) => a.at == b.at and one == other
      else => false
    }
    (:assay(one), :assay(other)) => one.ticket == other.ticket
    else => false
  }
}

// Whether two entries are the same, but for a load's origin and grade.
spec fn entries_move_same_ore(a: Entry, b: Entry) -> Bool {
  a.at == b.at and match (a.event, b.event) {
    (:tip(one), :tip(other)) => one == Load { ..other, origin: one.origin, grade: one.grade }
    else => a.event == b.event
  }
}

// A ticket counts once, as does its assay, and a gauge's reading or a unit's measurement for one
// second.
pub proof fn nothing_is_logged_twice(
  book: Logbook,
  a: Submission,
  b: Submission,
  first: Revision,
  second: Revision,
) {
  require book.holds(a, first), book.holds(b, second), are_rivals(a, b)
  claim a == b and first == second
}

// ## Writing

// An assay's load needn't have been logged yet.
pub fn Logbook.record(edit self, sent: Submission, revision: Revision) fails Rejection {
  spec logged_before = (old self).revision_of(sent)
  spec is_repeat = (old self).holds(sent, revision)

  // What's confirmed is in the log, and all that aren't its rivals are as they were.
  claim if succeeds { @holds(sent, revision) }
  claim every other: Submission {
    every number: Revision {
      are_rivals(sent, other) or @holds(other, number) == (old self).holds(other, number)
    }
  }

  // An entry changes no assay, and an assay changes nothing else.
  claim match sent {
    :entry(_) => identical(@assays, old @assays)
    :assay(assay) => @assays.differs_only_at(old @assays, assay.ticket)
      and identical(self, Logbook { ..old self, assays: @assays })
  }

  // A correction that moves no ore marks no hour, so it spoils no checkpoint.
  claim every earlier: Entry {
    every number: Revision {
      if sent is :entry(entry)
          and (old self).holds(:entry(earlier), number)
          and entries_move_same_ore(entry, earlier) {
        @version == old @version and identical(@hours, old @hours)
      }
    }
  }

  // It's confirmed unless a rival has the same revision or a later one.
  claim succeeds
    == (is_repeat
      or logged_before is none
      or (logged_before is some(earlier) and earlier < revision))
  claim if fails or is_repeat { identical(self, old self) }

  // A stale one is told which revision stands.
  claim if logged_before is some(later) and later > revision { fails :stale(later) }

  rival = @rival_of(sent)
  if not is_news(rival?.revision, revision, rival?.submission == sent) { return }
  @put(sent, revision)

  // No checkpoint has a grade in it, so an assay marks no hour.
  :entry(entry) = sent else return
  if rival?.submission is some(:entry(replaced)) {
    if replaced.moves_same_ore_as(entry) { return }
    if replaced.at != entry.at { @mark_changed(replaced.at) }
  }

  @mark_changed(entry.at)
}

// Returns true if a submission has to be saved, and false if it's a repeat of the one that's
// logged.
fn is_news(logged: Revision?, sent: Revision, is_same: Bool) -> Bool fails Rejection {
  // Only a later revision replaces what's logged, and it always does.
  claim (succeeds and result) == (logged is none or (logged is some(earlier) and earlier < sent))

  // A submission is confirmed without being saved only if that very one is logged.
  claim (succeeds and not result) == (logged == sent and is_same)

  current = logged else return true
  if sent < current { fail :stale(current) }
  if sent == current and not is_same { fail :conflict }
  sent > current
}

data Logged { submission: Submission, revision: Revision }

// Returns what's logged in the row that a submission would take.
fn Logbook.rival_of(self, sent: Submission) -> Logged? {
  match sent {
    :entry(entry) => match entry.event {
      :tip(load) => {
        row = try @loads.get(load.ticket)
        logged_entry(row.at, :tip(row.load), row.revision)
      }
      :speed(belt, _) => {
        row = try @speeds.get((entry.at, belt))
        logged_entry(entry.at, :speed(belt, row.speed), row.revision)
      }
      :flow(from, to, _) => {
        row = try @flows.get((entry.at, from, to))
        logged_entry(entry.at, :flow(from, to, row.rate), row.revision)
      }
      :stock(place, _) => {
        row = try @stocks.get((entry.at, place))
        logged_entry(entry.at, :stock(place, row.measurement), row.revision)
      }
    }
    :assay(assay) => {
      row = try @assays.get(assay.ticket)
      Logged { submission: :assay(Assay { ..assay, grade: row.grade }), revision: row.revision }
    }
  }
}

fn logged_entry(at: Second, take event: Event, revision: Revision) -> Logged {
  Logged { submission: :entry(Entry { at, event }), revision }
}

fn Logbook.put(edit self, sent: Submission, revision: Revision) {
  match sent {
    :entry(entry) => match entry.event {
      :tip(load) => @loads.put(load.ticket, LoadRow { revision, at: entry.at, load })
      :speed(belt, speed) => @speeds.put((entry.at, belt), SpeedRow { revision, speed })
      :flow(from, to, rate) => @flows.put((entry.at, from, to), FlowRow { revision, rate })
      :stock(place, measurement) =>
        @stocks.put((entry.at, place), StockRow { revision, measurement })
    }
    :assay(assay) => @assays.put(assay.ticket, AssayRow { revision, grade: assay.grade })
  }
}

fn Logbook.mark_changed(edit self, at: Second) {
  @version += 1
  @hours.put(at - at % seconds_per_hour, HourRow { version: @version })
}

// ## Reading

// The lab's grade for a ticket, unless it has sent none or has withdrawn it.
pub spec fn Logbook.assay_of(self, ticket: Name) -> Grade? { (try @assays.row(ticket)).grade }

pub fn Logbook.has_assays(self) -> Bool {
  claim result or every ticket: Name { @assay_of(ticket) is none }

  @assays.size() > 0
}

// Returns the grade that a load counts as having.
pub fn Logbook.grade_of(self, load: Load) -> Grade? {
  claim result == if @assay_of(load.ticket) is some(assayed) { assayed } else { load.grade }

  @assays.get(load.ticket)?.grade else load.grade
}

// Returns a time before which ore moves as it did at an earlier version, or none if it always does.
pub fn Logbook.first_change_since(self, version: Int) -> Second? {
  claim every hour: Second {
    if @hours.row(hour) is some(mark) and mark.version > version {
      result is some(first) and first <= hour
    }
  }

  // It doesn't report a change where there was none, which would make every trace slow.
  claim if result is some(first) { @hours.row(first) is some(mark) and mark.version > version }

  for hour in @hours.all() {
    if hour.value().version > version { return hour.key() }
  }

  none
}

// Returns the entries from one time until just before another, in order of time.
pub fn Logbook.entries_between(self, from: Second, until: Second) -> List<Entry> {
  var found = List<Entry>()
  for row in @loads.all_by(it => it.at).from(from).before(until).values() {
    found.push(Entry { at: row.at, event: :tip(row.load) })
  }

  for row in @speeds.all().from(from).before(until) {
    (at, belt) = row.key()
    found.push(Entry { at, event: :speed(belt, row.value().speed) })
  }

  for row in @flows.all().from(from).before(until) {
    (at, source, to) = row.key()
    found.push(Entry { at, event: :flow(source, to, row.value().rate) })
  }

  for row in @stocks.all().from(from).before(until) {
    (at, place) = row.key()
    found.push(Entry { at, event: :stock(place, row.value().measurement) })
  }

  found.sort_by_int(entry => entry.at)
  found
}
