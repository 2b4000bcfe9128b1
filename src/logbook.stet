// The saved log. What it holds depends only on which entries were sent, and not on their order or
// on how often each one arrived.
import server/saved_state
import server/store
import ./amounts { Name, Rate, Second, Speed }
import ./entries { Entry, Load, Revision }
import ./rejection { Rejection }

data LoadRow { revision: Revision, at: Second, load: Load }
data SpeedRow { revision: Revision, speed: Speed }
data FlowRow { revision: Revision, rate: Rate }
data HourRow { version: Int }

data LoadIndexes { at: store.Index<Second> }

LoadIndexes is store.Indexes<Name, LoadRow> {
  fn add_keys(edit self, _ticket: Name, row: LoadRow) { @at.add(row.at) }
}

const seconds_per_hour = 3_600

pub type Logbook {
  loads: store.Table<Name, LoadRow, store.OnDisk, LoadIndexes> = store.Table(),
  speeds: store.Table<(Second, Name), SpeedRow, store.OnDisk> = store.Table(),
  flows: store.Table<(Second, Name, Name), FlowRow, store.OnDisk> = store.Table(),

  // The version goes up with each change. Each hour of the log has the version that last changed
  // it.
  pub readonly version: Int = 0,
  hours: store.Table<Second, HourRow> = store.Table(),
}

pub Logbook is store.Tables

pub Logbook is saved_state.Stored {
  fn rules(_before: Logbook, _after: Logbook, edit _tx: saved_state.Tx) {}
}

pub const database = saved_state.Database<Logbook>.new()

pub fn Logbook.new() -> Logbook { Logbook {} }

// Returns true if an entry has to be saved, and false if it's a repeat of the one that's logged.
fn is_news(logged: Revision?, sent: Revision, is_same: Bool) -> Bool fails Rejection {
  // Only a later revision replaces an entry, and it always does.
  claim (succeeds and result) == (logged is none or (logged is some(earlier) and earlier < sent))

  // An entry is confirmed without being saved only if that very entry is logged.
  claim (succeeds and not result) == (logged == sent and is_same)

  current = logged else return true
  if sent < current { fail :stale }
  if sent == current and not is_same { fail :conflict }
  sent > current
}

pub fn Logbook.record(edit self, entry: Entry, revision: Revision) fails Rejection {
  match entry.event {
    :tip(load) => {
      row = LoadRow { revision, at: entry.at, load }
      logged = @loads.get(load.ticket)
      if not is_news(logged?.revision, revision, logged == row) { return }
      if logged is some(replaced) { @mark_changed(replaced.at) }
      @loads.put(load.ticket, row)
    }
    :speed(belt, speed) => {
      row = SpeedRow { revision, speed }
      logged = @speeds.get((entry.at, belt))
      if not is_news(logged?.revision, revision, logged == row) { return }
      @speeds.put((entry.at, belt), row)
    }
    :flow(from, to, rate) => {
      row = FlowRow { revision, rate }
      logged = @flows.get((entry.at, from, to))
      if not is_news(logged?.revision, revision, logged == row) { return }
      @flows.put((entry.at, from, to), row)
    }
  }

  @mark_changed(entry.at)
}

fn Logbook.mark_changed(edit self, at: Second) {
  @version += 1
  @hours.put(at - at % seconds_per_hour, HourRow { version: @version })
}

// Returns a time before which the log is as it was at an earlier version, or none if all of it is.
pub fn Logbook.first_change_since(self, version: Int) -> Second? {
  for hour in @hours.all() {
    if hour.value().version > version { return hour.key() }
  }

  none
}

// Returns the entries from one time until just before another, in order of time.
pub fn Logbook.entries_between(self, from: Second, until: Second) -> List<Entry> {
  var found = List<Entry>()
  for row in @loads.all_by(it => it.at).from(from).before(until).values() {
    found.push(Entry { at: row.at, event: :tip(row.load) })
  }

  for row in @speeds.all().from(from).before(until) {
    (at, belt) = row.key()
    found.push(Entry { at, event: :speed(belt, row.value().speed) })
  }

  for row in @flows.all().from(from).before(until) {
    (at, source, to) = row.key()
    found.push(Entry { at, event: :flow(source, to, row.value().rate) })
  }

  found.sort_by_int(entry => entry.at)
  found
}
