// The saved log. What it holds depends only on which entries were sent, and not on their order or
// on how often each one arrived.
import server/saved_state
import server/store
import ./amounts { Name, Rate, Second, Speed }
import ./entries { Entry, Load, Revision }
import ./rejection { Rejection }

data LoadRow { revision: Revision, at: Second, load: Load }
data SpeedRow { revision: Revision, speed: Speed }
data FlowRow { revision: Revision, rate: Rate }

pub type Logbook {
  loads: store.Table<Name, LoadRow, store.OnDisk> = store.Table(),
  speeds: store.Table<(Second, Name), SpeedRow, store.OnDisk> = store.Table(),
  flows: store.Table<(Second, Name, Name), FlowRow, store.OnDisk> = store.Table(),
}

pub Logbook is store.Tables

pub Logbook is saved_state.Stored {
  fn rules(_before: Logbook, _after: Logbook, edit _tx: saved_state.Tx) {}
}

pub const database = saved_state.Database<Logbook>.new()

pub fn Logbook.new() -> Logbook { Logbook {} }

// Returns true if an entry has to be saved, and false if it's a repeat of the one that's logged.
fn is_news(logged: Revision?, sent: Revision, is_same: Bool) -> Bool fails Rejection {
  // Only a later revision replaces an entry, and it always does.
  claim (succeeds and result) == (logged is none or (logged is some(earlier) and earlier < sent))

  // An entry is confirmed without being saved only if that very entry is logged.
  claim (succeeds and not result) == (logged == sent and is_same)

  current = logged else return true
  if sent < current { fail :stale }
  if sent == current and not is_same { fail :conflict }
  sent > current
}

pub fn Logbook.record(edit self, entry: Entry, revision: Revision) fails Rejection {
  match entry.event {
    :tip(load) => {
      row = LoadRow { revision, at: entry.at, load }
      logged = @loads.get(load.ticket)
      if is_news(logged?.revision, revision, logged == row) { @loads.put(load.ticket, row) }
    }
    :speed(belt, speed) => {
      row = SpeedRow { revision, speed }
      logged = @speeds.get((entry.at, belt))
      if is_news(logged?.revision, revision, logged == row) { @speeds.put((entry.at, belt), row) }
    }
    :flow(from, to, rate) => {
      row = FlowRow { revision, rate }
      logged = @flows.get((entry.at, from, to))
      if is_news(logged?.revision, revision, logged == row) {
        @flows.put((entry.at, from, to), row)
      }
    }
  }
}
