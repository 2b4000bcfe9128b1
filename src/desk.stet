// Answers stations' questions from the saved log, and keeps the tracer's checkpoints up to date.
import error
import tasks
import server/store
import ./amounts { Second }
import ./balance { Period }
import ./blend { Credit }
import ./entries { Load, TimedAction }
import ./findings { Findings }
import ./layout { Layout }
import ./logbook { Logbook, database }
import ./rejection { Rejection }
import ./report { Grouping, Report }
import ./spot { Spot }
import ./tracer { Tracer }

// A longer interval takes less memory for checkpoints, and more for each search.
const checkpoint_seconds = 6 * 3_600

pub type Question = trace(spot: Spot, at: Second, grouping: Grouping) | balance(Period)

// `version` is that of the log that the checkpoints came from.
pub type Desk { plan: Layout, tracer: Tracer, version: Int = 0 }

pub fn Desk.new(plan: Layout, interval: Int = checkpoint_seconds) -> Desk {
  Desk { plan, tracer: Tracer(plan, interval) }
}

// The whole answer comes from one version of the log, whatever is logged meanwhile.
pub fn Desk.answer(edit self, question: Question) -> Text fails Rejection {
  book = database.state()
  if book.first_change_since(@version) is some(changed) { @tracer.forget_after(changed) }
  @version = book.version

  plan = @plan
  match question {
    :trace(spot, at, grouping) => {
      findings = @tracer.trace(spot, at, (from, until) => read_log(book, plan, from, until))
      Report(read_assays(book, findings), grouping).text()
    }
    :balance(period) =>
      @tracer.balance(period, (from, until) => read_log(book, plan, from, until)).text()
  }
}

// Assays are only looked at once the search is over, so they can't steer it.
fn read_assays(book: Frozen<Logbook>, findings: Findings) -> Findings fails Rejection {
  store.read_state(copy book, state => regrade(findings, state)) catch error.Error(e) {
    Log.line("can't read the assays: {e}")
    fail :down
  }
}

fn regrade(findings: Findings, book: Logbook) -> Findings {
  // Only grades change. The same loads have the same parts of the sample, as does the unknown ore.
  claim result == Findings { ..findings, credits: result.credits }
  claim result.credits.size == findings.credits.size
  claim every i, credit in result.credits {
    was = findings.credits[i]
    credit.parts == was.parts and credit.load == Load { ..was.load, grade: credit.load.grade }
  }

  // A load has its assay's grade if there is one, and otherwise the one that it was logged with.
  claim every i, credit in result.credits {
    logged = findings.credits[i].load
    credit.load.grade == (book.assay_of(logged.ticket) else logged.grade)
  }

  // A lookup for each load is slow even in an empty table.
  if not book.has_assays() { return findings }

  credits = findings.credits.map(credit => Credit {
    load: Load { ..credit.load, grade: book.grade_of(credit.load) },
    parts: credit.parts,
  })

  Findings { ..findings, credits }
}

fn read_log(book: Frozen<Logbook>, plan: Layout, from: Second, until: Second) -> List<TimedAction>
    fails Rejection {
  // A search can be long, so this lets loggers be answered, and the server be stopped.
  _ = tasks.yield_now()
  if tasks.is_canceled() { fail :down }

  log = store.read_state(
    copy book,
    state => state.entries_between(from, until),
  ) catch error.Error(e) {
    Log.line("can't read the log: {e}")
    fail :down
  }

  // Every entry fitted the plant when it was logged, but the plant's file may have been edited.
  log.map(entry => {
    action = entry.event.action_in(plan) catch _ {
      fail Rejection.misfit(entry.at, entry.event.place())
    }

    TimedAction { at: entry.at, action }
  })
}
