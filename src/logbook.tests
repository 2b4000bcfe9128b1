import ./helpers { flow, speed, tip }

test "entries come back in order of time, from one time until just before another" {
  log = [tip(10, "B", "rom", 1), speed(11, "cv", 1), flow(12, "a", "b", 1), tip(13, "A", "rom", 1)]
  var book = Logbook()
  for entry in reverse log { book.record(entry, 0) }

  from = each(10..=14)
  until = each(from..=14)
  expect book.entries_between(from, until) == copy log[from - 10..until - 10]
}

test "a change is noticed at its hour, and a load that's moved at both of its hours" {
  var book = Logbook()
  book.record(tip(3_700, "A", "rom", 1), 0)
  expect book.first_change_since(0) == 3_600

  version = book.version
  book.record(tip(3_700, "A", "rom", 1), 0)
  expect book.first_change_since(version) is none

  book.record(each(speed(7_200, "cv", 1), flow(10_799, "a", "b", 1)), 0)
  expect book.first_change_since(version) == 7_200

  book.record(tip(20_000, "A", "rom", 1), 1)
  expect book.first_change_since(version) == 3_600
  expect book.entries_between(0, 7_200).is_empty()
}

type Few = Int where 0 <= it <= 2

// Makes an entry whose values follow from what it's about and its revision, as an honest logger's
// do.
fn honest_entry(kind: Few, which: Few, revision: Few) -> Entry {
  match kind {
    0 => tip(revision, Name("T{which}"), "rom", 1)
    1 => speed(which, "cv", Speed(amounts.Hundredths(revision)))
    else => flow(which, "a", "b", Rate(amounts.Hundredths(revision)))
  }
}

fn log_after(sent: [(Few, Few, Few)]) -> List<Entry> {
  var book = Logbook()
  for (kind, which, revision) in sent {
    book.record(honest_entry(kind, which, revision), u32(revision)) catch :stale {}
  }

  book.entries_between(0, 3)
}

test "the log is the same whatever the order, and however often each entry arrives" (
  sent: List<(Few, Few, Few)>,
) {
  expect log_after(sent) == log_after(sent.reversed())
  expect log_after(sent) == log_after(sent.sorted() + sent)
}
