// Which entries the server takes, how they're corrected, and that it keeps them.
import tasks
import server/scenarios { power_loss, set_disk_fault, start }
import ../main {
  all_from, answer, ask, balance_of, before_start, belt_plant, in_four_minutes, in_ten_minutes,
  load, log, surveyed_plant, with_plant,
}
import ../rejection

with scenarios

// ## What's refused

test "an entry has to name a real place, and a time between the start and now" {
  with_plant(belt_plant, () => {
    expect ask("LOAD T1 pit 08:00:00 90 2 north").starts_with("ERR place")
    expect ask("LOAD T1 rom {before_start} 90 2 north").starts_with("ERR early")
    expect ask("LOAD T1 rom {in_ten_minutes} 90 2 north").starts_with("ERR future")
    expect ask("LOAD T1 rom 00:00:00 90 2 north") == "OK"
    expect ask("LOAD T2 rom {in_four_minutes} 90 2 north") == "OK"
  })
}

test "a speed has to be a belt's, and a flow a meter's" {
  with_plant(belt_plant, () => {
    expect ask("SPEED rom 08:00:00 2") == "ERR place rom isn't a belt"
    expect ask("FLOW cv1 mill 08:00:00 2") == "ERR place there is no meter from cv1 to mill"
    expect ask("FLOW cv1 rom 08:00:00 2") == "ERR place there is no meter from cv1 to rom"
  })
}

test "a measurement has to be of a bin or a tank, at a time between the start and now" {
  with_plant(surveyed_plant, () => {
    for place in ["cv", "out"] {
      expect ask("STOCK {place} 00:01:00 5 0") == "ERR place {place} isn't a bin or a tank"
    }

    expect ask("STOCK pit 00:01:00 5 0").starts_with("ERR place")
    expect ask("STOCK rom 00:01:00 5").starts_with("ERR usage")
    expect ask("STOCK rom 00:01:00 5 -1").starts_with("ERR value")
    expect ask("STOCK rom {before_start} 5 0").starts_with("ERR early")
    expect ask("STOCK rom {in_ten_minutes} 5 0").starts_with("ERR future")
  })
}

// ## Repeats and corrections

test "a repeat is confirmed, and only a later revision corrects an entry" {
  with_plant(belt_plant, () => {
    for _ in 0..2 { expect ask(load("T1", 90)) == "OK" }
    expect ask(load("T1", 80)).starts_with("ERR conflict")
    expect ask("{load("T1", 80)} 1") == "OK"
    expect ask(load("T1", 90)).starts_with("ERR stale")
  })
}

test "a belt or a meter has one reading for each second" {
  with_plant(belt_plant, () => {
    gauge = each("SPEED cv1", "FLOW rom cv1")
    for _ in 0..2 { expect ask("{gauge} 08:00:00 2") == "OK" }
    expect ask("{gauge} 2027-01-01T10:00:00+02:00 3").starts_with("ERR conflict")
    expect ask("{gauge} 08:00:01 3") == "OK"
    expect ask("{gauge} 08:00:00 3 1") == "OK"
    expect ask("{gauge} 08:00:00 2").starts_with("ERR stale")
  })
}

test "a repeated measurement is confirmed, and only a later revision changes its margin" {
  with_plant(surveyed_plant, () => {
    for _ in 0..2 { expect ask("STOCK rom 00:06:00 175 5 2") == "OK" }
    expect ask("STOCK rom 00:06:00 175 6 2").starts_with("ERR conflict")
    expect ask("STOCK rom 00:06:00 175 6 1").starts_with("ERR stale")
  })
}

test "a load that's corrected to no weight is in no sample and no balance" {
  with_plant(surveyed_plant, () => {
    log(["LOAD J mix 00:20:00 50 1 pit-3", "LOAD K mix 00:30:00 30 5 east"])
    expect ask("TRACE mix 00:30:01") == answer([
      "grade 2.500 g/t for 100.00%",
      "62.50% load J pit-3 1.000",
      "37.50% load K east 5.000",
    ])

    log(["LOAD K mix 00:30:00 0 5 east 1"])
    expect ask("TRACE mix 00:30:01") == all_from("J pit-3 1.000")
    expect balance_of("mix 00:30:00 00:31:00") == "50, 0, 0, 0, 0, 0, 50"
  })
}

test "a stale correction is told which revision stands, and the next one is taken" {
  with_plant(surveyed_plant, () => {
    log(["ASSAY G ? 2", "STOCK rom 00:06:00 120 0 3"])

    // The weighbridge means the origin "pit 3".
    log(["STOCK mix 00:20:00 0 0", "LOAD J mix 00:20:00 50 1 pit 3"])
    expect ask("LOAD J mix 00:20:00 50 1 pit-3 1") == "ERR stale revision 3 is already logged"
    log(["LOAD J mix 00:20:00 50 1 pit-3 4"])
    expect ask("TRACE mix 00:20:01") == all_from("J pit-3 1.000")

    expect ask("ASSAY G 6") == "ERR stale revision 2 is already logged"
    expect ask("STOCK rom 00:06:00 120 0") == "ERR stale revision 3 is already logged"
  })
}

test "whatever is corrected, a stale refusal names the revision that stands" {
  with_plant(belt_plant, () => {
    entry = each(
      load("T1", 90),
      "ASSAY T1 3",
      "SPEED cv1 08:00:00 2",
      "FLOW rom cv1 08:00:00 60",
      "STOCK rom 08:00:00 5 0",
    )

    for standing in [1, 2, 40, 4_294_967_295] {
      expect ask("{entry} {standing}") == "OK"
      for sent in [0, standing / 2, standing - 1] {
        expect ask("{entry} {sent}") == "ERR stale revision {standing} is already logged"
      }
    }
  })
}

test "when two loggers use one ticket at once, only one succeeds" {
  with_plant(belt_plant, () => {
    replies = simulate(only: [], () => tasks.map_index(2, i => ask(load("T1", i), "logger-{i}")))
    expect replies.sorted() == ["ERR {rejection.Rejection.conflict.describe()}", "OK"]
  })
}

// ## Faults

test "an entry that can't be saved isn't confirmed" {
  with_plant(belt_plant, () => {
    set_disk_fault(:full)
    expect ask(load("T1", 90)).starts_with("ERR down")
    set_disk_fault(:ok)
    expect ask(load("T1", 80)) == "OK"
  })
}

test "whatever fails, a confirmed entry is kept" {
  with_plant(belt_plant, () => {
    reply = simulate(() => ask(load("T1", 90)))
    power_loss()
    start([])
    if reply == "OK" {
      expect ask(load("T1", 80), "later").starts_with("ERR conflict")
    }
  })
}
