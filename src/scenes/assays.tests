// What the lab's assays do to the grades in a reply.
import tasks
import server/scenarios { power_loss, set_disk_fault, start }
import ../main {
  all_from, all_unlogged, answer, ask, balance_of, belt_plant, log, surveyed_plant, surveyed_tank,
  with_plant,
}
import ../rejection

with scenarios

// The tank is emptied, and then gets a load with no grade and one with an estimate.
const refilled_tank = [
  "STOCK mix 00:10:00 0 0",
  "LOAD G mix 00:10:00 30 ? north",
  "LOAD H mix 00:10:00 10 2 north",
]

const partly_graded =
  answer(["grade 2.000 g/t for 25.00%", "75.00% load G north ?", "25.00% load H north 2.000"])

test "an assay gives a grade to a load that had none, and to its origin" {
  with_plant(surveyed_plant, () => {
    log(refilled_tank)
    expect ask("TRACE mix 00:10:01") == partly_graded

    log(["ASSAY G 6"])
    expect ask("TRACE mix 00:10:01") == answer([
      "grade 5.000 g/t for 100.00%",
      "75.00% load G north 6.000",
      "25.00% load H north 2.000",
    ])
    expect ask("ORIGINS mix 00:10:01")
      == answer(["grade 5.000 g/t for 100.00%", "100.00% origin north 5.000"])
  })
}

test "an assay replaces an estimate at every place, and changes no balance" {
  with_plant(surveyed_plant, () => {
    log(surveyed_tank)
    log(["STOCK mix 00:03:00 125 0", "ASSAY E 8"])
    expect ask("TRACE mix 00:01:01") == answer([
      "grade 6.500 g/t for 100.00%",
      "75.00% load E north 8.000",
      "25.00% load F south 2.000",
    ])
    expect ask("TRACE spill 00:03:01") == answer([
      "grade 6.500 g/t for 16.00%",
      "12.00% load E north 8.000",
      "4.00% load F south 2.000",
      "84.00% unknown surplus",
    ])
    expect balance_of("mix 00:00:00 00:04:00") == "0, 40, 105, 0, 25, 20, 100"
  })
}

test "only a later revision replaces an assay, and a grade of 0 is a known one" {
  with_plant(surveyed_plant, () => {
    log(refilled_tank)
    log(["ASSAY G 6"])
    expect ask("TRACE mix 00:10:01").contains("load G north 6.000")

    log(["ASSAY G 0 1"])
    expect ask("ASSAY G 3 1").starts_with("ERR conflict")
    expect ask("ASSAY G 6").starts_with("ERR stale")
    expect ask("TRACE mix 00:10:01") == answer([
      "grade 0.500 g/t for 100.00%",
      "75.00% load G north 0.000",
      "25.00% load H north 2.000",
    ])
  })
}

test "once its assay is withdrawn, a load has its estimate again, or no grade" {
  with_plant(surveyed_plant, () => {
    log(surveyed_tank)
    log(refilled_tank)
    log(["ASSAY E 8", "ASSAY G 0 1"])
    expect ask("TRACE mix 00:01:01").contains("load E north 8.000")
    expect ask("TRACE mix 00:10:01").contains("load G north 0.000")

    log(["ASSAY E ? 1", "ASSAY G ? 2"])
    expect ask("TRACE mix 00:01:01") == answer([
      "grade 3.500 g/t for 100.00%",
      "75.00% load E north 4.000",
      "25.00% load F south 2.000",
    ])
    expect ask("TRACE mix 00:10:01") == partly_graded
  })
}

test "an assay that its withdrawal overtook is stale" {
  with_plant(surveyed_plant, () => {
    log(["LOAD J mix 00:20:00 50 1 pit-3", "ASSAY J ? 1"])
    expect ask("ASSAY J 9") == "ERR stale revision 1 is already logged"
    expect ask("TRACE mix 00:30:01") == all_from("J pit-3 1.000")
  })
}

test "an assay may arrive before its load, and stands when the load is repeated or corrected" {
  with_plant(surveyed_plant, () => {
    sent = ["ASSAY A 2", "LOAD A rom 00:00:00 100 7 north"]
    log(if each(false, true) { sent.reversed() } else { copy sent[..] })
    expect ask("TRACE rom 00:00:01") == all_from("A north 2.000")
    log(sent)
    expect ask("LOAD A rom 00:00:00 100 2 north").starts_with("ERR conflict")

    log(["LOAD A mix 00:00:00 90 9 north 1"])
    expect ask("TRACE mix 00:00:01") == all_from("A north 2.000")

    log(["ASSAY A ? 1"])
    expect ask("TRACE mix 00:00:01").ends_with("load A north 9.000")
  })
}

test "an assay has to have a grade that's in range, and a revision that's a number" {
  with_plant(surveyed_plant, () => {
    expect ask("ASSAY G").starts_with("ERR usage")
    for rest in ["-1 3", "1.2345 3", "1000000.001 3", "2 x"] {
      expect ask("ASSAY G {rest}").starts_with("ERR value")
    }
  })
}

// ## Races and faults

test "when a load, two assays of it and a sample arrive at once, one assay stands" {
  with_plant(belt_plant, () => {
    question = "TRACE rom 00:00:01"
    requests = ["ASSAY A 3", "ASSAY A 4", "LOAD A rom 00:00:00 60 1 north", question]
    replies = simulate(only: [], () => tasks.map_index(4, i => ask(requests[i], "client-{i}")))
    expect replies[..3].sorted() == ["ERR {rejection.Rejection.conflict.describe()}", "OK", "OK"]

    assayed = all_from(if replies[0] == "OK" { "A north 3.000" } else { "A north 4.000" })
    expect replies[3] == all_unlogged
      or replies[3] == all_from("A north 1.000")
      or replies[3] == assayed
    expect ask(question) == assayed
  })
}

test "an assay and a withdrawal both stand after a restart" {
  with_plant(surveyed_plant, () => {
    log(refilled_tank)
    log(["ASSAY G 6", "ASSAY G ? 2", "ASSAY H 4.125"])

    power_loss()
    start([])
    expect ask("ORIGINS mix 00:10:01")
      == answer(["grade 4.125 g/t for 25.00%", "100.00% origin north 4.125"])
  })
}

test "an assay that can't be saved isn't confirmed" {
  with_plant(belt_plant, () => {
    set_disk_fault(:full)
    expect ask("ASSAY A 3").starts_with("ERR down")
    set_disk_fault(:ok)
    expect ask("ASSAY A 4") == "OK"
  })
}

test "whatever fails, a confirmed assay is kept" {
  with_plant(belt_plant, () => {
    reply = simulate(() => ask("ASSAY A 3"))
    power_loss()
    start([])
    if reply == "OK" { expect ask("ASSAY A 4", "later").starts_with("ERR conflict") }
  })
}
