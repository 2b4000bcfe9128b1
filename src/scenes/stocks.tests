// What a measured stock does to samples, and what a balance says.
import tasks
import server/scenarios { power_loss, start }
import ../main {
  all_from, all_surplus, answer, ask, balance_of, before_start, belt_plant, in_ten_minutes, log,
  surveyed_plant, surveyed_tank, with_plant,
}

with scenarios

// ## Measurements

// At 00:06:00, the log has 170 t left in the bin, and the first 70 t of that is A.
const draining_bin = [
  "LOAD A rom 00:00:00 100 2 north",
  "LOAD B rom 00:00:10 100 1 south",
  "FLOW rom out 00:01:00 360",
]

test "a bin's shortfall brings its next load forward, and shows in its balance" {
  with_plant(surveyed_plant, () => {
    log(draining_bin)
    expect ask("TRACE rom 00:09:20") == all_from("A north 2.000")

    log(["STOCK rom 00:06:00 120 0"])
    expect ask("TRACE rom 00:09:19") == all_from("A north 2.000")
    expect ask("TRACE rom 00:09:20") == all_from("B south 1.000")
    expect ask("BALANCE rom 00:00:00 00:06:00") == answer([
      "opening 0.000",
      "in 200.000",
      "surplus 0.000",
      "unlogged 0.000",
      "out 30.000",
      "shortfall 50.000",
      "closing 120.000",
    ])
  })
}

test "a shortfall that's corrected to a surplus puts unknown ore ahead of a bin's loads" {
  with_plant(surveyed_plant, () => {
    log(draining_bin)
    log(["STOCK rom 00:06:00 120 0"])
    expect ask("TRACE rom 00:09:20") == all_from("B south 1.000")

    log(["STOCK rom 00:06:00 200 10 1"])
    for at in ["00:06:00", "00:09:20"] { expect ask("TRACE rom {at}") == all_from("A north 2.000") }
    for at in ["00:06:01", "00:09:19"] { expect ask("TRACE rom {at}") == all_surplus }
    expect balance_of("rom 00:00:00 00:06:00") == "0, 200, 20, 0, 30, 0, 190"
  })
}

test "a measurement that's corrected to have the stock at its margin's end changes nothing" {
  with_plant(surveyed_plant, () => {
    log(draining_bin)
    log(["STOCK rom 00:06:00 200 10 1"])
    expect ask("TRACE rom 00:06:01") == all_surplus

    log(["STOCK rom 00:06:00 175 5 2"])
    expect balance_of("rom 00:00:00 00:06:00") == "0, 200, 0, 0, 30, 0, 170"
    expect ask("TRACE rom 00:17:39") == all_from("A north 2.000")
    expect ask("TRACE rom 00:17:40") == all_from("B south 1.000")
  })
}

const late_trucks = ["LOAD C rom 00:05:00 40 3 west", "LOAD D rom 00:06:00 10 3 west"]

test "a late truck adds to a shortfall, and one in the measurement's own second lands after it" {
  with_plant(surveyed_plant, () => {
    log(draining_bin)
    log(["STOCK rom 00:06:00 120 0"])
    expect balance_of("rom 00:00:00 00:06:00") == "0, 200, 0, 0, 30, 50, 120"

    log(late_trucks)
    expect balance_of("rom 00:00:00 00:06:00") == "0, 240, 0, 0, 30, 90, 120"
    expect ask("TRACE out 00:06:00") == all_from("A north 2.000")
    expect ask("TRACE out 00:06:01") == all_from("B south 1.000")
    expect balance_of("rom 00:06:00 00:06:01") == "120, 10, 0, 0, 0.1, 0, 129.9"
  })
}

test "a corrected measurement stands after a restart, and its bin runs dry from that stock" {
  with_plant(surveyed_plant, () => {
    log(draining_bin)
    log(["STOCK rom 00:06:00 175 5 2", "STOCK rom 00:06:00 120 0 3"])
    log(late_trucks)

    power_loss()
    start([])
    expect balance_of("rom 00:06:00 01:06:00") == "120, 10, 0, 230, 360, 0, 0"
    expect balance_of("rom 00:06:00 00:06:00") == "120, 0, 0, 0, 0, 0, 120"
    expect ask("TRACE out 00:06:01") == all_from("B south 1.000")
  })
}

test "a tank loses evenly and mixes a surplus in, and its overflow draws on the corrected stock" {
  with_plant(surveyed_plant, () => {
    log(surveyed_tank)
    expect ask("TRACE mix 00:01:01") == answer([
      "grade 3.500 g/t for 100.00%",
      "75.00% load E north 4.000",
      "25.00% load F south 2.000",
    ])
    expect ask("ORIGINS mix 00:02:01") == answer([
      "grade 3.500 g/t for 80.00%",
      "60.00% origin north 4.000",
      "20.00% origin south 2.000",
      "20.00% unknown surplus",
    ])

    log(["STOCK mix 00:03:00 125 0"])
    expect ask("TRACE spill 00:03:01") == answer([
      "grade 3.500 g/t for 16.00%",
      "12.00% load E north 4.000",
      "4.00% load F south 2.000",
      "84.00% unknown surplus",
    ])
    expect balance_of("mix 00:00:00 00:04:00") == "0, 40, 105, 0, 25, 20, 100"
  })
}

// ## Balances

test "a balance has to be of a bin or a tank, forward in time between the start and now" {
  with_plant(surveyed_plant, () => {
    for place in ["cv", "out", "pit"] {
      expect ask("BALANCE {place} 00:00:00 00:01:00").starts_with("ERR place")
    }

    expect ask("BALANCE rom 00:02:00 00:01:00") == "ERR value that period ends before it begins"

    // A time that isn't allowed is refused as such, even if the period is backward too.
    for (time, refusal) in [(before_start, "ERR early"), (in_ten_minutes, "ERR future")] {
      expect ask("BALANCE rom {time} 00:01:00").starts_with(refusal)
      expect ask("BALANCE rom 00:01:00 {time}").starts_with(refusal)
    }
  })
}

test "a balance with several faults is refused for its start, then its end, then its place" {
  with_plant(surveyed_plant, () => {
    (early, late) = ("2025-12-31T00:00:00Z", "2099-01-01T00:00:00Z")
    expect ask("BALANCE cv {early} {late}").starts_with("ERR early")
    expect ask("BALANCE cv {late} {early}").starts_with("ERR future")
    expect ask("BALANCE cv 00:02:00 {early}").starts_with("ERR early")
    expect ask("BALANCE cv 00:02:00 00:01:00").starts_with("ERR place")
  })
}

test "a balance and a sample that race a measurement each get their own answer, from before or after" {
  with_plant(belt_plant, () => {
    log(["LOAD A rom 00:00:00 60 1 north"])
    requests = ["BALANCE rom 00:00:00 00:00:01", "STOCK rom 00:00:01 70 0", "TRACE rom 00:00:02"]
    before = ask(requests[0])
    replies = simulate(only: [], () => tasks.map_index(3, i => ask(requests[i], "client-{i}")))
    after = ask(requests[0])
    expect before.ends_with("closing 60.000") and after.ends_with("closing 70.000")
    expect replies[0] == before or replies[0] == after
    expect replies[1] == "OK"
    expect replies[2] == all_from("A north 1.000") or replies[2] == all_surplus
  })
}
