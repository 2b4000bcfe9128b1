// These tests run the real main on a simulated network, disk and clock. Every plant's first day is
// 2027-01-01.
import tasks
import server/scenarios {
  checkpoint, power_loss, send_sigterm, set_disk_fault, start, udp_connect_to, write_bytes,
}
import ./rejection

with scenarios

const token = "0123456789abcdef"

// The clock starts just after 09:00 UTC on 2027-03-01.
const before_start = "2026-12-31T23:59:59Z"
const in_four_minutes = "2027-03-01T09:04:00Z"
const in_ten_minutes = "2027-03-01T09:10:00Z"
const in_an_hour = "2027-03-01T10:00:00Z"

const belt_plant = `
  {"start": "2027-01-01T00:00:00Z", "units": [
    {"kind": "bin", "name": "rom", "metered_to": ["cv1"]},
    {"kind": "belt", "name": "cv1", "meters": 120, "to": "mill"},
    {"kind": "tank", "name": "mill", "opening_tons": 10, "metered_to": ["tails"]},
    {"kind": "exit", "name": "tails"}
  ]}
  `

const surveyed_plant = `
  {"start": "2027-01-01T00:00:00Z", "units": [
    {"kind": "bin", "name": "rom", "metered_to": ["out"]},
    {"kind": "tank", "name": "mix", "overflow": {"above_tons": 100, "to": "spill"}},
    {"kind": "belt", "name": "cv", "meters": 10, "to": "out"},
    {"kind": "exit", "name": "out"},
    {"kind": "exit", "name": "spill"}
  ]}
  `

const mixing_plant = `
  {"start": "2027-01-01T00:00:00Z", "units": [
    {"kind": "bin", "name": "rom", "metered_to": ["mix"]},
    {"kind": "tank", "name": "mix"}
  ]}
  `

fn with_plant(plant_file: Str, scene: fn()) {
  scenarios.run(
    main,
    settings: ["--listen", "127.0.0.1:8090", "--plant", "plant.json", "TOKENS=lab:{token}"],
    files: [("plant.json", plant_file)],
    scene,
  )
}

fn restart_with(plant_file: Str) {
  send_sigterm()
  scenarios.write_file("plant.json", plant_file)
  start([])
}

// Sends one datagram, and returns the reply, which is empty if there wasn't one.
fn exchange(client: Str, datagram: [u8]) -> Text {
  udp_connect_to(client, 8090)
  write_bytes(client, datagram, 10s).bytes().utf8_lossy()
}

// Sends a request, and returns the reply without its tag. A time such as 00:06:00 is on the first
// day.
fn ask(request: Str, client: Str = "station") -> Text {
  words = request.words().map(word => {
    if word.size == 8 and word.has(':') { "2027-01-01T{word}Z" } else { Text(word) }
  })

  exchange(client, "{token} tag {words.join(" ")}").trim_prefix("tag ").trim_end()
}

fn log(requests: [Str]) {
  for request in requests { expect ask(request) == "OK" }
}

fn load(ticket: Str, tons: Int) -> Text { "LOAD {ticket} rom 2027-01-01T08:00:00Z {tons} 2 north" }

// Returns a balance's figures, without their words or any zeros after the point.
fn balance_of(period: Str) -> Text {
  reply = ask("BALANCE {period}")
  expect reply.starts_with("OK\n")
  reply.lines()[1..]
    .map(line => line.cut(' ').1?.to_float() else panic("no figure in {line}"))
    .map(tons => "{tons}")
    .join(", ")
}

// The reply that has these lines after its OK.
fn answer(lines: [Str]) -> Text { "OK\n{lines.join("\n")}" }

// The reply for a sample that's all one load, which is given as its ticket, origin and grade.
fn all_from(source: Str) -> Text {
  grade = source.cut_last(' ').1 else panic("no grade in {source}")
  answer(["grade {grade} g/t for 100.00%", "100.00% load {source}"])
}

const all_opening = answer(["grade ? g/t for 0.00%", "100.00% unknown opening-stock"])
const all_unlogged = answer(["grade ? g/t for 0.00%", "100.00% unknown unlogged"])
const all_surplus = answer(["grade ? g/t for 0.00%", "100.00% unknown surplus"])

test "a reply begins with its request's tag" {
  with_plant(belt_plant, () => {
    expect exchange("a", "{token} r1 {load("T1", 90)}\n") == "r1 OK\n"
    expect exchange("a", "{token} r2 DIG") == "r2 ERR command there is no such command\n"
  })
}

test "a datagram without a valid token gets no reply, and changes nothing" {
  with_plant(belt_plant, () => {
    expect exchange("a", "fedcba9876543210 r1 {load("T1", 50)}") == ""
    expect exchange("a", token) == ""
    expect exchange("a", [0xff, ' ', 0xfe]) == ""
    expect ask(load("T1", 90)) == "OK"
  })
}

test "a request that isn't UTF-8 is refused, and not ignored" {
  with_plant(belt_plant, () => {
    // The origin ends with an é in Latin-1.
    latin: List<u8> = concat(["{token} r1 {load("T1", 90)}", [0xe9]])
    expect exchange("a", latin) == "r1 ERR value the origin is malformed or out of range\n"
  })
}

test "an entry has to name a real place, and a time between the start and now" {
  with_plant(belt_plant, () => {
    expect ask("LOAD T1 pit 08:00:00 90 2 north").starts_with("ERR place")
    expect ask("LOAD T1 rom {before_start} 90 2 north").starts_with("ERR early")
    expect ask("LOAD T1 rom {in_ten_minutes} 90 2 north").starts_with("ERR future")
    expect ask("LOAD T1 rom 00:00:00 90 2 north") == "OK"
    expect ask("LOAD T2 rom {in_four_minutes} 90 2 north") == "OK"
  })
}

test "a speed has to be a belt's, and a flow a meter's" {
  with_plant(belt_plant, () => {
    expect ask("SPEED rom 08:00:00 2") == "ERR place rom isn't a belt"
    expect ask("FLOW cv1 mill 08:00:00 2") == "ERR place there is no meter from cv1 to mill"
    expect ask("FLOW cv1 rom 08:00:00 2") == "ERR place there is no meter from cv1 to rom"
  })
}

test "a belt or a meter has one reading for each second" {
  with_plant(belt_plant, () => {
    gauge = each("SPEED cv1", "FLOW rom cv1")
    for _ in 0..2 { expect ask("{gauge} 08:00:00 2") == "OK" }
    expect ask("{gauge} 2027-01-01T10:00:00+02:00 3").starts_with("ERR conflict")
    expect ask("{gauge} 08:00:01 3") == "OK"
    expect ask("{gauge} 08:00:00 3 1") == "OK"
    expect ask("{gauge} 08:00:00 2").starts_with("ERR stale")
  })
}

test "a repeat is confirmed, and only a later revision corrects an entry" {
  with_plant(belt_plant, () => {
    for _ in 0..2 { expect ask(load("T1", 90)) == "OK" }
    expect ask(load("T1", 80)).starts_with("ERR conflict")
    expect ask("{load("T1", 80)} 1") == "OK"
    expect ask(load("T1", 90)).starts_with("ERR stale")
  })
}

test "when two loggers use one ticket at once, only one succeeds" {
  with_plant(belt_plant, () => {
    replies = simulate(only: [], () => tasks.map_index(2, i => ask(load("T1", i), "logger-{i}")))
    expect replies.sorted() == ["ERR {rejection.Rejection.conflict.describe()}", "OK"]
  })
}

test "an entry that can't be saved isn't confirmed" {
  with_plant(belt_plant, () => {
    set_disk_fault(:full)
    expect ask(load("T1", 90)).starts_with("ERR down")
    set_disk_fault(:ok)
    expect ask(load("T1", 80)) == "OK"
  })
}

test "whatever fails, a confirmed entry is kept" {
  with_plant(belt_plant, () => {
    reply = simulate(() => ask(load("T1", 90)))
    power_loss()
    start([])
    if reply == "OK" {
      expect ask(load("T1", 80), "later").starts_with("ERR conflict")
    }
  })
}

test "a shutdown is prompt" {
  with_plant(belt_plant, () => {
    expect ask(load("T1", 90)) == "OK"
    since = checkpoint()
    send_sigterm()
    expect since.exit_codes() == [0] and checkpoint().at - since.at < 1000
  })
}

// From 01:00, the plant runs at 60 t/h. So A is on the belt until 02:01, and B after that.
const shift = [
  "LOAD A rom 00:30:00 60 1 north",
  "LOAD B rom 00:40:00 600 3 south",
  "SPEED cv1 01:00:00 2",
  "FLOW rom cv1 01:00:00 60",
  "FLOW mill tails 01:01:00 60",
]

test "a sample is traced to its loads or their origins" {
  with_plant(belt_plant, () => {
    log(shift)
    expect ask("TRACE cv1 01:00:59") == all_unlogged
    expect ask("TRACE cv1 01:01:01") == all_from("A north 1.000")
    expect ask("TRACE cv1 02:00:31") == all_from("A north 1.000")
    expect ask("TRACE cv1@60 02:00:31") == all_from("B south 3.000")

    // The mill holds 599 seconds' flow, and has had B for 600. So B is 1 - (598/599)^600 of it.
    expect ask("ORIGINS mill 02:11:01") == answer([
      "grade 2.267 g/t for 99.91%",
      "63.30% origin south 3.000",
      "36.61% origin north 1.000",
      "0.09% unknown opening-stock",
    ])
  })
}

test "a sample has to be from a real spot, and a time between the start and now" {
  with_plant(belt_plant, () => {
    expect ask("TRACE pit 01:00:00") == "ERR place the plant has no unit named pit"
    expect ask("TRACE mill@1 01:00:00") == "ERR place mill isn't a belt"
    expect ask("TRACE cv1@120.01 01:00:00") == "ERR place that's past the end of cv1"
    expect ask("TRACE cv1@120 01:00:00") == all_unlogged
    expect ask("TRACE cv1 {before_start}").starts_with("ERR early")
    expect ask("TRACE cv1 {in_an_hour}").starts_with("ERR future")
  })
}

test "a late entry or a correction changes later answers, and a restart doesn't" {
  with_plant(belt_plant, () => {
    log(shift)
    question = "TRACE cv1 08:00:00"
    expect ask(question) == all_from("B south 3.000")

    expect ask("SPEED cv1 01:30:00 0") == "OK"
    expect ask(question) == all_from("A north 1.000")

    expect ask("LOAD A rom 07:00:00 60 1 north 1") == "OK"
    expect ask(question) == all_from("B south 3.000")

    power_loss()
    start([])
    expect ask(question) == all_from("B south 3.000")
  })
}

test "stations that ask while a logger writes get the answer from before or after" {
  with_plant(belt_plant, () => {
    log(shift)
    question = "TRACE cv1 08:00:00"
    requests = [question, "SPEED cv1 01:30:00 0", question]
    replies = simulate(only: [], () => tasks.map_index(3, i => ask(requests[i], "client-{i}")))
    expect replies[1] == "OK"
    expect [replies[0], replies[2]].all(
      reply => reply == all_from("A north 1.000") or reply == all_from("B south 3.000")
    )
    expect ask(question) == all_from("A north 1.000")
  })
}

// The next two have much less to replay than the one above, so they're run in many more orders.
// desk.tests has a short race that involves checkpoints.
test "a logger that asks once its correction is confirmed sees it, whoever else is asking" {
  with_plant(belt_plant, () => {
    log(["LOAD A rom 00:00:01 60 1 north"])
    question = "TRACE rom 00:00:02"
    correct_and_ask = ["LOAD A rom 00:00:02 60 1 north 1", question]
    (station, logger) = simulate(
      only: [],
      () => tasks.all(
        () => ask(question),
        () => correct_and_ask.map(request => ask(request, "logger")),
      ),
    )
    expect station == all_from("A north 1.000") or station == all_unlogged
    expect logger == ["OK", all_unlogged]
  })
}

test "stations that ask at once each get the answer to their own question" {
  with_plant(belt_plant, () => {
    log(["LOAD A rom 00:00:00 60 1 north"])
    places = ["rom", "cv1", "rom"]
    replies = simulate(
      only: [],
      () => tasks.map_index(3, i => ask("TRACE {places[i]} 00:00:01", "client-{i}")),
    )
    expect replies == [all_from("A north 1.000"), all_unlogged, all_from("A north 1.000")]
  })
}

test "wherever a search is stopped, every station hears, and only that question is refused" {
  with_plant(belt_plant, () => {
    log(["LOAD A rom 00:00:00 60 1 north"])
    questions = ["rom", "cv1", "rom", "mill"].map(place => "TRACE {place} 00:00:01")
    answers = [all_from("A north 1.000"), all_unlogged, all_from("A north 1.000"), all_opening]
    since = checkpoint()
    replies =
      simulate(only: [:task_panic], () => tasks.map_index(4, i => ask(questions[i], "client-{i}")))

    var refused = Set<Text>()
    for i, reply in replies {
      if reply == answers[i] { continue }
      expect reply == "ERR {rejection.Rejection.down.describe()}"
      refused.add(questions[i])
    }

    expect refused.size <= since.log_lines().count(line => line.contains("a trace was stopped"))
    for i, question in questions { expect ask(question) == answers[i] }
  })
}

test "an edited plant applies to the whole log, and entries that no longer fit aren't ignored" {
  with_plant(belt_plant, () => {
    log(shift)
    restart_with(belt_plant.replace("120", "240"))
    expect ask("TRACE cv1 02:01:31") == all_from("A north 1.000")

    renamed = belt_plant.replace("rom", "pad")
    restart_with(renamed)
    expect ask("TRACE cv1 02:01:31")
      == "ERR plant the plant's file lacks rom, which was logged at 2027-01-01T00:30:00.000Z"

    restart_with(renamed.replace("T00:00:00Z", "T02:00:00Z"))
    expect ask("TRACE mill 02:01:31").ends_with("100.00% unknown opening-stock")
  })
}

// ## Measured stocks and balances

// At 00:06:00, the log has 170 t left in the bin, and the first 70 t of that is A.
const draining_bin = [
  "LOAD A rom 00:00:00 100 2 north",
  "LOAD B rom 00:00:10 100 1 south",
  "FLOW rom out 00:01:00 360",
]

test "a bin's shortfall brings its next load forward, and shows in its balance" {
  with_plant(surveyed_plant, () => {
    log(draining_bin)
    expect ask("TRACE rom 00:09:20") == all_from("A north 2.000")

    log(["STOCK rom 00:06:00 120 0"])
    expect ask("TRACE rom 00:09:19") == all_from("A north 2.000")
    expect ask("TRACE rom 00:09:20") == all_from("B south 1.000")
    expect ask("BALANCE rom 00:00:00 00:06:00") == answer([
      "opening 0.000",
      "in 200.000",
      "surplus 0.000",
      "unlogged 0.000",
      "out 30.000",
      "shortfall 50.000",
      "closing 120.000",
    ])
  })
}

test "a shortfall that's corrected to a surplus puts unknown ore ahead of a bin's loads" {
  with_plant(surveyed_plant, () => {
    log(draining_bin)
    log(["STOCK rom 00:06:00 120 0"])
    expect ask("TRACE rom 00:09:20") == all_from("B south 1.000")

    log(["STOCK rom 00:06:00 200 10 1"])
    for at in ["00:06:00", "00:09:20"] { expect ask("TRACE rom {at}") == all_from("A north 2.000") }
    for at in ["00:06:01", "00:09:19"] { expect ask("TRACE rom {at}") == all_surplus }
    expect balance_of("rom 00:00:00 00:06:00") == "0, 200, 20, 0, 30, 0, 190"
  })
}

test "a measurement that's corrected to have the stock at its margin's end changes nothing" {
  with_plant(surveyed_plant, () => {
    log(draining_bin)
    log(["STOCK rom 00:06:00 200 10 1"])
    expect ask("TRACE rom 00:06:01") == all_surplus

    log(["STOCK rom 00:06:00 175 5 2"])
    expect balance_of("rom 00:00:00 00:06:00") == "0, 200, 0, 0, 30, 0, 170"
    expect ask("TRACE rom 00:17:39") == all_from("A north 2.000")
    expect ask("TRACE rom 00:17:40") == all_from("B south 1.000")
  })
}

test "a repeated measurement is confirmed, and only a later revision changes its margin" {
  with_plant(surveyed_plant, () => {
    for _ in 0..2 { expect ask("STOCK rom 00:06:00 175 5 2") == "OK" }
    expect ask("STOCK rom 00:06:00 175 6 2").starts_with("ERR conflict")
    expect ask("STOCK rom 00:06:00 175 6 1").starts_with("ERR stale")
  })
}

const late_trucks = ["LOAD C rom 00:05:00 40 3 west", "LOAD D rom 00:06:00 10 3 west"]

test "a late truck adds to a shortfall, and one in the measurement's own second lands after it" {
  with_plant(surveyed_plant, () => {
    log(draining_bin)
    log(["STOCK rom 00:06:00 120 0"])
    expect balance_of("rom 00:00:00 00:06:00") == "0, 200, 0, 0, 30, 50, 120"

    log(late_trucks)
    expect balance_of("rom 00:00:00 00:06:00") == "0, 240, 0, 0, 30, 90, 120"
    expect ask("TRACE out 00:06:00") == all_from("A north 2.000")
    expect ask("TRACE out 00:06:01") == all_from("B south 1.000")
    expect balance_of("rom 00:06:00 00:06:01") == "120, 10, 0, 0, 0.1, 0, 129.9"
  })
}

test "a corrected measurement stands after a restart, and its bin runs dry from that stock" {
  with_plant(surveyed_plant, () => {
    log(draining_bin)
    log(["STOCK rom 00:06:00 175 5 2", "STOCK rom 00:06:00 120 0 3"])
    log(late_trucks)

    power_loss()
    start([])
    expect balance_of("rom 00:06:00 01:06:00") == "120, 10, 0, 230, 360, 0, 0"
    expect balance_of("rom 00:06:00 00:06:00") == "120, 0, 0, 0, 0, 0, 120"
    expect ask("TRACE out 00:06:01") == all_from("B south 1.000")
  })
}

// The tank has a shortfall of 20 t, and then a surplus of 5 t.
const surveyed_tank = [
  "LOAD E mix 00:00:00 30 4 north",
  "LOAD F mix 00:00:00 10 2 south",
  "STOCK mix 00:01:00 20 0",
  "STOCK mix 00:02:00 25 0",
]

test "a tank loses evenly and mixes a surplus in, and its overflow draws on the corrected stock" {
  with_plant(surveyed_plant, () => {
    log(surveyed_tank)
    expect ask("TRACE mix 00:01:01") == answer([
      "grade 3.500 g/t for 100.00%",
      "75.00% load E north 4.000",
      "25.00% load F south 2.000",
    ])
    expect ask("ORIGINS mix 00:02:01") == answer([
      "grade 3.500 g/t for 80.00%",
      "60.00% origin north 4.000",
      "20.00% origin south 2.000",
      "20.00% unknown surplus",
    ])

    log(["STOCK mix 00:03:00 125 0"])
    expect ask("TRACE spill 00:03:01") == answer([
      "grade 3.500 g/t for 16.00%",
      "12.00% load E north 4.000",
      "4.00% load F south 2.000",
      "84.00% unknown surplus",
    ])
    expect balance_of("mix 00:00:00 00:04:00") == "0, 40, 105, 0, 25, 20, 100"
  })
}

test "a measurement has to be of a bin or a tank, at a time between the start and now" {
  with_plant(surveyed_plant, () => {
    for place in ["cv", "out"] {
      expect ask("STOCK {place} 00:01:00 5 0") == "ERR place {place} isn't a bin or a tank"
    }

    expect ask("STOCK pit 00:01:00 5 0").starts_with("ERR place")
    expect ask("STOCK rom 00:01:00 5").starts_with("ERR usage")
    expect ask("STOCK rom 00:01:00 5 -1").starts_with("ERR value")
    expect ask("STOCK rom {before_start} 5 0").starts_with("ERR early")
    expect ask("STOCK rom {in_ten_minutes} 5 0").starts_with("ERR future")
  })
}

test "a balance has to be of a bin or a tank, forward in time between the start and now" {
  with_plant(surveyed_plant, () => {
    for place in ["cv", "out", "pit"] {
      expect ask("BALANCE {place} 00:00:00 00:01:00").starts_with("ERR place")
    }

    expect ask("BALANCE rom 00:02:00 00:01:00") == "ERR value that period ends before it begins"

    // A time that isn't allowed is refused as such, even if the period is backward too.
    for (time, refusal) in [(before_start, "ERR early"), (in_ten_minutes, "ERR future")] {
      expect ask("BALANCE rom {time} 00:01:00").starts_with(refusal)
      expect ask("BALANCE rom 00:01:00 {time}").starts_with(refusal)
    }
  })
}

test "a balance and a sample that race a measurement each get their own answer, from before or after" {
  with_plant(belt_plant, () => {
    log(["LOAD A rom 00:00:00 60 1 north"])
    requests = ["BALANCE rom 00:00:00 00:00:01", "STOCK rom 00:00:01 70 0", "TRACE rom 00:00:02"]
    before = ask(requests[0])
    replies = simulate(only: [], () => tasks.map_index(3, i => ask(requests[i], "client-{i}")))
    after = ask(requests[0])
    expect before.ends_with("closing 60.000") and after.ends_with("closing 70.000")
    expect replies[0] == before or replies[0] == after
    expect replies[1] == "OK"
    expect replies[2] == all_from("A north 1.000") or replies[2] == all_surplus
  })
}

test "a measurement isn't ignored if its bin becomes an exit" {
  with_plant(surveyed_plant, () => {
    log(["STOCK rom 00:01:00 5 0"])
    restart_with(
      surveyed_plant.replace(`"bin", "name": "rom", "metered_to": ["out"]`, `"exit", "name": "rom"`)
    )
    expect ask("TRACE mix 00:01:01")
      .starts_with("ERR plant the plant's file lacks the bin or tank rom")
  })
}

// ## Assays

// The tank is emptied, and then gets a load with no grade and one with an estimate.
const refilled_tank = [
  "STOCK mix 00:10:00 0 0",
  "LOAD G mix 00:10:00 30 ? north",
  "LOAD H mix 00:10:00 10 2 north",
]

const partly_graded =
  answer(["grade 2.000 g/t for 25.00%", "75.00% load G north ?", "25.00% load H north 2.000"])

test "an assay gives a grade to a load that had none, and to its origin" {
  with_plant(surveyed_plant, () => {
    log(refilled_tank)
    expect ask("TRACE mix 00:10:01") == partly_graded

    log(["ASSAY G 6"])
    expect ask("TRACE mix 00:10:01") == answer([
      "grade 5.000 g/t for 100.00%",
      "75.00% load G north 6.000",
      "25.00% load H north 2.000",
    ])
    expect ask("ORIGINS mix 00:10:01")
      == answer(["grade 5.000 g/t for 100.00%", "100.00% origin north 5.000"])
  })
}

test "an assay replaces an estimate at every place, and changes no balance" {
  with_plant(surveyed_plant, () => {
    log(surveyed_tank)
    log(["STOCK mix 00:03:00 125 0", "ASSAY E 8"])
    expect ask("TRACE mix 00:01:01") == answer([
      "grade 6.500 g/t for 100.00%",
      "75.00% load E north 8.000",
      "25.00% load F south 2.000",
    ])
    expect ask("TRACE spill 00:03:01") == answer([
      "grade 6.500 g/t for 16.00%",
      "12.00% load E north 8.000",
      "4.00% load F south 2.000",
      "84.00% unknown surplus",
    ])
    expect balance_of("mix 00:00:00 00:04:00") == "0, 40, 105, 0, 25, 20, 100"
  })
}

test "only a later revision replaces an assay, and a grade of 0 is a known one" {
  with_plant(surveyed_plant, () => {
    log(refilled_tank)
    log(["ASSAY G 6"])
    expect ask("TRACE mix 00:10:01").contains("load G north 6.000")

    log(["ASSAY G 0 1"])
    expect ask("ASSAY G 3 1").starts_with("ERR conflict")
    expect ask("ASSAY G 6").starts_with("ERR stale")
    expect ask("TRACE mix 00:10:01") == answer([
      "grade 0.500 g/t for 100.00%",
      "75.00% load G north 0.000",
      "25.00% load H north 2.000",
    ])
  })
}

test "once its assay is withdrawn, a load has its estimate again, or no grade" {
  with_plant(surveyed_plant, () => {
    log(surveyed_tank)
    log(refilled_tank)
    log(["ASSAY E 8", "ASSAY G 0 1"])
    expect ask("TRACE mix 00:01:01").contains("load E north 8.000")
    expect ask("TRACE mix 00:10:01").contains("load G north 0.000")

    log(["ASSAY E ? 1", "ASSAY G ? 2"])
    expect ask("TRACE mix 00:01:01") == answer([
      "grade 3.500 g/t for 100.00%",
      "75.00% load E north 4.000",
      "25.00% load F south 2.000",
    ])
    expect ask("TRACE mix 00:10:01") == partly_graded
  })
}

test "an assay and a withdrawal both stand after a restart" {
  with_plant(surveyed_plant, () => {
    log(refilled_tank)
    log(["ASSAY G 6", "ASSAY G ? 2", "ASSAY H 4.125"])

    power_loss()
    start([])
    expect ask("ORIGINS mix 00:10:01")
      == answer(["grade 4.125 g/t for 25.00%", "100.00% origin north 4.125"])
  })
}

test "an assay has to have a grade that's in range, and a revision that's a number" {
  with_plant(surveyed_plant, () => {
    expect ask("ASSAY G").starts_with("ERR usage")
    for rest in ["-1 3", "1.2345 3", "1000000.001 3", "2 x"] {
      expect ask("ASSAY G {rest}").starts_with("ERR value")
    }
  })
}

test "an assay may arrive before its load, and stands when the load is repeated or corrected" {
  with_plant(surveyed_plant, () => {
    sent = ["ASSAY A 2", "LOAD A rom 00:00:00 100 7 north"]
    log(if each(false, true) { sent.reversed() } else { copy sent[..] })
    expect ask("TRACE rom 00:00:01") == all_from("A north 2.000")
    log(sent)
    expect ask("LOAD A rom 00:00:00 100 2 north").starts_with("ERR conflict")

    log(["LOAD A mix 00:00:00 90 9 north 1"])
    expect ask("TRACE mix 00:00:01") == all_from("A north 2.000")

    log(["ASSAY A ? 1"])
    expect ask("TRACE mix 00:00:01").ends_with("load A north 9.000")
  })
}

test "when a load, two assays of it and a sample arrive at once, one assay stands" {
  with_plant(belt_plant, () => {
    question = "TRACE rom 00:00:01"
    requests = ["ASSAY A 3", "ASSAY A 4", "LOAD A rom 00:00:00 60 1 north", question]
    replies = simulate(only: [], () => tasks.map_index(4, i => ask(requests[i], "client-{i}")))
    expect replies[..3].sorted() == ["ERR {rejection.Rejection.conflict.describe()}", "OK", "OK"]

    assayed = all_from(if replies[0] == "OK" { "A north 3.000" } else { "A north 4.000" })
    expect replies[3] == all_unlogged
      or replies[3] == all_from("A north 1.000")
      or replies[3] == assayed
    expect ask(question) == assayed
  })
}

test "an assay that can't be saved isn't confirmed" {
  with_plant(belt_plant, () => {
    set_disk_fault(:full)
    expect ask("ASSAY A 3").starts_with("ERR down")
    set_disk_fault(:ok)
    expect ask("ASSAY A 4") == "OK"
  })
}

test "whatever fails, a confirmed assay is kept" {
  with_plant(belt_plant, () => {
    reply = simulate(() => ask("ASSAY A 3"))
    power_loss()
    start([])
    if reply == "OK" { expect ask("ASSAY A 4", "later").starts_with("ERR conflict") }
  })
}

// ## Stale corrections

test "a stale correction is told which revision stands, and the next one is taken" {
  with_plant(surveyed_plant, () => {
    log(["ASSAY G ? 2", "STOCK rom 00:06:00 120 0 3"])

    // The weighbridge means the origin "pit 3".
    log(["STOCK mix 00:20:00 0 0", "LOAD J mix 00:20:00 50 1 pit 3"])
    expect ask("LOAD J mix 00:20:00 50 1 pit-3 1") == "ERR stale revision 3 is already logged"
    log(["LOAD J mix 00:20:00 50 1 pit-3 4"])
    expect ask("TRACE mix 00:20:01") == all_from("J pit-3 1.000")

    expect ask("ASSAY G 6") == "ERR stale revision 2 is already logged"
    expect ask("STOCK rom 00:06:00 120 0") == "ERR stale revision 3 is already logged"
  })
}

test "whatever is corrected, a stale refusal names the revision that stands" {
  with_plant(belt_plant, () => {
    entry = each(
      load("T1", 90),
      "ASSAY T1 3",
      "SPEED cv1 08:00:00 2",
      "FLOW rom cv1 08:00:00 60",
      "STOCK rom 08:00:00 5 0",
    )

    for standing in [1, 2, 40, 4_294_967_295] {
      expect ask("{entry} {standing}") == "OK"
      for sent in [0, standing / 2, standing - 1] {
        expect ask("{entry} {sent}") == "ERR stale revision {standing} is already logged"
      }
    }
  })
}

// ## Small sources

test "a source with exactly 0.1% is named, and one with 0.095% isn't" {
  with_plant(mixing_plant, () => {
    log([
      "LOAD A mix 00:00:00 999 1 north",
      "LOAD B rom 00:00:00 1 9 south",
      "FLOW rom mix 00:00:01 100",
      "FLOW rom mix 00:00:37 0",
    ])
    expect ask("TRACE mix 00:05:00").lines().last() == "0.10% load B south 9.000"
    expect ask("ORIGINS mix 00:05:00").lines().last() == "0.10% origin south 9.000"

    log(["LOAD A mix 00:00:00 1049 1 north 1"])
    for command in ["TRACE", "ORIGINS"] {
      expect ask("{command} mix 00:05:00").lines().last() == "0.10% small 1"
    }
  })
}
