// These tests run the real main on a simulated network, disk and clock. Every plant's first day is
// 2027-01-01. The tests in scenes/ do the same with this file's helpers, for one subject each.
import server/scenarios { checkpoint, send_sigterm, start, udp_connect_to, write_bytes }

with scenarios

const token = "0123456789abcdef"

// The clock starts just after 09:00 UTC on 2027-03-01.
pub const before_start = "2026-12-31T23:59:59Z"
pub const in_four_minutes = "2027-03-01T09:04:00Z"
pub const in_ten_minutes = "2027-03-01T09:10:00Z"
pub const in_an_hour = "2027-03-01T10:00:00Z"

// ## Plants and logs

pub const belt_plant = `
  {"start": "2027-01-01T00:00:00Z", "units": [
    {"kind": "bin", "name": "rom", "metered_to": ["cv1"]},
    {"kind": "belt", "name": "cv1", "meters": 120, "to": "mill"},
    {"kind": "tank", "name": "mill", "opening_tons": 10, "metered_to": ["tails"]},
    {"kind": "exit", "name": "tails"}
  ]}
  `

pub const surveyed_plant = `
  {"start": "2027-01-01T00:00:00Z", "units": [
    {"kind": "bin", "name": "rom", "metered_to": ["out"]},
    {"kind": "tank", "name": "mix", "overflow": {"above_tons": 100, "to": "spill"}},
    {"kind": "belt", "name": "cv", "meters": 10, "to": "out"},
    {"kind": "exit", "name": "out"},
    {"kind": "exit", "name": "spill"}
  ]}
  `

pub const mixing_plant = `
  {"start": "2027-01-01T00:00:00Z", "units": [
    {"kind": "bin", "name": "rom", "metered_to": ["mix"]},
    {"kind": "tank", "name": "mix"}
  ]}
  `

// From 01:00, the plant runs at 60 t/h. So A is on the belt until 02:01, and B after that.
pub const shift = [
  "LOAD A rom 00:30:00 60 1 north",
  "LOAD B rom 00:40:00 600 3 south",
  "SPEED cv1 01:00:00 2",
  "FLOW rom cv1 01:00:00 60",
  "FLOW mill tails 01:01:00 60",
]

// The tank has a shortfall of 20 t, and then a surplus of 5 t.
pub const surveyed_tank = [
  "LOAD E mix 00:00:00 30 4 north",
  "LOAD F mix 00:00:00 10 2 south",
  "STOCK mix 00:01:00 20 0",
  "STOCK mix 00:02:00 25 0",
]

// ## Helpers

pub fn with_plant(plant_file: Str, scene: fn()) {
  scenarios.run(
    main,
    settings: ["--listen", "127.0.0.1:8090", "--plant", "plant.json", "TOKENS=lab:{token}"],
    files: [("plant.json", plant_file)],
    scene,
  )
}

fn restart_with(plant_file: Str) {
  send_sigterm()
  scenarios.write_file("plant.json", plant_file)
  start([])
}

// Sends one datagram, and returns the reply, which is empty if there wasn't one.
fn exchange(client: Str, datagram: [u8]) -> Text {
  udp_connect_to(client, 8090)
  write_bytes(client, datagram, 10s).bytes().utf8_lossy()
}

// Sends a request, and returns the reply without its tag. A time such as 00:06:00 is on the first
// day.
pub fn ask(request: Str, client: Str = "station") -> Text {
  words = request.words().map(word => {
    if word.size == 8 and word.has(':') { "2027-01-01T{word}Z" } else { Text(word) }
  })

  exchange(client, "{token} tag {words.join(" ")}").trim_prefix("tag ").trim_end()
}

pub fn log(requests: [Str]) {
  for request in requests { expect ask(request) == "OK" }
}

pub fn load(ticket: Str, tons: Int) -> Text {
  "LOAD {ticket} rom 2027-01-01T08:00:00Z {tons} 2 north"
}

// Returns a balance's figures, without their words or any zeros after the point.
pub fn balance_of(period: Str) -> Text {
  reply = ask("BALANCE {period}")
  expect reply.starts_with("OK\n")
  reply.lines()[1..]
    .map(line => line.cut(' ').1?.to_float() else panic("no figure in {line}"))
    .map(tons => "{tons}")
    .join(", ")
}

// The reply that has these lines after its OK.
pub fn answer(lines: [Str]) -> Text { "OK\n{lines.join("\n")}" }

// The reply for a sample that's all one load, which is given as its ticket, origin and grade.
pub fn all_from(source: Str) -> Text {
  grade = source.cut_last(' ').1 else panic("no grade in {source}")
  answer(["grade {grade} g/t for 100.00%", "100.00% load {source}"])
}

pub const all_opening = answer(["grade ? g/t for 0.00%", "100.00% unknown opening-stock"])
pub const all_unlogged = answer(["grade ? g/t for 0.00%", "100.00% unknown unlogged"])
pub const all_surplus = answer(["grade ? g/t for 0.00%", "100.00% unknown surplus"])

// ## Datagrams

test "a reply begins with its request's tag" {
  with_plant(belt_plant, () => {
    expect exchange("a", "{token} r1 {load("T1", 90)}\n") == "r1 OK\n"
    expect exchange("a", "{token} r2 DIG") == "r2 ERR command there is no such command\n"
  })
}

test "a datagram without a valid token gets no reply, and changes nothing" {
  with_plant(belt_plant, () => {
    expect exchange("a", "fedcba9876543210 r1 {load("T1", 50)}") == ""
    expect exchange("a", token) == ""
    expect exchange("a", [0xff, ' ', 0xfe]) == ""
    expect ask(load("T1", 90)) == "OK"
  })
}

test "a request that isn't UTF-8 is refused, and not ignored" {
  with_plant(belt_plant, () => {
    // The origin ends with an é in Latin-1.
    latin: List<u8> = concat(["{token} r1 {load("T1", 90)}", [0xe9]])
    expect exchange("a", latin) == "r1 ERR value the origin is malformed or out of range\n"
  })
}

test "a datagram may have 1,024 bytes and a tag 24 letters, and longer ones are ignored" {
  with_plant(surveyed_plant, () => {
    log(["LOAD J mix 00:20:00 50 1 pit-3"])
    (tag, request) = ("t".repeat(24), "LOAD N mix 2027-01-01T00:50:00Z 50 3 east")
    expect exchange("a", "{token} {tag} {request}".pad_end(1_025)) == ""
    expect exchange("a", "{token} {tag}t {request}") == ""
    expect ask("TRACE mix 00:50:01") == all_from("J pit-3 1.000")

    expect exchange("a", "{token} {tag} {request}".pad_end(1_024)) == "{tag} OK\n"
    expect ask("ORIGINS mix 00:50:01") == answer([
      "grade 2.000 g/t for 100.00%",
      "50.00% origin east 3.000",
      "50.00% origin pit-3 1.000",
    ])
  })
}

// ## Stopping and starting

test "a shutdown is prompt" {
  with_plant(belt_plant, () => {
    expect ask(load("T1", 90)) == "OK"
    since = checkpoint()
    send_sigterm()
    expect since.exit_codes() == [0] and checkpoint().at - since.at < 1000
  })
}

test "an edited plant applies to the whole log, and entries that no longer fit aren't ignored" {
  with_plant(belt_plant, () => {
    log(shift)
    restart_with(belt_plant.replace("120", "240"))
    expect ask("TRACE cv1 02:01:31") == all_from("A north 1.000")

    renamed = belt_plant.replace("rom", "pad")
    restart_with(renamed)
    expect ask("TRACE cv1 02:01:31")
      == "ERR plant the plant's file lacks rom, which was logged at 2027-01-01T00:30:00.000Z"

    restart_with(renamed.replace("T00:00:00Z", "T02:00:00Z"))
    expect ask("TRACE mill 02:01:31").ends_with("100.00% unknown opening-stock")
  })
}

test "a measurement isn't ignored if its bin becomes an exit" {
  with_plant(surveyed_plant, () => {
    log(["STOCK rom 00:01:00 5 0"])
    restart_with(
      surveyed_plant.replace(`"bin", "name": "rom", "metered_to": ["out"]`, `"exit", "name": "rom"`)
    )
    expect ask("TRACE mix 00:01:01")
      .starts_with("ERR plant the plant's file lacks the bin or tank rom")
  })
}
