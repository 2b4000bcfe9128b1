// These tests run the real main on a simulated network, disk and clock. The clock starts just after
// 09:00 UTC on 2027-03-01.
import tasks
import server/scenarios {
  checkpoint, power_loss, send_sigterm, set_disk_fault, start, udp_connect_to, write_bytes,
}
import ./rejection

with scenarios

const token = "0123456789abcdef"

const plant_file = `
  {"start": "2027-03-01T00:00:00Z", "units": [
    {"kind": "bin", "name": "rom", "metered_to": ["cv1"]},
    {"kind": "belt", "name": "cv1", "meters": 120, "to": "mill"},
    {"kind": "tank", "name": "mill", "opening_tons": 10, "metered_to": ["tails"]},
    {"kind": "exit", "name": "tails"}
  ]}
  `

fn with_server(scene: fn()) {
  scenarios.run(
    main,
    settings: ["--listen", "127.0.0.1:8090", "--plant", "plant.json", "TOKENS=lab:{token}"],
    files: [("plant.json", plant_file)],
    scene,
  )
}

// Sends one datagram, and returns the reply, which is empty if there wasn't one.
fn exchange(client: Str, datagram: [u8]) -> Text {
  udp_connect_to(client, 8090)
  write_bytes(client, datagram, 10s).bytes().utf8_lossy()
}

// Sends a request, and returns the reply without its tag.
fn ask(request: Str, client: Str = "station") -> Text {
  exchange(client, "{token} tag {request}").trim_prefix("tag ").trim_end()
}

fn load(ticket: Str, tons: Int) -> Text { "LOAD {ticket} rom 2027-03-01T08:00:00Z {tons} 2 north" }

test "a reply begins with its request's tag" {
  with_server(() => {
    expect exchange("a", "{token} r1 {load("T1", 90)}\n") == "r1 OK\n"
    expect exchange("a", "{token} r2 DIG") == "r2 ERR command there is no such command\n"
  })
}

test "a datagram without a valid token gets no reply, and changes nothing" {
  with_server(() => {
    expect exchange("a", "fedcba9876543210 r1 {load("T1", 50)}") == ""
    expect exchange("a", token) == ""
    expect exchange("a", [0xff, ' ', 0xfe]) == ""
    expect ask(load("T1", 90)) == "OK"
  })
}

test "an entry has to name a real place, and a time between the start and now" {
  with_server(() => {
    expect ask("LOAD T1 pit 2027-03-01T08:00:00Z 90 2 north").starts_with("ERR place")
    expect ask("LOAD T1 rom 2027-02-28T23:59:59Z 90 2 north").starts_with("ERR early")
    expect ask("LOAD T1 rom 2027-03-01T09:10:00Z 90 2 north").starts_with("ERR future")
    expect ask("LOAD T1 rom 2027-03-01T00:00:00Z 90 2 north") == "OK"
    expect ask("LOAD T2 rom 2027-03-01T09:04:00Z 90 2 north") == "OK"
  })
}

test "a speed has to be a belt's, and a flow a meter's" {
  with_server(() => {
    at = "2027-03-01T08:00:00Z"
    expect ask("SPEED rom {at} 2") == "ERR place rom isn't a belt"
    expect ask("FLOW cv1 mill {at} 2") == "ERR place there is no meter from cv1 to mill"
    expect ask("FLOW cv1 rom {at} 2") == "ERR place there is no meter from cv1 to rom"
  })
}

test "a belt or a meter has one reading for each second" {
  with_server(() => {
    gauge = each("SPEED cv1", "FLOW rom cv1")
    for _ in 0..2 { expect ask("{gauge} 2027-03-01T08:00:00Z 2") == "OK" }
    expect ask("{gauge} 2027-03-01T10:00:00+02:00 3").starts_with("ERR conflict")
    expect ask("{gauge} 2027-03-01T08:00:01Z 3") == "OK"
    expect ask("{gauge} 2027-03-01T08:00:00Z 3 1") == "OK"
    expect ask("{gauge} 2027-03-01T08:00:00Z 2").starts_with("ERR stale")
  })
}

test "a repeat is confirmed, and only a later revision corrects an entry" {
  with_server(() => {
    for _ in 0..2 { expect ask(load("T1", 90)) == "OK" }
    expect ask(load("T1", 80)).starts_with("ERR conflict")
    expect ask("{load("T1", 80)} 1") == "OK"
    expect ask(load("T1", 90)).starts_with("ERR stale")
  })
}

test "when two loggers use one ticket at once, only one succeeds" {
  with_server(() => {
    replies = simulate(only: [], () => tasks.map_index(2, i => ask(load("T1", i), "logger-{i}")))
    expect replies.sorted() == ["ERR {rejection.Rejection.conflict.describe()}", "OK"]
  })
}

test "an entry that can't be saved isn't confirmed" {
  with_server(() => {
    set_disk_fault(:full)
    expect ask(load("T1", 90)).starts_with("ERR down")
    set_disk_fault(:ok)
    expect ask(load("T1", 80)) == "OK"
  })
}

test "whatever fails, a confirmed entry is kept" {
  with_server(() => {
    reply = simulate(() => ask(load("T1", 90)))
    power_loss()
    start([])
    if reply == "OK" {
      expect ask(load("T1", 80), "later").starts_with("ERR conflict")
    }
  })
}

test "a shutdown is prompt" {
  with_server(() => {
    expect ask(load("T1", 90)) == "OK"
    since = checkpoint()
    send_sigterm()
    expect since.exit_codes() == [0] and checkpoint().at - since.at < 1000
  })
}
