fn read(line: Str) -> Request { parse(line.words().map(word => Text(word))) }

test "a load is read exactly" {
  load = Load { ticket: "T1", place: "rom", tons: 90.125, grade: 2.4, origin: "north" }
  expect read("LOAD T1 rom 1970-01-01T00:01:00Z 90.125 2.4 north")
    == :log(:entry(Entry { at: 60, event: :tip(load) }), 0)
  expect read("LOAD T1 rom 1970-01-01T00:01:00Z 90.125 ? north 3")
    == :log(:entry(Entry { at: 60, event: :tip(Load { ..load, grade: none }) }), 3)
}

test "a bad load is refused, with the field that's wrong" {
  at = "2027-01-01T00:00:00Z"
  expect read("") fails :command
  expect read("LOAD T1 rom {at} 90 2") fails :usage(_)
  expect read("LOAD T/1 rom {at} 90 2 north") fails :value("ticket")
  expect read("LOAD T1 rom noon 90 2 north") fails :value("time")
  expect read("LOAD T1 rom {at} {each("-1", "0.0001", "1e99")} 2 north") fails :value("weight")
  expect read("LOAD T1 rom {at} 90 {each("-1", "1000001", "NaN")} north") fails :value("grade")
  expect read("LOAD T1 rom {at} 90 2 {"n".repeat(25)}") fails :value("origin")
  expect read("LOAD T1 rom {at} 90 2 north {each("-1", "4294967296", "1 2")}") fails :value(
    "revision"
  )
}

test "speeds and flows are read exactly, or refused" {
  at = "1970-01-01T00:01:00Z"
  expect read("SPEED cv1 {at} 2.5") == :log(:entry(Entry { at: 60, event: :speed("cv1", 2.5) }), 0)
  expect read("FLOW a b {at} 0.01 7")
    == :log(:entry(Entry { at: 60, event: :flow("a", "b", 0.01) }), 7)
  expect read("SPEED cv1 {at}") fails :usage(_)
  expect read("FLOW a {at} 5") fails :usage(_)
  expect read("SPEED cv1 {at} {each("-1", "100.01", "0.001")}") fails :value("speed")
  expect read("FLOW a b {at} {each("-1", "100000.01", "0.001")}") fails :value("rate")
}

test "a measured stock is read exactly, or refused" {
  at = "1970-01-01T00:01:00Z"
  expect read("STOCK rom {at} 0.001 100000000 2") == :log(
    :entry(Entry {
      at: 60,
      event: :stock("rom", Measurement { tons: 0.001, margin: 100_000_000 }),
    }),
    2,
  )
  expect read("STOCK rom {at} 5") fails :usage(_)

  bad = each("-1", "100000000.001", "0.0001")
  expect read("STOCK rom {at} {bad} 0") fails :value("stock")
  expect read("STOCK rom {at} 5 {bad}") fails :value("margin")
}

test "an assay is read exactly, or refused" {
  expect read("ASSAY T1 0") == :log(:assay(Assay { ticket: "T1", grade: 0 }), 0)
  expect read("ASSAY T1 1000000 2") == :log(:assay(Assay { ticket: "T1", grade: 1_000_000 }), 2)
  expect read("ASSAY T1 ? 4294967295")
    == :log(:assay(Assay { ticket: "T1", grade: none }), 4_294_967_295)
  expect read(each("ASSAY", "ASSAY T1")) fails :usage("ASSAY ticket grade [revision]")
  expect read("ASSAY {each("T/1", "?", "n".repeat(25))} 2") fails :value("ticket")
  expect read("ASSAY T1 {each("-1", "0.0001", "1000000.001", "??")}") fails :value("grade")
  expect read("ASSAY T1 2 {each("-1", "4294967296", "1 2")}") fails :value("revision")
}

test "a sample's location may have a position" {
  at = "1970-01-01T00:01:00Z"
  expect read("TRACE mill {at}") == :trace(Sample { place: "mill", meters: none, at: 60 }, :by_load)
  expect read("ORIGINS cv@7.5 {at}")
    == :trace(Sample { place: "cv", meters: 7.5, at: 60 }, :by_origin)
  expect read("TRACE cv@{each("", "-1", "1@2")} {at}") fails :value("position")
  expect read(each("TRACE mill", "TRACE mill {at} 1")) fails :usage("TRACE place[@meters] time")
}

test "a balance has a place and two times" {
  at = "1970-01-01T00:01:00Z"
  expect read("BALANCE rom {at} 1970-01-01T00:02:00Z") == :balance("rom", 60, 120)
  expect read(each("BALANCE rom {at}", "BALANCE rom {at} {at} 1")) fails :usage(_)
  expect read("BALANCE rom {at} noon") fails :value("time")
}

test "whatever follows a token and a tag, they can be read" (rest: List<u8>) {
  datagram = concat(["secret q1 ", rest])
  expect open_envelope(datagram) is some(envelope)
    and envelope.token == "secret"
    and envelope.tag == "q1"
}

test "no datagram makes the parser panic" (datagram: List<u8>) {
  envelope = open_envelope(datagram) else return
  _ = parse(envelope.words) catch _ { return }
}
