// Reads requests. A datagram holds one, as the words TOKEN TAG COMMAND ARGUMENTS.
import ./amounts { Grade, Hundredths, Meters, Name, Rate, Second, Speed, Stock, Thousandths, Tons }
import ./entries { Assay, Entry, Event, Load, Measurement, Revision, Submission }
import ./rejection { Rejection }
import ./report { Grouping }

// The reply begins with the tag, so that a client can tell which request it answers.
pub data Envelope { token: Str, tag: Name, words: List<Text> }

// `meters` is a position on a belt, from its tail.
pub data Sample { place: Name, meters: Meters?, at: Second }

pub type Request =
  | log(Submission, Revision)
  | trace(Sample, Grouping)
  | balance(place: Name, from: Second, to: Second)

// Bytes that aren't UTF-8 spoil only their own word, which `parse` then refuses.
pub fn open_envelope(datagram: [u8]) -> Envelope? {
  words = datagram.words().list()
  if words.size < 2 { return none }
  Envelope {
    token: try words[0].utf8(),
    tag: try Name.of(try words[1].utf8()),
    words: words[2..].map(word => word.utf8_lossy()),
  }
}

pub fn parse(words: [Text]) -> Request fails Rejection {
  match words.first() else "" {
    "LOAD" => parse_load_entry(words)
    "SPEED" => parse_speed_entry(words)
    "FLOW" => parse_flow_entry(words)
    "STOCK" => parse_stock_entry(words)
    "ASSAY" => parse_assay(words)
    "TRACE" => :trace(parse_sample(words), :by_load)
    "ORIGINS" => :trace(parse_sample(words), :by_origin)
    "BALANCE" => parse_balance(words)
    else => fail :command
  }
}

fn parse_load_entry(words: [Text]) -> Request fails Rejection {
  [_, ticket, place, at, tons, grade, origin, ..] =
    words else fail :usage("LOAD ticket place time tons grade origin [revision]")
  load = Load {
    ticket: name(ticket, "ticket"),
    place: name(place, "place"),
    tons: parse_tons(tons) else fail :value("weight"),
    grade: grade_if_known(grade),
    origin: name(origin, "origin"),
  }

  :log(:entry(Entry { at: second(at), event: :tip(load) }), revision(words[7..]))
}

fn parse_speed_entry(words: [Text]) -> Request fails Rejection {
  [_, belt, at, speed, ..] = words else fail :usage("SPEED belt time meters-a-second [revision]")
  event = Event.speed(name(belt, "belt"), parse_speed(speed) else fail :value("speed"))
  :log(:entry(Entry { at: second(at), event }), revision(words[4..]))
}

fn parse_flow_entry(words: [Text]) -> Request fails Rejection {
  [_, from, to, at, rate, ..] = words else fail :usage("FLOW from to time tons-an-hour [revision]")
  event =
    Event.flow(name(from, "place"), name(to, "place"), parse_rate(rate) else fail :value("rate"))
  :log(:entry(Entry { at: second(at), event }), revision(words[5..]))
}

fn parse_stock_entry(words: [Text]) -> Request fails Rejection {
  [_, place, at, tons, margin, ..] =
    words else fail :usage("STOCK place time tons margin [revision]")
  measurement = Measurement {
    tons: parse_stock(tons) else fail :value("stock"),
    margin: parse_stock(margin) else fail :value("margin"),
  }

  event = Event.stock(name(place, "place"), measurement)
  :log(:entry(Entry { at: second(at), event }), revision(words[5..]))
}

fn parse_assay(words: [Text]) -> Request fails Rejection {
  [_, ticket, grade, ..] = words else fail :usage("ASSAY ticket grade [revision]")
  assay = Assay { ticket: name(ticket, "ticket"), grade: grade_if_known(grade) }
  :log(:assay(assay), revision(words[3..]))
}

fn parse_sample(words: [Text]) -> Sample fails Rejection {
  [_, location, at] = words else fail :usage("{words[0]} place[@meters] time")
  (place, position) = location.cut('@')
  Sample {
    place: name(place, "place"),
    meters: if position is some(word) {
      parse_meters(word) else fail :value("position")
    } else {
      none
    },
    at: second(at),
  }
}

fn parse_balance(words: [Text]) -> Request fails Rejection {
  [_, place, from, to] = words else fail :usage("BALANCE place from to")
  :balance(name(place, "place"), second(from), second(to))
}

fn name(word: Str, field: Str) -> Name fails Rejection { Name.of(word) else fail :value(field) }

fn second(word: Str) -> Second fails Rejection {
  amounts.parse_second(word) else fail :value("time")
}

fn grade_if_known(word: Str) -> Grade? fails Rejection {
  if word == "?" { none } else { parse_grade(word) else fail :value("grade") }
}

fn revision(last_words: [Text]) -> Revision fails Rejection {
  if last_words.is_empty() { return 0 }
  if last_words is [word] and word.to_u64() is some(number) and u32.of(number) is some(valid) {
    return valid
  }

  fail :value("revision")
}

fn parse_tons(word: Str) -> Tons? { Tons.of(try Thousandths.read(word)) }

fn parse_stock(word: Str) -> Stock? { Stock.of(try Thousandths.read(word)) }

fn parse_grade(word: Str) -> Grade? { Grade.of(try Thousandths.read(word)) }

fn parse_speed(word: Str) -> Speed? { Speed.of(try Hundredths.read(word)) }

fn parse_rate(word: Str) -> Rate? { Rate.of(try Hundredths.read(word)) }

fn parse_meters(word: Str) -> Meters? { Meters.of(try Hundredths.read(word)) }
