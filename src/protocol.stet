// Reads requests. A datagram holds one, as the words TOKEN TAG COMMAND ARGUMENTS.
import ./amounts { Grade, Name, Second, Thousandths, Tons }
import ./entries { Entry, Load, Revision }
import ./rejection { Rejection }

// The reply begins with the tag, so that a client can tell which request it answers.
pub data Envelope { token: Str, tag: Name, words: List<Str> }

pub type Request = log(Entry, Revision)

pub fn open_envelope(datagram: [u8]) -> Envelope? {
  words = (try datagram.utf8()).words().list()
  if words.size < 2 { return none }
  Envelope { token: words[0], tag: try Name.of(words[1]), words: copy words[2..] }
}

pub fn parse(words: [Str]) -> Request fails Rejection {
  match words.first() else "" {
    "LOAD" => parse_load(words)
    else => fail :command
  }
}

fn parse_load(words: [Str]) -> Request fails Rejection {
  [_, ticket, place, at, tons, grade, origin, ..] =
    words else fail :usage("LOAD ticket place time tons grade origin [revision]")
  load = Load {
    ticket: name(ticket, "ticket"),
    place: name(place, "place"),
    tons: parse_tons(tons) else fail :value("weight"),
    grade: if grade == "?" { none } else { parse_grade(grade) else fail :value("grade") },
    origin: name(origin, "origin"),
  }

  :log(Entry { at: second(at), event: :tip(load) }, revision(words[7..]))
}

fn name(word: Str, field: Str) -> Name fails Rejection { Name.of(word) else fail :value(field) }

fn second(word: Str) -> Second fails Rejection {
  amounts.parse_second(word) else fail :value("time")
}

fn revision(last_words: [Str]) -> Revision fails Rejection {
  if last_words.is_empty() { return 0 }
  if last_words is [word] and word.to_u64() is some(number) and u32.of(number) is some(valid) {
    return valid
  }

  fail :value("revision")
}

fn parse_tons(word: Str) -> Tons? { Tons.of(try Thousandths.read(word)) }

fn parse_grade(word: Str) -> Grade? { Grade.of(try Thousandths.read(word)) }
