import ./spot { Spot }

type OneOfTwo = Int where 0 <= it <= 1

// Inquiries differ by their address, port, tag or question.
data Sender { address: OneOfTwo, port: OneOfTwo, tag: OneOfTwo, question: OneOfTwo }

fn question_of(number: Size) -> Question { :trace(Spot { unit: number }, 0, :by_load) }

fn Sender.inquiry(self) -> Inquiry {
  peer = net.fake_sender([10, 0, 0, u8(@address)], u16(1 + @port))
  Inquiry { caller: Caller { peer, tag: "t{@tag}" }, question: question_of(@question) }
}

// Has other stations ask until one is refused, and returns how many weren't.
fn Waitlist.fill(edit self) -> Int {
  var count = 0
  while @add(Caller { peer: net.fake_sender([10, 0, 1, 0], 1), tag: "{count}" }, question_of(2)) {
    count += 1
  }

  count
}

test "different inquiries have 256 places, and a repeat takes none and is never refused" (
  senders: List<Sender>,
  is_answering: Bool,
) {
  inquiries = senders.map(sender => sender.inquiry())
  var list = Waitlist()
  for inquiry in inquiries { expect list.add(inquiry.caller, inquiry.question) }
  if is_answering { _ = list.take_next() }
  for inquiry in inquiries { expect list.add(inquiry.caller, inquiry.question) }

  waiting = senders.filter(sender => not is_answering or sender.question != senders[0].question)
  expect list.fill() == 256 - Set.of(waiting).size
  for inquiry in inquiries { expect list.add(inquiry.caller, inquiry.question) }
}

test "a new inquiry is refused while 512 are in hand, though none is waiting" {
  peer = net.fake_sender([10, 0, 0, 0], 1)
  callers = List.filled_by(512, i => Caller { peer, tag: "{i}" })
  var list = Waitlist()
  for caller in callers[..256] { expect list.add(caller, question_of(0)) }
  _ = list.take_next()

  // The first half repeat themselves, and the second half take their places.
  for caller in callers { expect list.add(caller, question_of(0)) }
  list.mark_answered()
  _ = list.take_next()
  expect list.askers().size == 512 and list.fill() == 0

  list.mark_answered()
  expect list.fill() == 256
}

type Step = send(Sender) | work

// The log is read when a question is taken in hand, so only a later search is sure to have seen
// all that was confirmed before an inquiry was sent.
test "every inquiry, repeat or not, is answered by a search that began after it came" (
  steps: List<Step>,
) {
  var list = Waitlist(), in_hand: Question? = none
  var unanswered = List<Inquiry>(), sent_since = List<Inquiry>()
  for step in steps + List.filled(8, Step.work) {
    if step is :send(sender) {
      inquiry = sender.inquiry()
      expect list.add(inquiry.caller, inquiry.question)
      unanswered.push(inquiry)
      sent_since.push(inquiry)
    } else if in_hand.take() is some(question) {
      told = list.askers().map(caller => Inquiry { caller, question })
      expect told.all(inquiry => unanswered.has(inquiry))
      unanswered.retain(inquiry => sent_since.has(inquiry) or not told.has(inquiry))
      list.mark_answered()
    } else {
      in_hand = list.take_next()
      sent_since.clear()
    }
  }

  expect unanswered.is_empty()
}
