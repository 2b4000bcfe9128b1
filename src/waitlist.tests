import ./spot { Spot }

type Few = Int where 0 <= it <= 1

// Requests differ by their address, port, tag or question.
data Sender { address: Few, port: Few, tag: Few, question: Few }

fn question_of(number: Size) -> Question { :trace(Spot { unit: number }, 0, :by_load) }

fn Sender.request(self) -> Request {
  peer = net.fake_sender([10, 0, 0, u8(@address)], u16(1 + @port))
  Request { caller: Caller { peer, tag: "t{@tag}" }, question: question_of(@question) }
}

// Has other stations ask until one is refused, and returns how many weren't.
fn Waitlist.fill(edit self) -> Int {
  var count = 0
  while @add(Caller { peer: net.fake_sender([10, 0, 1, 0], 1), tag: "{count}" }, question_of(2)) {
    count += 1
  }

  count
}

test "different requests have 256 places, and a repeat takes none and is never refused" (
  senders: List<Sender>,
  is_tracing: Bool,
) {
  requests = senders.map(sender => sender.request())
  var list = Waitlist()
  for request in requests { expect list.add(request.caller, request.question) }
  if is_tracing { _ = list.take_next() }
  for request in requests { expect list.add(request.caller, request.question) }

  waiting = senders.filter(sender => not is_tracing or sender.question != senders[0].question)
  expect list.fill() == 256 - Set.of(waiting).size
  for request in requests { expect list.add(request.caller, request.question) }
}

type Step = send(Sender) | work

// The log is read when a question is taken in hand, so only a later search is sure to have seen
// all that was confirmed before a request was sent.
test "every request, repeat or not, is answered by a search that began after it came" (
  steps: List<Step>,
) {
  var list = Waitlist(), tracing: Question? = none
  var unanswered = List<Request>(), sent_since = List<Request>()
  for step in steps + List.filled(8, Step.work) {
    if step is :send(sender) {
      request = sender.request()
      expect list.add(request.caller, request.question)
      unanswered.push(request)
      sent_since.push(request)
    } else if tracing.take() is some(question) {
      told = list.askers().map(caller => Request { caller, question })
      expect told.all(request => unanswered.has(request))
      unanswered.retain(request => sent_since.has(request) or not told.has(request))
      list.mark_answered()
    } else {
      tracing = list.take_next()
      sent_since.clear()
    }
  }

  expect unanswered.is_empty()
}
