// The questions that have yet to be answered. They're kept here, and not in the task that answers
// them, so that they're still known if that task is stopped.
import net
import tasks
import ./desk { Question }

const max_waiting = 256

// This is woken whenever a question is added.
pub const added = tasks.Notify.new()

// Where a reply goes.
pub data Caller { peer: net.Peer, tag: Text }

data Request { caller: Caller, question: Question }

// The requests in hand are those whose question is being traced.
pub type Waitlist { waiting: List<Request>, in_hand: List<Request> }
  claim @waiting.size <= max_waiting

  // However often a request is repeated, it has at most one place.
  claim are_different(@waiting + @in_hand)

spec fn are_different(requests: [Request]) -> Bool {
  every j, request in requests {
    every i in 0..j { requests[i] != request }
  }
}

pub fn Waitlist.new() -> Waitlist { Waitlist { waiting: [], in_hand: [] } }

// Returns false if too many are waiting.
pub fn Waitlist.add(edit self, take caller: Caller, question: Question) -> Bool {
  spec request = Request { caller: old caller, question }

  // A repeat is never refused, and takes no place from anyone else.
  claim if (old @waiting).has(request) or (old @in_hand).has(request) {
    result and @waiting == old @waiting
  }

  if @waiting.size >= max_waiting { return false }
  @waiting.push(Request { caller, question })
  added.wake_all()
  true
}

// Takes the oldest question in hand. A station repeats its question while it waits, so the repeats
// so far come with it. Any later one waits its turn, since the log may have changed by then.
pub fn Waitlist.take_next(edit self) -> Question? {
  // Nobody is dropped, or given the answer to another question.
  claim (result is none) == old @waiting.is_empty()
  claim if result is some(next) {
    (every request in @in_hand { request.question == next })
      and every request in old @waiting { @in_hand.has(request) or @waiting.has(request) }
  }

  question = (try @waiting.first()).question
  @in_hand = @waiting.filter(request => request.question == question)
  @waiting.retain(request => request.question != question)
  question
}

// Returns those who asked the question that's in hand.
pub fn Waitlist.askers(self) -> List<Caller> { @in_hand.map(request => request.caller) }

pub fn Waitlist.mark_answered(edit self) { @in_hand.clear() }
