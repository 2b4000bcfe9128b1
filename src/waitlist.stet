// The questions that have yet to be answered. They're kept here, and not in the task that answers
// them, so that they're still known if that task is stopped.
import net
import tasks
import ./desk { Question }

const max_waiting = 256

// Those in hand have given up their places, but come back if they're repeated, even if those places
// have been taken. So they count toward a second limit, or the list could grow without end.
const max_held = 2 * max_waiting

// This is woken whenever a question is added.
pub const added = tasks.Notify.new()

// Where a reply goes.
pub data Caller { peer: net.Peer, tag: Text }

// A question and who asked it. A repeat is an inquiry that equals an earlier one.
data Inquiry { caller: Caller, question: Question }

// The inquiries in hand are those whose question is being answered. `repeated` has those of them
// that were sent again meanwhile.
pub type Waitlist { waiting: List<Inquiry>, in_hand: List<Inquiry>, repeated: List<Inquiry> }
  claim @waiting.size + @in_hand.size <= max_held

  // However often an inquiry is repeated, it has at most one place.
  claim are_different(@waiting + @in_hand)

spec fn are_different(inquiries: [Inquiry]) -> Bool {
  every j, inquiry in inquiries {
    every i in 0..j { inquiries[i] != inquiry }
  }
}

pub fn Waitlist.new() -> Waitlist { Waitlist { waiting: [], in_hand: [], repeated: [] } }

// Returns false for a new inquiry if 256 are waiting, or if 512 are waiting or in hand.
pub fn Waitlist.add(edit self, take caller: Caller, question: Question) -> Bool {
  spec sent = Inquiry { caller: old caller, question }

  // A repeat is never refused, and takes no place from anyone else.
  claim if (old @waiting).has(sent) or (old @in_hand).has(sent) {
    result and @waiting == old @waiting
  }

  // No new inquiry gets in once 256 are waiting. One that gets in has a search still to come.
  claim @waiting.size <= max(old @waiting.size, 256)
  claim if result {
    @waiting.has(sent) or (@in_hand.has(sent) and @repeated.has(sent))
  }

  inquiry = Inquiry { caller, question }
  if @waiting.has(inquiry) { return true }
  if @in_hand.has(inquiry) {
    @repeated.push_unique(inquiry)
    return true
  }

  if @waiting.size >= max_waiting or @waiting.size + @in_hand.size >= max_held { return false }

  @waiting.push(inquiry)
  added.wake_all()
  true
}

// Takes the oldest question in hand, for everyone who has asked it so far.
pub fn Waitlist.take_next(edit self) -> Question? {
  // Nobody is dropped, or given the answer to another question.
  claim (result is none) == old @waiting.is_empty()
  claim if result is some(next) {
    (every inquiry in @in_hand { inquiry.question == next })
      and every inquiry in old @waiting { @in_hand.has(inquiry) or @waiting.has(inquiry) }
  }

  question = (try @waiting.first()).question
  @in_hand = @waiting.filter(inquiry => inquiry.question == question)
  @waiting.retain(inquiry => inquiry.question != question)
  question
}

// Returns those who asked the question that's in hand.
pub fn Waitlist.askers(self) -> List<Caller> { @in_hand.map(inquiry => inquiry.caller) }

// An inquiry that was repeated during its search waits again, since the log may have changed
// between the two. It still gets this answer, or a station that kept repeating might never get one.
pub fn Waitlist.mark_answered(edit self) {
  claim (old @waiting).is_prefix_of(@waiting)
  claim every inquiry in old @in_hand { @waiting.has(inquiry) == (old @repeated).has(inquiry) }

  @waiting.append(@in_hand.filter(inquiry => @repeated.has(inquiry)))
  @in_hand.clear()
  @repeated.clear()
}
