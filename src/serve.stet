// Receives datagrams, and answers each with one of its own.
import error
import net
import tasks
import server/auth
import server/config
import server/credentials
import server/rules
import server/saved_state
import ./amounts { Second }
import ./balance { Period }
import ./desk { Desk, Question }
import ./entries { Revision, Submission }
import ./layout { Layout }
import ./logbook { database }
import ./protocol
import ./rejection { Rejection }
import ./spot { Spot }
import ./waitlist { Caller, Waitlist }

const max_request_size = 1_024
const max_requests_at_once = 1_024
const max_clock_error = 5m  // How far a client's clock may run ahead of the server's.

pub data Server { socket: net.Socket, tokens: config.Tokens, plan: Layout }

data Datagram { sender: net.Peer, bytes: List<u8> }

// Samples and balances wait here for the one task that answers them, so that they can't crowd out
// the loggers.
shared port Waiting = Waitlist { add, take_next, askers, mark_answered }

// Returns when it's canceled, or when the socket fails.
pub fn Server.run(self) {
  with Waiting = Waitlist() {
    tasks.cancel_when(() => @receive_requests(), () => @keep_answering())
  }
}

// ## Requests

fn Server.receive_requests(self) {
  tasks.workers<Datagram>(
    max_tasks: max_requests_at_once,
    limits: tasks.request_limits,
    () => @next_datagram(),
    datagram => @handle(datagram),
  )
}

fn Server.next_datagram(self) -> tasks.Next<Datagram> {
  var bytes = List<u8>()
  match Udp.receive(@socket, edit bytes, max_request_size) {
    :ok(_, sender) => :ok(Datagram { sender, bytes })
    :refused | :timed_out => :not_yet
    :closed | :canceled | :malformed => :done
  }
}

// A datagram without a valid token gets no reply. Its sender's address may be forged, so a reply
// could be used to flood someone else.
fn Server.handle(self, datagram: Datagram) {
  claim before Server.carry_out { auth.verify_token returned some(_) }
  claim before Server.reply { auth.verify_token returned some(_) }
  claim never uses network except [Server.reply]

  // Once its token has passed, a request is never ignored.
  claim after auth.verify_token returned some(_) {
    Server.reply called or Waiting.add returned true
  }

  envelope = protocol.open_envelope(datagram.bytes) else return
  if auth.verify_token(credentials.any_from_text(envelope.token), @tokens) is none { return }

  caller = Caller { peer: datagram.sender, tag: envelope.tag }
  @carry_out(caller, envelope.words) catch reason { @reply(caller, refusal(reason)) }
}

fn Server.carry_out(self, caller: Caller, words: [Text]) fails Rejection {
  // An entry or an assay is only confirmed once that very one has been saved.
  claim before Server.reply {
    any protocol.parse(asked) returned :log(submission, revision) {
      asked == words and save(submission, revision) returned _
    }
  }

  match protocol.parse(words) {
    :log(submission, revision) => {
      if submission is :entry(entry) {
        @check_time(entry.at)
        _ = entry.event.action_in(@plan)
      }

      save(submission, revision)
      @reply(caller, "OK")
    }
    :trace(sample, grouping) => {
      @check_time(sample.at)
      spot = Spot.find(@plan, sample.place, sample.meters)
      if not Waiting.add(caller, :trace(spot, sample.at, grouping)) { fail :busy }
    }
    :balance(place, from, to) => {
      @check_time(from)
      @check_time(to)
      unit = @plan.vessel_named(place)
      if to < from { fail :backward }
      if not Waiting.add(caller, :balance(Period { unit, from, to })) { fail :busy }
    }
  }
}

fn Server.check_time(self, at: Second) fails Rejection {
  if at < @plan.start { fail :early }
  if Moment.from_seconds(at) > Clock.now() + max_clock_error { fail :future }
}

// Returns once the submission is on disk.
fn save(submission: Submission, revision: Revision) fails Rejection {
  claim if succeeds { saved_state.Database.change returned _ }
  claim if succeeds {
    logbook.Logbook.record(sent: submission, revision: revision) returned _
  }

  database.change(
    rules.no_caller(),
    (book, _) => book.record(submission, revision),
  ) catch error.Error(e) {
    match submission {
      :entry(_) => Log.line("can't save an entry: {e}")
      :assay(_) => Log.line("can't save an assay: {e}")
    }

    fail :down
  }
}

// ## Samples and balances

// If the work on a question panics or runs out of memory, that question is refused and the
// checkpoints are lost.
fn Server.keep_answering(self) {
  while not tasks.is_canceled() {
    tasks.isolated(() => @answer_questions()) catch stop {
      Log.line("a trace was stopped: {stop}")
      @tell_askers(refusal(:down))
    }
  }
}

fn Server.answer_questions(self) {
  var desk = Desk(@plan)
  while waitlist.added.wait_for_item(() => Waiting.take_next()) is :ok(question) {
    text = ("OK\n{desk.answer(question)}") catch reason { refusal(reason) }
    @tell_askers(text)
  }
}

fn Server.tell_askers(self, text: Str) {
  for caller in Waiting.askers() { @reply(caller, text) }
  Waiting.mark_answered()
}

// ## Replies

fn refusal(reason: Rejection) -> Text { "ERR {reason.describe()}" }

// If the reply is lost, here or on its way, the client asks again.
fn Server.reply(self, caller: Caller, text: Str) {
  _ = Udp.reply(@socket, caller.peer, "{caller.tag} {text}\n")
}
