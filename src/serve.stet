// Receives datagrams, and answers each with one of its own.
import error
import net
import tasks
import server/auth
import server/config
import server/credentials
import server/rules
import ./entries { Entry, Revision }
import ./logbook { database }
import ./protocol
import ./rejection { Rejection }

const max_request_size = 1_024
const max_requests_at_once = 1_024

data Datagram { sender: net.Peer, bytes: List<u8> }

// Where a reply goes.
data Caller { peer: net.Peer, tag: Text }

// Returns when it's canceled, or when the socket fails.
pub fn run(socket: net.Socket, tokens: config.Tokens) {
  tasks.workers<Datagram>(
    max_tasks: max_requests_at_once,
    limits: tasks.request_limits,
    () => next_datagram(socket),
    datagram => handle(socket, tokens, datagram),
  )
}

fn next_datagram(socket: net.Socket) -> tasks.Next<Datagram> {
  var bytes = List<u8>()
  match Udp.receive(socket, edit bytes, max_request_size) {
    :ok(_, sender) => :ok(Datagram { sender, bytes })
    :refused | :timed_out => :not_yet
    :closed | :canceled | :malformed => :done
  }
}

// A datagram without a valid token gets no reply. Its sender's address may be forged, so a reply
// could be used to flood someone else.
fn handle(socket: net.Socket, tokens: config.Tokens, datagram: Datagram) {
  envelope = protocol.open_envelope(datagram.bytes) else return
  if auth.verify_token(credentials.any_from_text(envelope.token), tokens) is none { return }

  caller = Caller { peer: datagram.sender, tag: envelope.tag }
  carry_out(socket, caller, envelope.words) catch reason { refuse(socket, caller, reason) }
}

fn carry_out(socket: net.Socket, caller: Caller, words: [Str]) fails Rejection {
  match protocol.parse(words) {
    :log(entry, revision) => {
      save(entry, revision)
      reply(socket, caller, "OK")
    }
  }
}

// Returns once the entry is on disk.
fn save(entry: Entry, revision: Revision) fails Rejection {
  database.change(
    rules.no_caller(),
    (book, _) => book.record(entry, revision),
  ) catch error.Error(e) {
    Log.line("can't save an entry: {e}")
    fail :down
  }
}

fn refuse(socket: net.Socket, caller: Caller, reason: Rejection) {
  reply(socket, caller, "ERR {reason.describe()}")
}

// If the reply is lost, here or on its way, the client asks again.
fn reply(socket: net.Socket, caller: Caller, text: Str) {
  _ = Udp.reply(socket, caller.peer, "{caller.tag} {text}\n")
}
