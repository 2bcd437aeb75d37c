// Receives datagrams, and answers each in a task of its own.
import error
import net
import shared_state { SharedState }
import tasks
import server/rate
import server/rules
import ./broker { Broker, PositionNumber }
import ./gate { Gate }
import ./journal { database, Refusal, Report }
import ./place { Place }
import ./protocol
import ./view { SetSize }

// A request has this long to be saved and answered, and a shutdown waits for it.
const request_timeout = 4s

const requests_per_hunter = rate.Rate { name: "requests", n: 1_000, per: 1s, burst: 1_000 }

const entries_per_change = 1_000

pub shared port Shared = SharedState<Broker>

pub fn new_state(set_size: SetSize) -> SharedState<Broker> {
  shared_state.new(Broker(set_size), Broker.visit_tables)
}

// Gives the broker each saved entry that it hasn't had. Whichever task gets here first does the
// work, so the entries are applied once each, and in order.
pub fn catch_up() {
  saved = database.state()
  loop {
    is_done = shared_state.change(Shared, (broker, _) => {
      entries = saved.entries_after(broker.entries_applied, entries_per_change)
      for entry in entries { broker.apply(entry) }
      entries.size < entries_per_change
    })

    if is_done { return }
  }
}

data Datagram { sender: net.Peer, bytes: List<u8> }

// Returns when it's canceled, or if the socket fails.
pub fn serve(socket: net.Socket, gate: Gate) {
  tasks.workers<Datagram>(
    limits: tasks.request_limits,
    () => next_datagram(socket),
    datagram => tasks.uncanceled(request_timeout, () => {
      if respond(gate, datagram) is some(reply) { _ = Udp.reply(socket, datagram.sender, reply) }
    }),
  )
}

fn next_datagram(socket: net.Socket) -> tasks.Next<Datagram> {
  var bytes = List<u8>()
  match Udp.receive(socket, edit bytes, protocol.max_request_size) {
    :ok(_, sender) => :ok(Datagram { sender, bytes })
    :refused | :timed_out => :not_yet
    :closed | :canceled | :malformed => :done
  }
}

fn respond(gate: Gate, datagram: Datagram) -> Text? {
  request = try protocol.parse_request(datagram.bytes)
  hunter = match gate.admit(request, datagram.sender) {
    :admitted(name) => name
    :needs_cookie(cookie) => return protocol.challenge(cookie)
    :unknown_token => return protocol.rejection("token")
  }

  if not rate.spend(requests_per_hunter, hunter, 1) { return protocol.rejection("busy") }
  command = protocol.parse_command(request.command) else return protocol.rejection("syntax")
  match command {
    :check_in(position, place) => check_in(hunter, position, place)
    :report(report) => submit(hunter, report)
  }
}

fn check_in(hunter: Str, position: PositionNumber, place: Place) -> Text {
  view = shared_state.change(
    Shared,
    (broker, _) => broker.check_in(hunter, position, place),
  ) catch stale {
    return protocol.stale(stale.newest)
  }

  protocol.update(position, view)
}

// Confirms a report only once it's on disk, and the broker has taken it in.
fn submit(hunter: Str, report: Report) -> Text {
  database.change(rules.no_caller(), (saved, _) => saved.record(hunter, report)) catch e {
    match e {
      Refusal(reason) => return protocol.refusal(report, reason.name)
      error.Error(failure) => {
        Log.line("can't save a report: {failure}")
        return protocol.refusal(report, "retry")
      }
    }
  }

  catch_up()
  protocol.confirmation(report)
}
