// Answers each datagram in a task of its own, and sends the updates that fall due.
import error
import net
import tasks
import server/rules
import server/saved_state
import ./allowance
import ./gate { Gate }
import ./hub
import ./journal { database, MarkNumber, Objection, Report }
import ./place { Place }
import ./protocol { Command, Refusal, Request }
import ./room { Load }
import ./subscription { PositionNumber }
import ./view { Range }

// A request has this long to be saved and answered, and a shutdown waits for it.
const request_timeout = 4s

const sweep_interval = 250ms

data Datagram { sender: net.Peer, bytes: List<u8> }

// Returns when it's canceled, or if the socket fails.
pub fn serve(socket: net.Socket, gate: Gate) {
  tasks.cancel_when(() => answer_requests(socket, gate), () => push_updates(socket))
}

fn push_updates(socket: net.Socket) {
  while tasks.sleep(sweep_interval) is :woke {
    // A report may have been saved though its request failed. If it can't be taken in, updates must
    // still go out, since their acknowledgments make room.
    tasks.isolated(hub.catch_up) catch stop { Log.line("can't take in a report yet: {stop}") }
    tasks.isolated(() => send_due_updates(socket)) catch stop {
      Log.line("a sweep was stopped: {stop}")
    }
  }
}

fn send_due_updates(socket: net.Socket) {
  for hunter in hub.sweep() {
    (address, update) = hub.take_update(hunter) else continue  // It's been dealt with meanwhile.
    _ = Udp.reply(socket, address, protocol.update_text(update))
  }
}

fn answer_requests(socket: net.Socket, gate: Gate) {
  tasks.workers<Datagram>(
    limits: tasks.request_limits,
    () => next_datagram(socket),
    datagram => tasks.uncanceled(request_timeout, () => {
      // A request gets one reply at most, which goes back to its sender.
      claim Udp.reply.calls.size <= 1
      claim before Udp.reply(_, address, bytes) {
        address == datagram.sender
          and any respond(_, _) returned some(reply) { bytes == reply.bytes }
      }

      if respond(gate, datagram) is some(reply) { _ = Udp.reply(socket, datagram.sender, reply) }
    }),
  )
}

fn next_datagram(socket: net.Socket) -> tasks.Next<Datagram> {
  var bytes = List<u8>()
  match Udp.receive(socket, edit bytes, protocol.max_request_size) {
    :ok(_, sender) => :ok(Datagram { sender, bytes })
    :refused | :timed_out => :not_yet
    :closed | :canceled | :malformed => :done
  }
}

fn respond(gate: Gate, datagram: Datagram) -> Text? {
  // The gate is only asked about this datagram and its sender.
  claim before Gate.admit(_, request, sender, _) {
    protocol.parse_request(datagram.bytes) == request and sender == datagram.sender
  }

  // Whoever isn't admitted is never sent more bytes than they sent.
  claim if result is some(reply) and not Gate.admit returned :admitted(_) {
    reply.size <= datagram.bytes.size
  }

  // Only a keeper's report is taken without being counted.
  claim before submit(hunter, _) {
    allowance.spend_on_report(hunter) returned true
      or any Gate.is_keeper(_, token) returned true {
        protocol.parse_request(datagram.bytes)?.token == token
      }
  }

  // Only a keeper's correction is taken at all.
  claim before submit(_, report) {
    report.event is not :corrected(_)
      or any Gate.is_keeper(_, token) returned true {
        protocol.parse_request(datagram.bytes)?.token == token
      }
  }

  // A check-in that there's no room for subscribes nobody, and doesn't use up its position.
  claim before hub.check_in(hunter, _, position, _, _) {
    hub.has_room_for_check_in(hunter, position) returned true
  }

  // A lookup saves nothing, and neither starts nor renews a subscription.
  claim if protocol.parse_command returned some(:look(_)) {
    submit never called and hub.check_in never called
  }

  request = try protocol.parse_request(datagram.bytes)
  match gate.admit(request, datagram.sender, Clock.monotonic()) {
    :needs_cookie(cookie) => protocol.challenge(cookie)
    :unknown_token => protocol.refusal_text(:unknown_token)
    :admitted(hunter) => {
      carry_out(hunter, datagram.sender, permitted_command(gate, request, hunter)) catch refusal {
        protocol.refusal_text(refusal)
      }
    }
  }
}

// Counts the request against its hunter, and returns its command if they may give it.
fn permitted_command(gate: Gate, request: Request, hunter: Str) -> Command fails Refusal {
  command = protocol.parse_command(request.command)

  // A keeper's reports only count as requests, so that they can import a catalog.
  if command is some(:report(report)) and not gate.is_keeper(request.token) {
    if not allowance.spend_on_report(hunter) { fail :too_often }
    if report.event is :corrected(_) { fail :not_a_keeper(report) }
  } else if not allowance.spend_on_request(hunter) {
    fail :too_often
  }

  command else fail :bad_syntax
}

// Returns the reply, if the command has one.
fn carry_out(hunter: Str, sender: net.Peer, command: Command) -> Text? fails Refusal {
  match command {
    :check_in(position, place, range) => check_in(hunter, sender, position, place, range)
    :report(report) => submit(hunter, report)
    :look(mark) => look_up(hunter, mark)
    :acknowledge(stamp) => {
      hub.acknowledge(hunter, stamp)
      none
    }
  }
}

fn check_in(
  hunter: Str,
  sender: net.Peer,
  position: PositionNumber,
  place: Place,
  range: Range?,
) -> Text fails Refusal {
  // This comes first, since counting a whole crowd's check-ins would take memory too.
  if not hub.has_room_for_check_in(hunter, position) { fail :no_room_to_subscribe }
  if not allowance.spend_on_check_in(hunter) { fail :too_often }
  update = hub.check_in(hunter, sender, position, place, range) catch stale {
    return protocol.stale(stale.newest)
  }

  protocol.update_text(update)
}

// This reads what's on disk, which takes in every report that has been confirmed.
fn look_up(hunter: Str, mark: MarkNumber) -> Text fails Refusal {
  claim before protocol.info(number, shown) {
    number == mark and journal.Journal.status(_, hunter, mark) returned some(shown)
  }

  status = database.state().status(hunter, mark) else fail :never_listed(mark)
  protocol.info(mark, status)
}

type MemoryIsShort {}

// Confirms a report only once it's on disk, and the broker has taken it in.
fn submit(hunter: Str, report: Report) -> Text fails Refusal {
  claim before protocol.confirmation(confirmed) {
    confirmed == report
      and journal.Journal.record returned _
      and saved_state.Database.change returned _
      and hub.catch_up returned _
  }

  claim before journal.Journal.record(_, name, recorded) { name == hunter and recorded == report }

  // While memory is short, the journal is only given what's already so, which adds nothing.
  claim before journal.Journal.record(saved, _, _) {
    Load.has_room_for_report returned true or saved.bears_out(hunter, report)
  }

  has_room = hub.load().has_room_for_report()
  database.change(rules.no_caller(), (saved, _) => {
    if not has_room and saved.judge(hunter, report) is :new { fail MemoryIsShort {} }
    saved.record(hunter, report)
  }) catch e {
    match e {
      Objection(objection) => fail :objected_to(report, objection)
      MemoryIsShort(_) => Log.line("can't save a report: memory is short")
      error.Error(failure) => Log.line("can't save a report: {failure}")
    }

    fail :maybe_unsaved(report)
  }

  hub.catch_up()
  protocol.confirmation(report)
}
