// Answers each datagram in a task of its own, and sends the updates that fall due.
import error
import net
import tasks
import server/rate
import server/rules
import server/saved_state
import ./gate { Gate }
import ./hub
import ./journal { database, MarkNumber, Objection, Report }
import ./protocol
import ./room { Load }

// A request has this long to be saved and answered, and a shutdown waits for it.
const request_timeout = 4s

const sweep_interval = 250ms
const requests_per_hunter = rate.Rate { name: "requests", n: 1_000, per: 1s, burst: 1_000 }

// A search from the far side of the Earth, where all marks are about equally far, can take
// milliseconds.
const check_ins_per_hunter = rate.Rate { name: "check-ins", n: 5, per: 1s, burst: 20 }

// Each report is worked through for every set that it touches, and nobody is answered meanwhile.
// Keepers are let off this limit, so that they can import a catalog.
const reports_per_hunter = rate.Rate { name: "reports", n: 1, per: 1s, burst: 20 }

data Datagram { sender: net.Peer, bytes: List<u8> }

// Returns when it's canceled, or if the socket fails.
pub fn serve(socket: net.Socket, gate: Gate) {
  tasks.cancel_when(() => answer_requests(socket, gate), () => push_updates(socket))
}

fn push_updates(socket: net.Socket) {
  while tasks.sleep(sweep_interval) is :woke {
    // A report may have been saved though its request failed. If it can't be taken in, updates must
    // still go out, since their acknowledgments make room.
    tasks.isolated(hub.catch_up) catch stop { Log.line("can't take in a report yet: {stop}") }
    tasks.isolated(() => send_due_updates(socket)) catch stop {
      Log.line("a sweep was stopped: {stop}")
    }
  }
}

fn send_due_updates(socket: net.Socket) {
  for hunter in hub.sweep() {
    (address, update) = hub.take_update(hunter) else continue  // It's been dealt with meanwhile.
    _ = Udp.reply(socket, address, protocol.update_text(update))
  }
}

fn answer_requests(socket: net.Socket, gate: Gate) {
  tasks.workers<Datagram>(
    limits: tasks.request_limits,
    () => next_datagram(socket),
    datagram => tasks.uncanceled(request_timeout, () => {
      // A request gets one reply at most, which goes back to its sender.
      claim Udp.reply.calls.size <= 1
      claim before Udp.reply(_, address, bytes) {
        address == datagram.sender
          and any respond(_, _) returned some(reply) { bytes == reply.bytes }
      }

      if respond(gate, datagram) is some(reply) { _ = Udp.reply(socket, datagram.sender, reply) }
    }),
  )
}

fn next_datagram(socket: net.Socket) -> tasks.Next<Datagram> {
  var bytes = List<u8>()
  match Udp.receive(socket, edit bytes, protocol.max_request_size) {
    :ok(_, sender) => :ok(Datagram { sender, bytes })
    :refused | :timed_out => :not_yet
    :closed | :canceled | :malformed => :done
  }
}

fn respond(gate: Gate, datagram: Datagram) -> Text? {
  // The gate is only asked about this datagram and its sender.
  claim before Gate.admit(_, request, sender, _) {
    protocol.parse_request(datagram.bytes) == request and sender == datagram.sender
  }

  // Whoever isn't admitted is never sent more bytes than they sent.
  claim if result is some(reply) and not Gate.admit returned :admitted(_) {
    reply.size <= datagram.bytes.size
  }

  // Only a keeper's report is taken without being counted.
  claim before submit(hunter, _) {
    spend_on_report(hunter) returned true
      or any Gate.is_keeper(_, token) returned true {
        protocol.parse_request(datagram.bytes)?.token == token
      }
  }

  // Only a keeper's correction is taken at all.
  claim before submit(_, report) {
    report.event is not :corrected(_)
      or any Gate.is_keeper(_, token) returned true {
        protocol.parse_request(datagram.bytes)?.token == token
      }
  }

  // A check-in that there's no room for subscribes nobody, and doesn't use up its position.
  claim before hub.check_in(hunter, _, position, _, _) {
    hub.has_room_for_check_in(hunter, position) returned true
  }

  // A lookup saves nothing, and neither starts nor renews a subscription.
  claim if protocol.parse_command returned some(:look(_)) {
    submit never called and hub.check_in never called
  }

  request = try protocol.parse_request(datagram.bytes)
  hunter = match gate.admit(request, datagram.sender, Clock.monotonic()) {
    :admitted(name) => name
    :needs_cookie(cookie) => return protocol.challenge(cookie)
    :unknown_token => return protocol.refusal_text(:unknown_token)
  }

  parsed = protocol.parse_command(request.command)
  is_allowed = if parsed is some(:report(_)) and not gate.is_keeper(request.token) {
    spend_on_report(hunter)
  } else {
    rate.spend(requests_per_hunter, hunter, 1)
  }

  if not is_allowed { return protocol.refusal_text(:too_often) }
  command = parsed else return protocol.refusal_text(:bad_syntax)
  match command {
    :check_in(position, place, range) => {
      // This comes first, since counting a whole crowd's check-ins would take memory too.
      if not hub.has_room_for_check_in(hunter, position) {
        return protocol.refusal_text(:no_room_to_subscribe)
      }

      if not rate.spend(check_ins_per_hunter, hunter, 1) {
        return protocol.refusal_text(:too_often)
      }

      update = hub.check_in(hunter, datagram.sender, position, place, range) catch stale {
        return protocol.stale(stale.newest)
      }

      protocol.update_text(update)
    }
    :acknowledge(stamp) => {
      hub.acknowledge(hunter, stamp)
      none
    }
    :report(report) => {
      if report.event is :corrected(_) and not gate.is_keeper(request.token) {
        return protocol.refusal_text(:not_a_keeper(report))
      }

      submit(hunter, report)
    }
    :look(mark) => look_up(hunter, mark)
  }
}

// This reads what's on disk, which takes in every report that has been confirmed.
fn look_up(hunter: Str, mark: MarkNumber) -> Text {
  claim before protocol.info(number, shown) {
    number == mark and journal.Journal.status(_, hunter, mark) returned some(shown)
  }

  status =
    database.state().status(hunter, mark) else return protocol.refusal_text(:never_listed(mark))
  protocol.info(mark, status)
}

// A report counts toward both limits or neither, so a flood of them can't hold back a check-in.
fn spend_on_report(hunter: Str) -> Bool {
  reports = rate.Rate { ..reports_per_hunter, max_keys: room.max_reporters() }
  receipt = rate.try_charge(reports, hunter, 1) else return false
  is_allowed = rate.spend(requests_per_hunter, hunter, 1)
  if is_allowed { rate.commit(take receipt) } else { rate.refund(reports, take receipt) }
  is_allowed
}

type MemoryIsShort {}

// Confirms a report only once it's on disk, and the broker has taken it in.
fn submit(hunter: Str, report: Report) -> Text {
  claim before protocol.confirmation(confirmed) {
    confirmed == report
      and journal.Journal.record returned _
      and saved_state.Database.change returned _
      and hub.catch_up returned _
  }

  claim before journal.Journal.record(_, name, recorded) { name == hunter and recorded == report }

  // While memory is short, the journal is only given what's already so, which adds nothing.
  claim before journal.Journal.record(saved, _, _) {
    Load.has_room_for_report returned true or saved.bears_out(hunter, report)
  }

  has_room = hub.load().has_room_for_report()
  database.change(rules.no_caller(), (saved, _) => {
    if not has_room and saved.is_news(hunter, report) { fail MemoryIsShort {} }
    saved.record(hunter, report)
  }) catch e {
    match e {
      Objection(objection) => return protocol.refusal_text(:objected_to(report, objection))
      MemoryIsShort(_) => Log.line("can't save a report: memory is short")
      error.Error(failure) => Log.line("can't save a report: {failure}")
    }

    return protocol.refusal_text(:maybe_unsaved(report))
  }

  hub.catch_up()
  protocol.confirmation(report)
}
