// Receives datagrams, and answers each in a task of its own.
import error
import net
import tasks
import server/rules
import ./journal { database, Refusal, Report }
import ./protocol

// A request has this long to be saved and answered, and a shutdown waits for it.
const request_timeout = 4s

data Datagram { sender: net.Peer, bytes: List<u8> }

// Returns when it's canceled, or if the socket fails.
pub fn serve(socket: net.Socket) {
  tasks.workers<Datagram>(
    limits: tasks.request_limits,
    () => next_datagram(socket),
    datagram => tasks.uncanceled(request_timeout, () => {
      if respond(datagram) is some(reply) { _ = Udp.reply(socket, datagram.sender, reply) }
    }),
  )
}

fn next_datagram(socket: net.Socket) -> tasks.Next<Datagram> {
  var bytes = List<u8>()
  match Udp.receive(socket, edit bytes, protocol.max_request_size) {
    :ok(_, sender) => :ok(Datagram { sender, bytes })
    :refused | :timed_out => :not_yet
    :closed | :canceled | :malformed => :done
  }
}

fn respond(datagram: Datagram) -> Text? {
  match try protocol.parse_command(try datagram.bytes.utf8()) {
    :report(report) => submit(report)
  }
}

// Confirms a report only once it's on disk.
fn submit(report: Report) -> Text {
  database.change(rules.no_caller(), (saved, _) => saved.record(report)) catch e {
    match e {
      Refusal(reason) => return protocol.refusal(report, reason.word)
      error.Error(failure) => {
        Log.line("can't save a report: {failure}")
        return protocol.refusal(report, "retry")
      }
    }
  }

  protocol.confirmation(report)
}
