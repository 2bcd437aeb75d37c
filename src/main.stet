// A UDP broker that keeps each hunter subscribed to the nearest survey marks that they haven't
// found. README.md describes the protocol.
import cli
import net
import serving
import shared_state
import system
import tasks
import server/config
import server/saved_state
import ./broker { Broker }
import ./gate { Gate }
import ./hub
import ./journal { database }
import ./server
import ./view { SetSize }

// Nothing is done in a hunter's name unless the gate admitted that request as theirs, and they're
// only subscribed at the address that it admitted.
claim before hub.check_in(hunter, address, _, _, _) inside server.respond {
  Gate.admit(sender: address) returned :admitted(hunter)
}

claim before hub.acknowledge(hunter, _) inside server.respond {
  Gate.admit returned :admitted(hunter)
}

claim before server.submit(hunter, _) inside server.respond {
  Gate.admit returned :admitted(hunter)
}

claim before server.look_up(hunter, _) inside server.respond {
  Gate.admit returned :admitted(hunter)
}

// No set is worked out until the broker has taken in the journal, which is what lookups show.
claim before Broker.check_in(_, _, _, _, _, _) inside server.respond { hub.catch_up returned _ }

// There's no other way to change the broker or the journal.
claim never uses shared_state.change except [
  hub.check_in,
  hub.acknowledge,
  hub.catch_up,
  hub.sweep,
  hub.take_update,
]

claim never uses saved_state.Database.change except [server.submit]

data Options is cli.Cli {
  listen: net.Address,   // where hunters send their datagrams
  hunters: cli.File,     // lists the hunters, as lines of "NAME 0 TOKEN", with 1 for a keeper
  data: cli.File?,       // the folder that holds the reports (data by default)
  nearest: SetSize = 5,  // how many marks each hunter follows
}

fn run(options: Options, gate: Gate) {
  hub.catch_up()
  socket = net.listen_udp(options.listen.host, options.listen.port)
  Console.line("listening on {options.listen}")
  was_told_to_stop = tasks.cancel_when(
    () => {
      server.serve(socket, gate)
      tasks.is_canceled()
    },
    () => { _ = Signal.wait_for_term() },
  )
  if not was_told_to_stop { fail config.exit_error(1, "the socket failed") }
}

// The exit code is 2 for a bad setting, 3 if the data is in use, 4 if it's damaged, and 1 for any
// other failure.
fn main() {
  system.private_file_modes()  // so that this machine's other users can't read what it saves
  options = cli.read<Options>("marks")
  gate = Gate(config.tokens_from_file(options.hunters.path()))
  _serving = serving.begin()
  data: Path = options.data?.path() else "data"
  with saved_state.Store = database.open_in(data), hub.Hub = hub.new(options.nearest) {
    database.upkeep().run(() => run(options, gate))
  }
}
