// Shares the broker among tasks, and joins it to the clock, the journal and hunters' addresses.
import net
import shared_state { SharedState, Table, Visitor }
import server/config
import ./broker { Broker }
import ./journal { database }
import ./place { Place }
import ./subscription { PositionNumber, Stamp, Update }
import ./view { Range, SetSize }

// A table that doubles takes up to this much more for each row that it has.
const spare_bytes_per_entry = 64

pub shared port Hub = SharedState<State>

pub type State {
  broker: Broker,
  addresses: Table<Text, net.Peer> = Table(),  // where each hunter's newest position came from
}

fn State.visit_tables(edit self, edit visitor: Visitor) {
  @broker.visit_tables(edit visitor)
  @addresses.visit(edit visitor)
}

pub fn new(set_size: SetSize) -> SharedState<State> {
  shared_state.new(State { broker: Broker(set_size) }, State.visit_tables)
}

// A saved report is with us for good, so it's only safe to save one while the broker has the memory
// to take it in, both now and after a restart. The store's own limit leaves none.
pub fn has_room_for_report() -> Bool {
  claim last config.has_memory_for_growth returned has_memory and result == has_memory

  entries = shared_state.read(Hub, state => state.broker.entries_applied)
  config.has_memory_for_growth(entries * spare_bytes_per_entry)
}

// Gives the broker each saved entry that it hasn't had. Whichever task gets here first does the
// work, so the entries are applied once each, and in order. One entry may touch every hunter, so
// each is told in a change of its own, which fits in memory however large the crowd is. If a task
// is stopped, the next goes on from there.
pub fn catch_up() {
  saved = database.state()
  loop {
    hunters = shared_state.change(Hub, (state, _) => {
      if state.broker.is_settled() {
        state.broker.apply(saved.entry(state.broker.entries_applied + 1) else return none)
      }

      some(state.broker.hunters_to_tell())
    }) else return

    now = Clock.monotonic()
    for hunter in hunters {
      shared_state.change(Hub, (state, _) => state.broker.tell(hunter, now))
    }
  }
}

pub fn check_in(
  hunter: Str,
  sender: net.Peer,
  position: PositionNumber,
  place: Place,
  range: Range?,
) -> Update {
  catch_up()  // A report may have been saved, and looked up, before its own task gets this far.
  now = Clock.monotonic()
  shared_state.change(Hub, (state, _) => {
    state.broker.check_in(hunter, position, place, range, now)
    state.addresses.put(hunter, sender)
    state.broker.take_update(hunter, now) else panic("a new position makes an update due")
  })
}

pub fn acknowledge(hunter: Str, stamp: Stamp) {
  now = Clock.monotonic()
  shared_state.change(Hub, (state, _) => state.broker.acknowledge(hunter, stamp, now))
}

// Ends the subscriptions that have lapsed, and returns the hunters whose updates are due.
pub fn sweep() -> List<Text> {
  now = Clock.monotonic()
  for hunter in shared_state.read(Hub, state => state.broker.hunters_lapsed(now)) {
    shared_state.change(Hub, (state, _) => {
      if state.broker.end_if_lapsed(hunter, now) { state.addresses.remove(hunter) }
    })
  }

  shared_state.read(Hub, state => state.broker.hunters_due(now))
}

// A change copies each subscription that it edits, with its backlog, so this takes one at a time.
pub fn take_update(hunter: Str) -> (net.Peer, Update)? {
  now = Clock.monotonic()
  shared_state.change(Hub, (state, _) => {
    update = state.broker.take_update(hunter, now) else return none
    (state.addresses.at(hunter), update)
  })
}
