// Shares the broker among tasks, and joins it to the clock, the journal and hunters' addresses.
import net
import shared_state { SharedState, Table, Visitor }
import ./broker { Broker }
import ./journal { database }
import ./place { Place }
import ./room { Load }
import ./subscription { max_waiting_copies, PositionNumber, Stamp, Update }
import ./view { Range, SetSize }

pub shared port Hub = SharedState<State>

pub type State {
  broker: Broker,
  addresses: Table<Text, net.Peer> = Table(),  // where each hunter's newest position came from
}

fn State.visit_tables(edit self, edit visitor: Visitor) {
  @broker.visit_tables(edit visitor)
  @addresses.visit(edit visitor)
}

pub fn new(set_size: SetSize) -> SharedState<State> {
  shared_state.new(State { broker: Broker(set_size) }, State.visit_tables)
}

pub fn load() -> Load {
  entries_saved = database.state().size()
  shared_state.read(Hub, state => Load {
    entries_saved,
    entries_applied: state.broker.entries_applied,
    subscribers: state.broker.subscriber_count(),
    copies: state.broker.copies_waiting(),
  })
}

// Cuts the longest backlogs by half, until the rest fit.
fn shed_copies() {
  var kept = max_waiting_copies
  while kept > 1 and not load().has_room_for_copies() {
    kept /= 2
    now = Clock.monotonic()
    hunters = shared_state.read(Hub, state => state.broker.hunters_with_more_copies_than(kept))
    for hunter in hunters {
      shared_state.change(Hub, (state, _) => state.broker.keep_newest_copies(hunter, kept, now))
    }
  }
}

// Gives the broker each saved entry that it hasn't had. Whichever task gets here first does the
// work, so the entries are applied once each, and in order. One entry may touch every hunter, so
// each is told in a change of its own, which fits in memory however large the crowd is. If a task
// is stopped, the next goes on from there.
pub fn catch_up() {
  saved = database.state()
  loop {
    hunters = shared_state.change(Hub, (state, _) => {
      // The telling goes on just while there's someone to tell.
      claim state.broker.has_told_everyone() == (result?.is_empty() else true)

      if state.broker.has_told_everyone() {
        state.broker.apply(saved.entry(state.broker.entries_applied + 1) else return none)
      }

      untold = state.broker.hunters_to_tell()
      if untold.is_empty() { state.broker.finish_telling() }
      some(untold)
    }) else return

    now = Clock.monotonic()
    for hunter in hunters {
      shared_state.change(Hub, (state, _) => state.broker.tell(hunter, now))
    }

    shed_copies()
  }
}

// Only a check-in that would begin a subscription needs any.
pub fn has_room_for_check_in(hunter: Str, position: PositionNumber) -> Bool {
  claim result
    == (Broker.would_subscribe(_, hunter, position) returned false
      or Load.has_room_for_subscriber returned true)

  not shared_state.read(Hub, state => state.broker.would_subscribe(hunter, position))
    or load().has_room_for_subscriber()
}

pub fn check_in(
  hunter: Str,
  sender: net.Peer,
  position: PositionNumber,
  place: Place,
  range: Range?,
) -> Update {
  catch_up()  // A report may have been saved, and looked up, before its own task gets this far.
  now = Clock.monotonic()
  (is_new, update) = shared_state.change(Hub, (state, _) => {
    is_new = state.broker.would_subscribe(hunter, position)
    state.broker.check_in(hunter, position, place, range, now)
    state.addresses.put(hunter, sender)
    (is_new, state.broker.take_update(hunter, now) else panic("a new position makes an update due"))
  })

  if is_new { shed_copies() }
  update
}

pub fn acknowledge(hunter: Str, stamp: Stamp) {
  now = Clock.monotonic()
  shared_state.change(Hub, (state, _) => state.broker.acknowledge(hunter, stamp, now))
}

// Ends the subscriptions that have lapsed, and returns the hunters whose updates are due.
pub fn sweep() -> List<Text> {
  // It looks for those whose time is up, and ends every one.
  claim any Broker.hunters_lapsed(_, now) returned lapsed {
    Clock.monotonic returned now
      and every hunter in lapsed { Broker.end_if_lapsed(_, hunter, now) returned _ }
  }

  now = Clock.monotonic()
  lapsed = shared_state.read(Hub, state => state.broker.hunters_lapsed(now))
  for done, hunter in lapsed {
    invariant every ended in lapsed[..done] { Broker.end_if_lapsed(_, ended, now) returned _ }

    end_if_lapsed(hunter, now)
  }

  shared_state.read(Hub, state => state.broker.hunters_due(now))
}

// Each is ended in a change of its own, since a whole crowd's may not fit in memory.
fn end_if_lapsed(hunter: Str, now: MonotonicTime) {
  claim Broker.end_if_lapsed(_, hunter, now) returned _

  shared_state.change(Hub, (state, _) => {
    if state.broker.end_if_lapsed(hunter, now) { state.addresses.remove(hunter) }
  })
}

// A change copies each subscription that it edits, with its backlog, so this takes one at a time.
pub fn take_update(hunter: Str) -> (net.Peer, Update)? {
  now = Clock.monotonic()
  shared_state.change(Hub, (state, _) => {
    update = state.broker.take_update(hunter, now) else return none
    (state.addresses.at(hunter), update)
  })
}
