// Shares out the process's memory among reports, subscribers and the copies that wait for them.
import runtime
import server/config

// A table that doubles takes up to this much more for each row that it has.
const spare_bytes_per_entry = 64

// A subscriber may yet need this much more, for a full set, a copy and tables that double.
const spare_bytes_per_subscriber = 1_200

const bytes_per_unapplied_entry = 256  // what the catalog may yet need for it
const bytes_per_copy = 128

// Reports stop at 70% of the limit, less their spare bytes. That's always an eighth or more, which
// subscribers may have, at about 1 KB each.
const subscribers_share = 8
const bytes_per_subscriber = 1_024

// From 75%, the runtime lets no table grow.
const max_percent_for_subscribers = 73

// However full the broker is, copies may have one part in this many of the limit.
const copies_share = 128

// The rate limiter keeps some 300 bytes for each hunter who has lately reported, and never gives
// them back. So it may count one for each 16 KB of the limit, and any more have to share counts.
pub fn max_reporters() -> Int? { (try runtime.read(:memory_limit)) / (16 << 10) }

pub data Load { entries_saved: Int, entries_applied: Int, subscribers: Int, copies: Int }

// A saved report is with us for good, so it's only safe to save one while the broker has the memory
// to take in every one, both now and after a restart. The store's own limit leaves none.
fn Load.spare_bytes(self) -> Int {
  limit = runtime.read(:memory_limit) else 0
  max(@entries_saved * spare_bytes_per_entry, limit / subscribers_share)
    + (@entries_saved - @entries_applied) * bytes_per_unapplied_entry
}

pub fn Load.has_room_for_report(self) -> Bool {
  claim last config.has_memory_for_growth returned has_memory and result == has_memory

  config.has_memory_for_growth(@spare_bytes())
}

// Beyond their share, subscribers have to leave room for reports.
pub fn Load.has_room_for_subscriber(self) -> Bool {
  limit = runtime.read(:memory_limit) else return true
  if @subscribers < limit / subscribers_share / bytes_per_subscriber {
    used = runtime.read(:memory_long_lived) else panic("memory that's limited is measured")
    used < limit / 100 * max_percent_for_subscribers
  } else {
    config.has_memory_for_growth(@spare_bytes() + @subscribers * spare_bytes_per_subscriber)
  }
}

// There's always room for one copy each. Beyond that and their share, they have to leave twice as
// much for reports as they take.
pub fn Load.has_room_for_copies(self) -> Bool {
  limit = runtime.read(:memory_limit) else return true
  extra = (@copies - @subscribers) * bytes_per_copy - limit / copies_share
  extra <= 0 or config.has_memory_for_growth(@spare_bytes() + 2 * extra)
}
