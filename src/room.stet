// Shares out the process's memory among reports, subscribers and the copies that wait for them.
//
// Two thresholds come from the runtime, and can't be changed here. Each is a part of the limit.
// - `config.has_memory_for_growth(spare)` is true while what's in use, with `spare`, is under 70%.
// - From 75%, a change that adds a row to a table panics.
import runtime
import server/config

const kilobyte = 1_024

// ## Sizes, which come from measuring the built program

// A listing takes about 200 bytes. The tables that hold it double as they grow, so each entry of
// the journal may suddenly need this much more.
const entry_growth_bytes = 64

const unapplied_entry_bytes = 256  // what the catalog may yet need for it, rounded up
const copy_bytes = 128             // It takes about 80, in a list that doubles.

// A subscriber with a full set takes 0.9 to 1.5 KB in all. This is only used to count how many fit
// in their share.
const typical_subscriber_bytes = kilobyte

// One with an empty set takes as little as 0.6 KB. This allows for what they may need on top of
// what they have: up to 0.9 KB for a full set, a copy and tables that double.
const subscriber_growth_bytes = 1_200

// ## Shares of the limit, which were chosen

// Reports always leave this much of their 70% for subscribers.
fn subscribers_share(limit: Int) -> Int { limit / 8 }

// So there's room for one subscriber for each 8 KB of the limit, however many reports there are.
fn promised_subscribers(limit: Int) -> Int { subscribers_share(limit) / typical_subscriber_bytes }

expect promised_subscribers(32 * 1_024 * kilobyte) == 4_096

// But even those have to stop short of the runtime's 75%.
fn ceiling_for_subscribers(limit: Int) -> Int { limit / 100 * 73 }

// However full the broker is, copies may have this much.
fn copies_share(limit: Int) -> Int { limit / 128 }

// The rate limiter keeps some 300 bytes for each hunter who has lately reported, and never gives
// them back. Counting one for each 16 KB holds that to 2% of the limit.
const limit_per_reporter = 16 * kilobyte

// Any more have to share counts.
pub fn max_reporters() -> Int? { (try runtime.read(:memory_limit)) / limit_per_reporter }

// ## What there's room for

pub data Load { entries_saved: Int, entries_applied: Int, subscribers: Int, copies: Int }

// A saved report is with us for good, so it's only safe to save one while the broker has the memory
// to take in every one, both now and after a restart. The store's own limit leaves none.
fn Load.spare_bytes(self) -> Int {
  limit = runtime.read(:memory_limit) else 0
  max(@entries_saved * entry_growth_bytes, subscribers_share(limit))
    + (@entries_saved - @entries_applied) * unapplied_entry_bytes
}

// It's the reports and their spare bytes together that stop at 70%. With 200 bytes and 64 spare for
// each, the reports themselves then fill about half of the limit. That was measured as 48 to 52%,
// with limits from 24 to 400 MB.
pub fn Load.has_room_for_report(self) -> Bool {
  claim last config.has_memory_for_growth returned has_memory and result == has_memory

  config.has_memory_for_growth(@spare_bytes())
}

// Beyond those who were promised room, subscribers have to leave room for reports.
pub fn Load.has_room_for_subscriber(self) -> Bool {
  limit = runtime.read(:memory_limit) else return true
  if @subscribers < promised_subscribers(limit) {
    used = runtime.read(:memory_long_lived) else panic("memory that's limited is measured")
    used < ceiling_for_subscribers(limit)
  } else {
    config.has_memory_for_growth(@spare_bytes() + @subscribers * subscriber_growth_bytes)
  }
}

// There's always room for one copy each. Beyond that and their share, they have to leave twice as
// much for reports as they take, so they get a third of the room that's left.
pub fn Load.has_room_for_copies(self) -> Bool {
  limit = runtime.read(:memory_limit) else return true
  extra = (@copies - @subscribers) * copy_bytes - copies_share(limit)
  extra <= 0 or config.has_memory_for_growth(@spare_bytes() + 2 * extra)
}
