// Shares out the process's memory. Reports come before the copies that wait for quiet hunters.
import runtime
import server/config

// A table that doubles takes up to this much more for each row that it has.
const spare_bytes_per_entry = 64

const bytes_per_unapplied_entry = 256  // what the catalog may yet need for it
const bytes_per_copy = 128

// However full the broker is, copies may have one part in this many of the memory limit.
const copies_share = 128

pub data Load { entries_saved: Int, entries_applied: Int, subscribers: Int, copies: Int }

// A saved report is with us for good, so it's only safe to save one while the broker has the memory
// to take in every one, both now and after a restart. The store's own limit leaves none.
fn Load.spare_bytes(self) -> Int {
  @entries_saved * spare_bytes_per_entry
    + (@entries_saved - @entries_applied) * bytes_per_unapplied_entry
}

pub fn Load.has_room_for_report(self) -> Bool {
  claim last config.has_memory_for_growth returned has_memory and result == has_memory

  config.has_memory_for_growth(@spare_bytes())
}

// There's always room for one copy each. Beyond that and their share, they have to leave twice as
// much for reports as they take.
pub fn Load.has_room_for_copies(self) -> Bool {
  limit = runtime.read(:memory_limit) else return true
  extra = (@copies - @subscribers) * bytes_per_copy - limit / copies_share
  extra <= 0 or config.has_memory_for_growth(@spare_bytes() + 2 * extra)
}
