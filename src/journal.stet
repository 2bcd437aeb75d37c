// The saved state, which is every report that was accepted, in order.
import server/saved_state
import server/store
import ./place { Place }

pub type MarkNumber = u32

pub type Event = listed(Place)
pub data Report { mark: MarkNumber, event: Event }

pub table Refusal | word: Str {
  taken           | "taken"  // The number belongs to a mark at another place.
}

data Facts { listed: store.Index<MarkNumber> }

// The keys are unique, so the store itself won't save a fact twice.
Facts is store.Indexes<Int, Report> {
  fn add_keys(edit self, _number: Int, report: Report) {
    match report.event {
      :listed(_) => @listed.add_unique(report.mark)
    }
  }
}

// Reports are numbered from 1, with no gaps.
pub type Journal { reports: store.Table<Int, Report, store.InMemory, Facts> = store.Table() }

pub Journal is store.Tables

pub const database = saved_state.Database<Journal>.new()

pub Journal is saved_state.Stored {
  fn rules(before: Journal, after: Journal, edit tx: saved_state.Tx) {
    is_kept = after.reports.all_old_rows(before.reports, _ => false)
    tx.guard_rule("a report is never changed or removed", is_kept)
  }
}

// Adds a report, unless it repeats an earlier one. A repeat succeeds, since its sender may have
// missed the first reply.
pub fn Journal.record(edit self, report: Report) fails Refusal {
  if @reports.find(it => it.listed, report.mark) is some((_, listing)) {
    if listing.event != report.event { fail :taken }
    return
  }

  @reports.insert(@reports.size() + 1, report)
}
