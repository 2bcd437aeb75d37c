// The saved state, which is every report that was accepted, in order.
import server/saved_state
import server/store
import ./place { Place }

pub type MarkNumber = u32

pub type Event = listed(Place) | recovered | destroyed
pub data Report { mark: MarkNumber, event: Event }

pub data Entry { hunter: Text, report: Report }

pub type Refusal =
  | taken    // The number belongs to a mark at another place.
  | unknown  // No mark has the number.
  | gone     // The mark has been destroyed.

// What the reports say about a mark, for one hunter.
pub data Status { place: Place, is_destroyed: Bool, edition: Int, is_found: Bool, tally: Int }

data Facts {
  listed: store.Index<MarkNumber>,
  recovered: store.Index<(Text, MarkNumber)>,
  destroyed: store.Index<MarkNumber>,
}

// The keys are unique, so the store itself won't save a fact twice.
Facts is store.Indexes<Int, Entry> {
  fn add_keys(edit self, _number: Int, entry: Entry) {
    match entry.report.event {
      :listed(_) => @listed.add_unique(entry.report.mark)
      :recovered => @recovered.add_unique((entry.hunter, entry.report.mark))
      :destroyed => @destroyed.add_unique(entry.report.mark)
    }
  }
}

// Entries are numbered from 1, with no gaps.
pub type Journal { entries: store.Table<Int, Entry, store.InMemory, Facts> = store.Table() }

pub Journal is store.Tables

pub fn Journal.new() -> Journal { Journal {} }

pub const database = saved_state.Database<Journal>.new()

pub Journal is saved_state.Stored {
  fn rules(before: Journal, after: Journal, edit tx: saved_state.Tx) {
    is_kept = after.entries.all_old_rows(before.entries, _ => false)
    kept_reports = tx.keeps_rule("a report is never changed or removed", is_kept)
    proved require kept_reports
  }
}

pub fn Journal.entry(self, number: Int) -> Entry? { @entries.get(number) }

// Returns none if the mark has never been listed.
pub fn Journal.status(self, hunter: Str, mark: MarkNumber) -> Status? {
  (_, listing) = try @entries.find(it => it.listed, mark)
  :listed(place) = listing.report.event else panic("the index only has listings")
  edition = @entries.count_by(it => it.destroyed, mark)
  tally = @entries.count_by(it => it.recovered, (hunter, mark))
  Status { place, is_destroyed: edition > 0, edition, is_found: tally > 0, tally }
}

// The entry says what this report does. Only a find depends on who reports it.
spec fn Entry.states(self, hunter: Str, report: Report) -> Bool {
  @report == report and (report.event is not :recovered or @hunter == hunter)
}

pub spec fn Journal.holds(self, hunter: Str, report: Report) -> Bool {
  any number: Int {
    @entries.row(number) is some(entry) and entry.states(hunter, report)
  }
}

// Adds a report, unless it repeats an earlier one. A repeat succeeds, since its sender may have
// missed the first reply, unless it lists a mark that has been destroyed.
pub fn Journal.record(edit self, hunter: Str, report: Report) fails Refusal {
  // A report that's accepted is in the journal, and one that was there already never counts twice.
  claim if succeeds { @holds(hunter, report) }
  claim if fails or (old self).holds(hunter, report) { identical(self, old self) }

  // So a listing is only accepted if its mark is then standing, at that place.
  claim if succeeds and report.event is :listed(_) {
    not @holds(hunter, Report { mark: report.mark, event: :destroyed })
  }

  if @is_news(hunter, report) {
    @entries.insert(@entries.size() + 1, Entry { hunter, report })
  }
}

pub fn Journal.is_news(self, hunter: Str, report: Report) -> Bool fails Refusal {
  listing = @entries.find(it => it.listed, report.mark)
  if listing is none and report.event is not :listed(_) { fail :unknown }

  is_destroyed = @entries.count_by(it => it.destroyed, report.mark) > 0
  match report.event {
    :listed(_) => {
      if listing is some((_, entry)) and entry.report != report { fail :taken }
      if is_destroyed { fail :gone }
      listing is none
    }
    :destroyed => not is_destroyed
    :recovered => {
      if @entries.count_by(it => it.recovered, (hunter, report.mark)) > 0 { return false }
      if is_destroyed { fail :gone }
      true
    }
  }
}
