// The saved state, which is every report that was accepted, in order.
part proofs/journal

import server/saved_state
import server/store
import ./place { Place }

pub type MarkNumber = u32
pub type Count = u32

pub type Event = listed(Place) | recovered | destroyed | retracted | corrected(Place)

// `count` is the mark's edition as its sender knew it, or for a find, their tally. A listing's
// is 0.
pub data Report { mark: MarkNumber, event: Event, count: Count = 0 }

pub data Entry { hunter: Text, report: Report }

// Why the journal won't take a report.
pub type Objection =
  | taken    // The number belongs to a mark at another place.
  | unknown  // No mark has the number.
  | gone     // The mark has been destroyed.
  | changed  // The report's count isn't the present one.

// What the reports say about a mark, for one hunter.
pub data Status { place: Place, is_destroyed: Bool, edition: Int, is_found: Bool, tally: Int }

data Facts {
  listed: store.Index<MarkNumber>,
  recovered: store.Index<(Text, MarkNumber, Count)>,
  retracted: store.Index<(Text, MarkNumber, Count)>,
  destroyed: store.Index<(MarkNumber, Count)>,
  corrected: store.Index<(MarkNumber, Count)>,
}

// The keys are unique, so the store itself won't save a fact twice.
Facts is store.Indexes<Int, Entry> {
  fn add_keys(edit self, _number: Int, entry: Entry) {
    Report { mark, event, count } = entry.report
    match event {
      :listed(_) => @listed.add_unique(mark)
      :recovered => @recovered.add_unique((entry.hunter, mark, count))
      :retracted => @retracted.add_unique((entry.hunter, mark, count))
      :destroyed => @destroyed.add_unique((mark, count))
      :corrected(_) => @corrected.add_unique((mark, count))
    }
  }
}

// Entries are numbered from 1, with no gaps.
pub type Journal { entries: store.Table<Int, Entry, store.InMemory, Facts> = store.Table() }

pub Journal is store.Tables

pub fn Journal.new() -> Journal { Journal {} }

pub const database = saved_state.Database<Journal>.new()

pub Journal is saved_state.Stored {
  fn rules(before: Journal, after: Journal, edit tx: saved_state.Tx) {
    is_kept = after.entries.all_old_rows(before.entries, _ => false)
    kept_reports = tx.keeps_rule("a report is never changed or removed", is_kept)
    proved require kept_reports
    if not tx.skips_proof {
      proved require if before.is_valid() { after.is_valid() }
    }
  }
}

pub fn Journal.size(self) -> Int { @entries.size() }

pub fn Journal.entry(self, number: Int) -> Entry? { @entries.get(number) }

// Returns none if the mark has never been listed.
pub fn Journal.status(self, hunter: Str, mark: MarkNumber) -> Status? {
  claim (result is not none) == @has_listed(mark)
  claim if result is some(status) {
    @has_count(hunter, mark, :edition, status.edition)
      and @has_count(hunter, mark, :tally, status.tally)
  }

  // Whatever it shows is so.
  claim if result is some(status) {
    every event: Event {
      if status.shows(event) { @last_says(hunter, mark, event) }
    }
  }

  listing = try @latest(hunter, mark, :listed)
  correction = @latest(hunter, mark, :corrected)
  :listed(place) | :corrected(place) =
    (correction else listing).event else panic("both give a place")

  // Of two reports that undo each other, the one with the higher count came later.
  corrected = count_after(correction)
  destroyed = count_after(@latest(hunter, mark, :destroyed))
  recovered = count_after(@latest(hunter, mark, :recovered))
  retracted = count_after(@latest(hunter, mark, :retracted))
  Status {
    place,
    is_destroyed: destroyed > corrected,
    edition: max(destroyed, corrected),
    is_found: recovered > retracted,
    tally: max(recovered, retracted),
  }
}

type Kind = listed | recovered | retracted | destroyed | corrected

// Returns the report of that kind with the highest count, without reading the others.
fn Journal.latest(self, hunter: Str, mark: MarkNumber, kind: Kind) -> Report? {
  claim if result is some(report) {
    report.mark == mark and report.event.kind() == kind and @holds(hunter, report)
  }

  claim every number: Int {
    if @entries.row(number) is some(entry)
        and entry.report.event.kind() == kind
        and entry.is_under(hunter, mark, entry.report.event.counter()) {
      result is some(report) and (kind is :listed or entry.report.count <= report.count)
    }
  } by {
    cases kind
  }

  match kind {
    :listed => @entries.find(it => it.listed, mark)?.1.report
    :recovered => last_in(@entries.all_by(it => it.recovered).under((hunter, mark)))
    :retracted => last_in(@entries.all_by(it => it.retracted).under((hunter, mark)))
    :destroyed => last_in(@entries.all_by(it => it.destroyed).under(mark))
    :corrected => last_in(@entries.all_by(it => it.corrected).under(mark))
  }
}

fn last_in<I: store.SavedKey>(
  take walk: store.Iter<Int, Entry, store.InMemory, store.ByIndex<I>>,
) -> Report? {
  walk.reversed().limit(1).values().first()?.report
}

fn count_after(report: Report?) -> Int { Int((report else return 0).count) + 1 }

// Adds a report if it's judged to be new. One that's already so adds nothing, and succeeds unless
// its count is too high, since its sender may have missed an earlier reply.
pub fn Journal.record(edit self, hunter: Str, report: Report) fails Objection {
  claim if (old self).is_valid() { @is_valid() }

  // A report is only accepted if what it says is then so. If it was already so, it's accepted,
  // unless its count is too high.
  claim if (old self).is_valid() and succeeds { @bears_out(hunter, report) }
  claim if (old self).is_valid() and (old self).bears_out(hunter, report) {
    (succeeds or (old self).is_count_too_high(hunter, report)) and identical(self, old self)
  }

  // One whose count is higher than the present one is never accepted.
  claim if succeeds { not (old self).is_count_too_high(hunter, report) }

  // If it's new, it's then in the journal, and one that was there already never counts twice.
  claim if succeeds {
    (old self).bears_out(hunter, report) or @holds(hunter, report)
  }

  claim if fails or (old self).holds(hunter, report) { identical(self, old self) }

  // Nothing else is added, so nobody's report is saved in another's name.
  claim every number: Int {
    @entries.row(number) == (old self).entries.row(number)
      or @entries.row(number) == Entry { hunter, report }
  }

  // Only the present count changes anything, and then it's one higher.
  claim identical(self, old self)
    or report.event is :listed(_)
    or ((old self).has_count(hunter, report.mark, report.event.counter(), report.count)
      and @has_count(hunter, report.mark, report.event.counter(), report.count + 1))

  if @judge(hunter, report) is :new {
    @entries.insert(@entries.size() + 1, Entry { hunter, report })
  }
}

pub type Verdict = new | already_so

// Decides what the journal does with a report. Every one of its objections comes from here.
pub fn Journal.judge(self, hunter: Str, report: Report) -> Verdict fails Objection {
  status = @status(hunter, report.mark) else {
    if report.event is not :listed(_) { fail :unknown }
    return :new
  }

  (is_so, present_count) = match report.event {
    :listed(place) => {
      if place != status.place { fail :taken }
      if status.is_destroyed { fail :gone }
      return :already_so
    }
    :recovered => (status.is_found, status.tally)
    :retracted => (not status.is_found, status.tally)
    :destroyed => (status.is_destroyed, status.edition)
    :corrected(place) => (not status.is_destroyed and place == status.place, status.edition)
  }

  // A higher count means that it has overtaken a report that will make it untrue.
  if is_so and report.count <= present_count { return :already_so }
  if report.event is :recovered and status.is_destroyed { fail :gone }
  if report.count != present_count { fail :changed }
  :new
}
