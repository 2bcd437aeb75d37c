// What the journal's entries add up to, for claims. None of this uses an index.
part of journal

// The entry says what this report does. Only a find or a retraction depends on who reports it.
spec fn Entry.states(self, hunter: Str, report: Report) -> Bool {
  @report == report and @is_under(hunter, report.mark, report.event.counter())
}

spec fn Journal.holds(self, hunter: Str, report: Report) -> Bool {
  any number: Int {
    @entries.row(number) is some(entry) and entry.states(hunter, report)
  }
}

spec fn Journal.has_listed(self, mark: MarkNumber) -> Bool {
  any number: Int {
    @entries.row(number) is some(entry)
      and entry.report.mark == mark
      and entry.report.event is :listed(_)
  }
}

spec fn Event.kind(self) -> Kind {
  match self {
    :listed(_) => :listed
    :recovered => :recovered
    :retracted => :retracted
    :destroyed => :destroyed
    :corrected(_) => :corrected
  }
}

// A mark has one edition, and a tally for each hunter. Its listing begins its editions.
type Counter = edition | tally

spec fn Event.counter(self) -> Counter {
  if self is :recovered | :retracted { :tally } else { :edition }
}

// The entry is one of those that make up the mark's edition, or the hunter's tally for it.
spec fn Entry.is_under(self, hunter: Str, mark: MarkNumber, counter: Counter) -> Bool {
  @report.mark == mark
    and @report.event.counter() == counter
    and (counter is :edition or @hunter == hunter)
}

spec fn Entry.count_after(self) -> Int {
  if @report.event is :listed(_) { 0 } else { @report.count + 1 }
}

spec fn Journal.has_none_after(
  self,
  hunter: Str,
  mark: MarkNumber,
  counter: Counter,
  count: Int,
) -> Bool {
  every number: Int {
    if @entries.row(number) is some(entry) and entry.is_under(hunter, mark, counter) {
      entry.count_after() <= count
    }
  }
}

spec fn Journal.has_count(
  self,
  hunter: Str,
  mark: MarkNumber,
  counter: Counter,
  count: Int,
) -> Bool {
  @has_none_after(hunter, mark, counter, count)
    and (count == 0 or any number: Int {
      @entries.row(number) is some(entry)
        and entry.is_under(hunter, mark, counter)
        and entry.count_after() == count
    })
}

// The report's count is higher than the present one, so it has overtaken another.
spec fn Journal.is_count_too_high(self, hunter: Str, report: Report) -> Bool {
  report.event is not :listed(_)
    and report.count > 0
    and @has_none_after(hunter, report.mark, report.event.counter(), report.count - 1)
}

spec fn Event.agrees_with(self, other: Event) -> Bool {
  :listed(place) | :corrected(place) = self else return self == other
  other == :listed(place) or other == :corrected(place)
}

// The entry with the highest count says the same as this event. A mark starts out unfound.
spec fn Journal.last_says(self, hunter: Str, mark: MarkNumber, event: Event) -> Bool {
  (event is :retracted and @has_listed(mark) and @has_none_after(hunter, mark, :tally, 0))
    or any number: Int {
      @entries.row(number) is some(entry)
        and entry.is_under(hunter, mark, event.counter())
        and entry.report.event.agrees_with(event)
        and @has_none_after(hunter, mark, event.counter(), entry.count_after())
    }
}

// What the report says is so.
pub spec fn Journal.bears_out(self, hunter: Str, report: Report) -> Bool {
  @last_says(hunter, report.mark, report.event)
}

spec fn Status.shows(self, event: Event) -> Bool {
  match event {
    :listed(place) | :corrected(place) => not @is_destroyed and @place == place
    :recovered => @is_found
    :retracted => not @is_found
    :destroyed => @is_destroyed
  }
}

// Each entry's mark has been listed, and no edition or tally was reached twice. So just one entry
// has the highest count. Journals from before there were counts kept to this too.
spec fn Journal.is_valid(self) -> Bool {
  every a: Int {
    if @entries.row(a) is some(first) {
      @has_listed(first.report.mark) and every b: Int {
        if @entries.row(b) is some(second)
            and second.is_under(first.hunter, first.report.mark, first.report.event.counter())
            and second.count_after() == first.count_after() {
          a == b
        }
      }
    }
  }
}

pub proof fn new_journal_is_valid() { claim Journal.new().is_valid() }
