const listing = Report { mark: 7, event: :listed(Place { latitude: 1, longitude: 2 }) }
const recovery = Report { mark: 7, event: :recovered }
const destruction = Report { mark: 7, event: :destroyed }

test "a repeat adds nothing, and succeeds while what it says is still so" {
  var journal = Journal {}
  for report in [listing, recovery, listing] { journal.record("ann", report) }
  journal.record("bob", listing)
  for report in [destruction, recovery, destruction] { journal.record("ann", report) }

  expect journal.record(each("ann", "bob"), listing) fails :gone
  journal.record("bob", destruction)
  expect journal.entries.all().map(row => row.value().report) == [listing, recovery, destruction]
}

test "each hunter can recover a mark, until it's destroyed" {
  var journal = Journal {}
  journal.record("ann", listing)
  journal.record("ann", recovery)
  journal.record("bob", recovery)
  journal.record("bob", destruction)
  expect journal.record("cy", recovery) fails :gone
  expect journal.entries.size() == 4
}

test "a mark has to be listed first, and its number is never used again" {
  var journal = Journal {}
  expect journal.record("ann", each(recovery, destruction)) fails :unknown
  journal.record("ann", listing)
  journal.record("ann", destruction)
  elsewhere = Report { mark: 7, event: :listed(Place { latitude: 2, longitude: 1 }) }
  expect journal.record("ann", elsewhere) fails :taken
}

test "a find can be taken back and made again, and no late report undoes either" {
  var journal = Journal {}
  journal.record("ann", listing)
  events: [Event] = [:recovered, :retracted]
  for tally in 0..6 {
    journal.record("ann", Report { mark: 7, event: events[tally % 2], count: Count(tally) })
    for late in 0..=tally {
      expect journal.record("ann", Report {
        mark: 7,
        event: events[1 - tally % 2],
        count: Count(late),
      }) fails :changed
    }

    status = journal.status("ann", 7) else panic("it's listed")
    expect status.tally == tally + 1 and status.is_found == (tally % 2 == 0)
    expect journal.status(each("an", "anne"), 7)?.tally == 0
  }
}

test "the store refuses a change that removes a report" {
  var before = Journal {}
  before.record("ann", listing)
  var after = copy before, tx = saved_state.fake_tx("", Moment.epoch())
  after.entries.remove(1)
  saved_state.run_rules(before, after, edit tx)
  expect tx.broken_rule is not none
}
