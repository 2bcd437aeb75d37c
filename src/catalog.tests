import sim
import tasks
import ./journal { Report }
import ./place { Place }

fn listing(number: MarkNumber, place: Place) -> Entry {
  Entry { hunter: "ann", report: Report { mark: number, event: :listed(place) } }
}

test "the catalog won't take a second mark with one number, even if the first was destroyed" {
  var catalog = Catalog()
  catalog.apply(listing(7, Place { latitude: 1, longitude: 2 }))
  if each(false, true) {
    catalog.apply(Entry { hunter: "bob", report: Report { mark: 7, event: :destroyed } })
  }

  sim.allow_panics(1)
  expect tasks.isolated(() => {
    var draft = copy catalog
    draft.apply(listing(7, Place { latitude: 2, longitude: 1 }))
  }) fails tasks.StopReport { .. }
}
