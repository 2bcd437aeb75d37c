// Plays whole games at random, and compares all that hunters are sent with the plain model.
import random
import server/scenarios { power_loss, start, stored_rows, wait }
import ../ground
import ../journal { Event, MarkNumber, Report }
import ../model { Model, random_grid, random_range }
import ../place { Place }
import ../view { Range }
import ./rig { connect, numbers_in, Phone, with_server }

with scenarios

// `place` is where they last checked in, and is none if the broker has restarted since.
data Hunter {
  name: Text,
  phone: Phone,
  place: Place? = none,
  range: Range? = none,
  radius: Int = 0,
  set: List<Int> = [],
}

fn Hunter.show(edit self, update: Str) {
  @radius = update.words().get(3)?.to_int() else panic("not an update: {update}")
  @set = numbers_in(update)
}

fn words_for(place: Place) -> Text {
  [place.latitude, place.longitude].map(part => part.text().without_trailing_zeros()).join(" ")
}

fn command_for(report: Report) -> Text {
  match report.event {
    :listed(place) => "LISTED {report.mark} {words_for(place)}"
    :recovered => "RECOVERED {report.mark}"
    :retracted => "RETRACTED {report.mark}"
    :corrected(place) => "CORRECTED {report.mark} {words_for(place)}"
    :destroyed => "DESTROYED {report.mark}"
  }
}

// `saved` has each report so far, with its reporter.
type Hunt { model: Model, hunters: List<Hunter>, has_ranges: Bool, saved: List<(Int, Report)> = [] }

fn Hunt.send(self, reporter: Int, report: Report) -> Text {
  count = if report.count == 0 { "" } else { " {report.count}" }
  @hunters[reporter].phone.send(command_for(report) + count)
}

// However late a saved report comes again, it's never saved twice, and nobody hears of it.
fn Hunt.repeat(self, reporter: Int, report: Report) {
  refusal = @model.refusal(@hunters[reporter].name, report)
  expect @send(reporter, report)
    .starts_with(if refusal is some(reason) { "ERR {reason} " } else { "OK " })
  wait(250ms)
  expect stored_rows("entries").size == @saved.size
  for hunter in @hunters { expect hunter.phone.receive(1ms) == "" }
}

fn Hunt.report(edit self, reporter: Int, mark: MarkNumber, event: Event) {
  report = @model.report(@hunters[reporter].name, mark, event)
  expect @send(reporter, report).starts_with("OK ")
  if @model.shows(@hunters[reporter].name, report) { return }
  before = copy @model
  @model.apply(@hunters[reporter].name, report)
  @saved.push((reporter, report))
  wait(250ms)

  for edit hunter in @hunters {
    update = hunter.phone.receive(1ms)
    place = hunter.place else {
      expect update == ""
      continue
    }

    sets = before.set_of(hunter.name, place, hunter.range)
      + @model.set_of(hunter.name, place, hunter.range)
    expect update.lines().filter(line => line.starts_with("REPORT")).join("")
      == if sets.has(report.mark) { "REPORT {@saved.size} {command_for(report)}" } else { "" }
    if update != "" {
      hunter.phone.acknowledge(update)
      hunter.show(update)
    }
  }
}

fn Hunt.take_random_step(edit self, edit rng: random.Rng, places: [Place], step: Int) {
  i = rng.below(@hunters.size)
  place = places[rng.below(places.size)]
  unfound = @model.set_of(@hunters[i].name, place, none).first()
  match (rng.below(24), unfound) {
    (0, _) => {
      power_loss()
      start([])
      for edit hunter in @hunters {
        hunter = Hunter { name: hunter.name, phone: connect(hunter.name) }
      }
    }
    (1..=6, _) => {
      // A hunter who has a radius often walks to its edge.
      edit hunter = @hunters[i]
      to = if hunter.place is some(from) and rng.below(2) == 0 {
        ground.edge(from, 360.0 * rng.float(), hunter.radius)
      } else {
        place
      }

      hunter.range = if @has_ranges { random_range(edit rng, to, places) } else { none }
      ending = if hunter.range is some(meters) { " {meters}" } else { "" }
      hunter.show(hunter.phone.check_in("{step} {words_for(to)}{ending}"))
      hunter.place = to
    }
    (7..=8, some(mark)) => @report(i, mark, :recovered)
    (9, some(mark)) => @report(i, mark, :destroyed)
    (10..=17, _) if not @saved.is_empty() => {
      (reporter, earlier) = @saved[rng.below(@saved.size)]
      if rng.below(3) == 0 {
        @repeat(reporter, earlier)
      } else if earlier.event is :recovered {
        @report(reporter, earlier.mark, :retracted)
      } else {
        @report(0, earlier.mark, :corrected(place))  // The first hunter is a keeper.
      }
    }

    // The numbers are shuffled, so that a new mark may win a tie or lose it.
    else => @report(i, MarkNumber(step * 37 % 101), :listed(place))
  }
}

fn play(seed: u32, has_ranges: Bool) {
  with_server(() => {
    var rng = random.new(seed)
    places = random_grid(edit rng)
    hunters = ["kim", "bob", "cy"].map(name => Hunter { name, phone: connect(name) })
    var hunt = Hunt { model: Model { set_size: 2 }, hunters, has_ranges }
    for step in 1..=90 {
      hunt.take_random_step(edit rng, places, step)
      for hunter in hunt.hunters {
        place = hunter.place else continue
        expect hunter.set
          == hunt.model.set_of(hunter.name, place, hunter.range).map(number => Int(number))
        hunt.model.check_radius(hunter.name, place, hunter.range, hunter.radius)
      }
    }
  })
}

test "anywhere on Earth, and through power failures, hunters are sent what the model says" (
  seed: u32,
) {
  play(seed, has_ranges: false)
}

test "hunters who give ranges are sent what the model says too" (seed: u32) {
  play(seed, has_ranges: true)
}
