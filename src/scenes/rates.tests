// Bursts of reports, and the limits on their rate.
import random
import server/scenarios { stored_rows, wait }
import ./rig { connect, listings, with_long_row, with_server }

with scenarios

test "a hunter's burst of reports is cut short, and holds nothing else back" {
  with_server(() => {
    (ann, bob, kim) = (connect("ann"), connect("bob"), connect("kim"))
    expect kim.send("LISTED 1 51.5 -0.12") == "OK LISTED 1\n"
    replies = bob.send_burst(listings(100, 100, "10 10"))
    unsaved =
      List.filled_by(100, i => 100 + i).filter(mark => not replies.has("OK LISTED {mark}\n"))
    expect unsaved.size == 80 and replies.count(reply => reply == "ERR busy\n") == 80

    expect bob.check_in("1 10 10").starts_with("SET 1 0 ")
    expect ann.send("RECOVERED 1") == "OK RECOVERED 1\n"
    wait(2s)
    expect bob.send("LISTED {unsaved[0]} 10 10") == "OK LISTED {unsaved[0]}\n"
    expect kim.send("DESTROYED {unsaved[1]}") == "ERR unknown DESTROYED {unsaved[1]}\n"
  })
}

test "a correction from someone who isn't a keeper counts as a report" {
  with_long_row(() => {
    bob = connect("bob")
    replies = bob.send_burst(List.filled(25, "CORRECTED 11 1 1"))
    expect replies.count(reply => reply == "ERR keeper CORRECTED 11\n") == 20
    expect replies.count(reply => reply == "ERR busy\n") == 5
    expect bob.send("LOOK 11") == "INFO 11 0 0.001 STANDING 0 UNFOUND 0\n"
  })
}

// There are few marks, so these include repeats and each kind of refusal.
fn random_report(edit rng: random.Rng) -> Text {
  mark = rng.below(4)
  reports = [
    "LISTED {mark} 0 {rng.below(2)}",
    "RECOVERED {mark}",
    "RETRACTED {mark} 1",
    "DESTROYED {mark}",
    "CORRECTED {mark} 0 0",
  ]
  reports[rng.below(reports.size)]
}

test "whatever a hunter reports, and from wherever, they get 20 at once and then one a second" (
  seed: u32,
) {
  with_server(() => {
    var rng = random.new(seed)
    phones = ["ann", "bob"].map(name => [connect(name), connect(name, socket: "other")])

    // Each hunter saves up time, to a limit, and a report costs a second of it.
    var savings = [20s, 20s]
    for _ in 0..6 {
      (hunter, began) = (rng.below(2), Clock.monotonic())
      reports = List.filled_by(rng.below(30), _ => random_report(edit rng))
      allowed = min(reports.size, savings[hunter].seconds())
      savings[hunter] -= 1s * allowed
      replies = phones[hunter][rng.below(2)].send_burst(reports)
      expect replies.count(reply => reply == "ERR busy\n") == reports.size - allowed
      expect not replies.has("")

      // The odd fraction keeps each burst well clear of the moment when a report is earned.
      pause = [0s, 1s, 3s, 25s][rng.below(4)] + 150ms
      wait(began + pause - Clock.monotonic())
      for edit saved in savings { saved = min(saved + pause, 20s) }
    }
  })
}

test "a flood of reports that are turned away holds back no check-in or acknowledgment" {
  with_server(() => {
    bob = connect("bob")
    reports = listings(100, 1_500, "10 10")
    expect bob.send_burst(reports).count(reply => reply == "ERR busy\n") == 1_480
    expect stored_rows("entries").size == 20

    // The rest of his 1,000 requests are still his to spend.
    expect bob.send_burst(List.filled(900, "HELLO")).all(reply => reply == "ERR syntax\n")
    expect bob.check_in("1 10 10").starts_with("SET 1 0 ") and bob.receive(5s) == ""
  })
}

test "reports that are turned away because of other requests don't count either" {
  with_server(() => {
    bob = connect("bob")
    _ = bob.send_burst(List.filled(1_200, "HELLO"))
    first = bob.send_burst(listings(100, 20, "10 10"))
    refused = first.count(reply => reply == "ERR busy\n")
    wait(100ms)
    second = bob.send_burst(listings(200, 20, "10 10"))
    expect refused > 0 and second.count(reply => reply.starts_with("OK ")) == refused
  })
}

test "a keeper may send 1,000 reports at once, and then 1,000 a second" {
  with_server(() => {
    (keeper, count) = (connect(each("kim", "lee")), each(500, 1_500))
    began = Clock.monotonic()
    replies = keeper.send_burst(listings(1_000, count, "-40 170"))
    allowed = 1_000 + (Clock.monotonic() - began).ms()
    confirmed = replies.count(reply => reply.starts_with("OK LISTED "))
    expect min(count, 1_000) <= confirmed <= allowed < 1_500
    expect replies.count(reply => reply == "ERR busy\n") == count - confirmed
  })
}
