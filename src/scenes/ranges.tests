// Check-ins that give a range.
import server/scenarios
import ./rig { body_of, connect, list_row, with_server }

with scenarios

// Only mark 2 is left in London. Mark 1 is far away, and ann has found it.
fn with_scarce_marks(scenario: fn()) {
  with_server(() => {
    connect("ann").expect_replies([
      ("LISTED 1 10 10", "OK LISTED 1"),
      ("LISTED 2 51.503 -0.12", "OK LISTED 2"),
      ("LISTED 3 51.51 -0.12", "OK LISTED 3"),
      ("RECOVERED 1", "OK RECOVERED 1"),
      ("DESTROYED 3", "OK DESTROYED 3"),
    ])

    scenario()
  })
}

test "a range leaves out the marks beyond it, and their copies, until the next check-in" {
  with_scarce_marks(() => {
    (ann, bob, kim) = (connect("ann"), connect("bob"), connect("kim"))
    two = "MARK 2 51.503 -0.12 334"
    four = "MARK 4 51.51 -0.12 1113"
    five = "MARK 5 51.489996 -0.12 1113"
    six = "MARK 6 51.5 -0.103968 1113"
    kim.expect_replies([
      ("LISTED 4 51.51 -0.12", "OK LISTED 4"),
      ("LISTED 5 51.489996 -0.12", "OK LISTED 5"),
      ("LISTED 6 51.5 -0.103968", "OK LISTED 6"),
    ])
    expect body_of(ann.check_in("1 51.5 -0.12 1000")) == [two]
    expect body_of(bob.check_in("1 51.5 -0.12")) == [two, four]

    // The range is compared with the meters that are shown.
    expect body_of(ann.check_in("2 51.5 -0.12 1113")) == [two, four]
    expect body_of(ann.check_in("3 51.5 -0.12 1112")) == [two]
    expect ann.check_in("4 51.5 -0.12 333") == "SET 4 0 0\n"
    expect body_of(ann.check_in("5 51.5 -0.12 334")) == [two]

    // A late check-in doesn't change it, and it doesn't limit lookups or reports.
    ann.expect_replies([
      ("AT 2 51.5 -0.12 1113", "STALE 5"),
      ("LOOK 4", "INFO 4 51.51 -0.12 STANDING 0 UNFOUND 0"),
      ("DESTROYED 4", "OK DESTROYED 4"),
    ])
    expect body_of(bob.take_push()) == [two, five, "REPORT 9 DESTROYED 4"]
    expect ann.receive(5s) == ""

    // A mark is corrected out of range, and back in.
    expect kim.send("CORRECTED 2 51.5 -0.136035") == "OK CORRECTED 2\n"
    moved_out = "REPORT 10 CORRECTED 2 51.5 -0.136035"
    expect body_of(ann.take_push()) == [moved_out]
    expect body_of(bob.take_push()) == [five, six, moved_out]
    expect kim.send("CORRECTED 2 51.503 -0.12 1") == "OK CORRECTED 2 1\n"
    moved_in = "REPORT 11 CORRECTED 2 51.503 -0.12"
    expect body_of(ann.take_push()) == [two, moved_in]
    expect body_of(bob.take_push()) == [two, five, moved_in]

    for words in ["6 51.5 -0.12", "7 51.5 -0.12 1113", "8 51.5 -0.12 20000000"] {
      expect body_of(ann.check_in(words)) == [two, five]
    }

    for range in ["0", "-5", "1.5", "20000001", "500 1"] {
      expect ann.send("AT 9 51.5 -0.12 {range}") == "ERR syntax\n"
    }

    expect ann.check_in("9 51.5 -0.12 1") == "SET 9 0 332\n"
  })
}

test "a new mark just out of range narrows a short set's radius, and isn't copied" {
  with_scarce_marks(() => {
    (bob, kim) = (connect("bob"), connect("kim"))
    expect bob.check_in("1 51.5 -0.12 1000") == "SET 1 0 666\nMARK 2 51.503 -0.12 334\n"
    for report in ["LISTED 4 48 2", "RECOVERED 1", "CORRECTED 1 20 20", "DESTROYED 1 1"] {
      expect kim.send(report).starts_with("OK ") and bob.receive() == ""
    }

    expect kim.send("LISTED 5 51.51 -0.12") == "OK LISTED 5\n"
    expect bob.take_push() == "SET 1 1 112\nMARK 2 51.503 -0.12 334\n"
  })
}

test "a new range drops no copy that's waiting" {
  with_server(() => {
    list_row()
    ann = connect("ann")
    _ = ann.check_in("1 0 0")
    expect connect("cy").send("RECOVERED 2") == "OK RECOVERED 2\n" and ann.receive() != ""
    expect ann.check_in("2 0 0 150") == "SET 2 0 39\nMARK 1 0 0.001 111\nREPORT 5 RECOVERED 2\n"
  })
}
