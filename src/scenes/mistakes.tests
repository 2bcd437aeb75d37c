// Putting mistakes right, by corrections and retractions.
import server/scenarios { power_loss, start, stored_rows }
import ./rig { body_of, connect, list_row, numbers_in, one_destroyed, two_found, with_server }

with scenarios

test "a retraction gives a mark back to its sender alone, and is copied without its tally" {
  with_server(() => {
    list_row()
    (ann, bob, cy) = (connect("ann"), connect("bob"), connect("cy"))
    for phone in [ann, bob] { expect phone.send("RECOVERED 1") == "OK RECOVERED 1\n" }
    for phone in [ann, bob, cy] { _ = phone.check_in("1 0 0") }

    expect ann.send("RETRACTED 1 1") == "OK RETRACTED 1 1\n"
    update = "SET 1 1 222\nMARK 1 0 0.001 111\nMARK 2 0 0.002 223\nREPORT 7 RETRACTED 1\n"
    expect ann.take_push() == update and cy.take_push() == update and bob.receive(5s) == ""
    expect numbers_in(bob.check_in("2 0 0")) == [2, 3]
  })
}

test "a retraction just outside a set narrows its radius, and isn't copied" {
  with_server(() => {
    list_row()
    ann = connect("ann")
    expect ann.send("RECOVERED 3") == "OK RECOVERED 3\n"
    expect ann.check_in("1 0 0").starts_with("SET 1 0 278\n")
    expect ann.send("RETRACTED 3 1") == "OK RETRACTED 3 1\n"
    expect ann.take_push() == "SET 1 1 222\nMARK 1 0 0.001 111\nMARK 2 0 0.002 223\n"
  })
}

test "an old find of a destroyed mark can be retracted, and the mark stays destroyed" {
  with_server(data: [("data/state.1", two_found)], () => {
    ann = connect("ann")
    _ = ann.check_in("1 51.51 -0.12")
    expect ann.send("RETRACTED 3") == "ERR changed RETRACTED 3\n"
    expect ann.send("RETRACTED 3 1") == "OK RETRACTED 3 1\n" and ann.receive(5s) == ""
    expect ann.send("LOOK 3") == "INFO 3 51.51 -0.12 DESTROYED 1 UNFOUND 2\n"
    expect ann.send("RECOVERED 3 2") == "ERR gone RECOVERED 3 2\n"
    expect numbers_in(ann.check_in("2 51.51 -0.12")) == [1]
  })
}

test "only a keeper can move a mark or bring it back, and anyone else is told so first" {
  with_server(() => {
    list_row()
    (ann, keeper) = (connect("ann"), connect(each("kim", "lee")))
    expect ann.send("DESTROYED 2") == "OK DESTROYED 2\n"
    expect ann.send("CORRECTED 1 0 0.001") == "ERR keeper CORRECTED 1\n"
    expect ann.send("CORRECTED 1 5 5") == "ERR keeper CORRECTED 1\n"
    expect ann.send("CORRECTED 2 0 0.002 1") == "ERR keeper CORRECTED 2 1\n"
    expect ann.send("CORRECTED 9 0 0") == "ERR keeper CORRECTED 9\n"
    expect stored_rows("entries").size == 5

    expect keeper.send("CORRECTED 1 5 5") == "OK CORRECTED 1\n"
    expect keeper.send("CORRECTED 2 0 0.002 1") == "OK CORRECTED 2 1\n"
    expect numbers_in(ann.check_in("1 0 0")) == [2, 3]
  })
}

test "a move is copied once, even if it leaves a set with the same marks" {
  with_server(() => {
    list_row()
    ann = connect("ann")
    _ = ann.check_in("1 0 0")
    expect connect("kim").send("CORRECTED 1 0 -0.001") == "OK CORRECTED 1\n"
    expect ann.take_push()
      == "SET 1 1 111\nMARK 1 0 -0.001 111\nMARK 2 0 0.002 223\nREPORT 5 CORRECTED 1 0 -0.001\n"
    expect ann.receive(5s) == ""
  })
}

test "a mark that's moved and brought back is still found, and is listed by its present place" {
  with_server(data: [("data/state.1", two_found)], () => {
    expect connect("kim").send("CORRECTED 3 51.52 -0.12 1") == "OK CORRECTED 3 1\n"
    if each(false, true) {
      power_loss()
      start([])
    }

    (ann, bob) = (connect("ann"), connect("bob"))
    expect ann.send("LOOK 3") == "INFO 3 51.52 -0.12 STANDING 2 FOUND 1\n"
    expect numbers_in(ann.check_in("1 51.52 -0.12")) == [1]
    bob.expect_replies([
      ("LISTED 3 51.51 -0.12", "ERR taken LISTED 3"),
      ("LISTED 3 51.52 -0.12", "OK LISTED 3"),
      ("DESTROYED 3 2", "OK DESTROYED 3 2"),
      ("LISTED 3 51.51 -0.12", "ERR taken LISTED 3"),
      ("LISTED 3 51.52 -0.12", "ERR gone LISTED 3"),
      ("LOOK 3", "INFO 3 51.52 -0.12 DESTROYED 3 UNFOUND 0"),
    ])
  })
}

test "mistakes in an old folder are put right, and no late report brings them back" {
  with_server(data: [("data/state.1", one_destroyed)], () => {
    var ann = connect("ann"), bob = connect("bob"), kim = connect("kim")
    ann.expect_replies([
      ("LOOK 3", "INFO 3 51.51 -0.12 DESTROYED 1 UNFOUND 0"),
      ("LOOK 9", "ERR unknown LOOK 9"),
      ("CORRECTED 3 51.51 -0.12 1", "ERR keeper CORRECTED 3 1"),
    ])
    expect kim.send("CORRECTED 3 51.51 -0.12") == "ERR changed CORRECTED 3\n"

    // A destroyed mark comes back.
    first = ann.check_in("1 51.501 -0.12")
    expect first.starts_with("SET 1 0 20000000\n") and numbers_in(first) == [1, 2]
    expect numbers_in(bob.check_in("1 51.509 -0.12")) == [2, 1]
    expect kim.send("CORRECTED 3 51.51 -0.12 1") == "OK CORRECTED 3 1\n"
    expect body_of(bob.take_push())
      == ["MARK 3 51.51 -0.12 111", "MARK 2 51.503 -0.12 668", "REPORT 5 CORRECTED 3 51.51 -0.12"]
    narrowed = ann.take_push()
    expect narrowed.starts_with("SET 1 1 445\n") and body_of(narrowed) == body_of(first)

    // Late reports, and those that are already so, do nothing.
    expect ann.send("DESTROYED 3") == "ERR changed DESTROYED 3\n"
    expect kim.send("CORRECTED 3 51.51 -0.12 1") == "OK CORRECTED 3 1\n"
    expect bob.send("RETRACTED 2") == "OK RETRACTED 2\n"
    for phone in [ann, bob, kim] { expect phone.receive() == "" }
    expect bob.send("LOOK 3") == "INFO 3 51.51 -0.12 STANDING 2 UNFOUND 0\n"

    // A mark that ann has found is moved.
    expect ann.send("RECOVERED 1") == "OK RECOVERED 1\n" and numbers_in(ann.take_push()) == [2, 3]
    expect kim.send("CORRECTED 1 51.5085 -0.12") == "OK CORRECTED 1\n"
    expect body_of(bob.take_push())
      == ["MARK 1 51.5085 -0.12 56", "MARK 3 51.51 -0.12 111", "REPORT 7 CORRECTED 1 51.5085 -0.12"]
    expect ann.receive() == ""
    expect kim.send("LISTED 1 51.5 -0.12") == "ERR taken LISTED 1\n"
    expect kim.send("LISTED 1 51.5085 -0.12") == "OK LISTED 1\n"

    // She takes her find back.
    expect ann.send("RETRACTED 1 1") == "OK RETRACTED 1 1\n"
    expect body_of(ann.take_push())
      == ["MARK 2 51.503 -0.12 223", "MARK 1 51.5085 -0.12 834", "REPORT 8 RETRACTED 1"]
    expect bob.take_push().ends_with("\nREPORT 8 RETRACTED 1\n")
    expect ann.send("RECOVERED 1") == "ERR changed RECOVERED 1\n"
    expect ann.send("LOOK 1") == "INFO 1 51.5085 -0.12 STANDING 1 UNFOUND 2\n"
    expect bob.send("LOOK 1") == "INFO 1 51.5085 -0.12 STANDING 1 UNFOUND 0\n"

    // It's moved out of both sets.
    expect kim.send("CORRECTED 1 10 10 1") == "OK CORRECTED 1 1\n"
    for (phone, set) in [(ann, [2, 3]), (bob, [3, 2])] {
      update = phone.take_push()
      expect numbers_in(update) == set and update.ends_with("\nREPORT 9 CORRECTED 1 10 10\n")
    }

    // The counts outlast a restart.
    power_loss()
    start([])
    (ann, bob, kim) = (connect("ann"), connect("bob"), connect("kim"))
    ann.expect_replies([
      ("RECOVERED 1", "ERR changed RECOVERED 1"),
      ("RECOVERED 1 2", "OK RECOVERED 1 2"),
      ("RETRACTED 1 1", "ERR changed RETRACTED 1 1"),
    ])
    expect bob.send("DESTROYED 3 2") == "OK DESTROYED 3 2\n"
    expect kim.send("CORRECTED 3 51.51 -0.12 1") == "ERR changed CORRECTED 3 1\n"
    bob.expect_replies([
      ("DESTROYED 3", "OK DESTROYED 3"),
      ("RECOVERED 3 7", "ERR gone RECOVERED 3 7"),
      ("LOOK 3", "INFO 3 51.51 -0.12 DESTROYED 3 UNFOUND 0"),
    ])

    kim.expect_replies([
      ("DESTROYED 2 -1", "ERR syntax"),
      ("DESTROYED 2 4294967296", "ERR syntax"),
      ("LISTED 5 0 0 0", "ERR syntax"),
      ("CORRECTED 2 91 0", "ERR syntax"),
      ("LOOK 2 0", "ERR syntax"),
      ("DESTROYED 2 4294967295", "ERR changed DESTROYED 2 4294967295"),
      ("CORRECTED 9 0 0", "ERR unknown CORRECTED 9"),
    ])
    expect bob.send("CORRECTED 9 0 0") == "ERR keeper CORRECTED 9\n"
  })
}

test "a report that overtakes the one that it undoes is refused, and can be sent again" {
  with_server(() => {
    (ann, bob, kim) = (connect("ann"), connect("bob"), connect("kim"))
    expect kim.send("LISTED 7 20 20") == "OK LISTED 7\n"
    bob.expect_replies([
      ("RETRACTED 7 1", "ERR changed RETRACTED 7 1"),
      ("RECOVERED 7", "OK RECOVERED 7"),
      ("RETRACTED 7 1", "OK RETRACTED 7 1"),
      ("RETRACTED 7 1", "OK RETRACTED 7 1"),
      ("RETRACTED 7 2", "OK RETRACTED 7 2"),
      ("RETRACTED 7 3", "ERR changed RETRACTED 7 3"),
      ("LOOK 7", "INFO 7 20 20 STANDING 0 UNFOUND 2"),
    ])

    kim.expect_replies([
      ("CORRECTED 7 20 20 1", "ERR changed CORRECTED 7 1"),
      ("CORRECTED 7 20 20", "OK CORRECTED 7"),
    ])
    ann.expect_replies([
      ("RECOVERED 7", "OK RECOVERED 7"),
      ("DESTROYED 7", "OK DESTROYED 7"),
      ("RECOVERED 7 1", "OK RECOVERED 7 1"),
      ("RECOVERED 7 2", "ERR gone RECOVERED 7 2"),
      ("DESTROYED 7 2", "ERR changed DESTROYED 7 2"),
    ])
    expect kim.send("CORRECTED 7 20 20 1") == "OK CORRECTED 7 1\n"
    expect ann.send("LOOK 7") == "INFO 7 20 20 STANDING 2 FOUND 1\n"
  })
}
