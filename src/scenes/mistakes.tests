// Putting mistakes right, by corrections and retractions.
import server/scenarios { stored_rows }
import ./rig { anns_keeper_token, connect, list_row, numbers_in, Phone, with_long_row, with_server }

with scenarios

test "a retraction gives a mark back to its sender alone, and is copied without its tally" {
  with_server(() => {
    list_row()
    (ann, bob, cy) = (connect("ann"), connect("bob"), connect("cy"))
    for phone in [ann, bob] { expect phone.send("RECOVERED 1") == "OK RECOVERED 1\n" }
    for phone in [ann, bob, cy] { _ = phone.check_in("1 0 0") }

    expect ann.send("RETRACTED 1 1") == "OK RETRACTED 1 1\n"
    update = "SET 1 1 222\nMARK 1 0 0.001 111\nMARK 2 0 0.002 223\nREPORT 7 RETRACTED 1\n"
    expect ann.take_push() == update and cy.take_push() == update and bob.receive(5s) == ""
    expect numbers_in(bob.check_in("2 0 0")) == [2, 3]
  })
}

test "a retraction just outside a set narrows its radius, and isn't copied" {
  with_server(() => {
    list_row()
    ann = connect("ann")
    expect ann.send("RECOVERED 3") == "OK RECOVERED 3\n"
    expect ann.check_in("1 0 0").starts_with("SET 1 0 278\n")
    expect ann.send("RETRACTED 3 1") == "OK RETRACTED 3 1\n"
    expect ann.take_push() == "SET 1 1 222\nMARK 1 0 0.001 111\nMARK 2 0 0.002 223\n"
  })
}

test "only a keeper can move a mark or bring it back, and anyone else is told so first" {
  with_server(() => {
    list_row()
    (ann, keeper) = (connect("ann"), connect(each("kim", "lee")))
    expect ann.send("DESTROYED 2") == "OK DESTROYED 2\n"
    expect ann.send("CORRECTED 1 0 0.001") == "ERR keeper CORRECTED 1\n"
    expect ann.send("CORRECTED 1 5 5") == "ERR keeper CORRECTED 1\n"
    expect ann.send("CORRECTED 2 0 0.002 1") == "ERR keeper CORRECTED 2 1\n"
    expect ann.send("CORRECTED 9 0 0") == "ERR keeper CORRECTED 9\n"
    expect stored_rows("entries").size == 5

    expect keeper.send("CORRECTED 1 5 5") == "OK CORRECTED 1\n"
    expect keeper.send("CORRECTED 2 0 0.002 1") == "OK CORRECTED 2 1\n"
    expect numbers_in(ann.check_in("1 0 0")) == [2, 3]
  })
}

test "a hunter with two tokens is a keeper by just one, and has the same finds by both" {
  with_long_row(() => {
    first = connect("ann")
    second = Phone { ..first, token: anns_keeper_token }
    expect first.send("CORRECTED 17 0 0.008") == "ERR keeper CORRECTED 17\n"
    expect second.send("CORRECTED 17 0 0.008") == "OK CORRECTED 17\n"
    expect first.send("RECOVERED 17") == "OK RECOVERED 17\n"
    expect second.send("LOOK 17") == "INFO 17 0 0.008 STANDING 1 FOUND 1\n"
  })
}

test "longitudes 180 and -180 are different places, so it takes a correction to swap them" {
  with_server(() => {
    connect("kim").expect_replies([
      ("LISTED 18 0 180", "OK LISTED 18"),
      ("LISTED 18 0 -180", "ERR taken LISTED 18"),
      ("CORRECTED 18 0 -180", "OK CORRECTED 18"),
      ("LOOK 18", "INFO 18 0 -180 STANDING 1 UNFOUND 0"),
    ])
  })
}

test "a move is copied once, even if it leaves a set with the same marks" {
  with_server(() => {
    list_row()
    ann = connect("ann")
    _ = ann.check_in("1 0 0")
    expect connect("kim").send("CORRECTED 1 0 -0.001") == "OK CORRECTED 1\n"
    expect ann.take_push()
      == "SET 1 1 111\nMARK 1 0 -0.001 111\nMARK 2 0 0.002 223\nREPORT 5 CORRECTED 1 0 -0.001\n"
    expect ann.receive(5s) == ""
  })
}

test "a report that overtakes the one that it undoes is refused, and can be sent again" {
  with_server(() => {
    (ann, bob, kim) = (connect("ann"), connect("bob"), connect("kim"))
    expect kim.send("LISTED 7 20 20") == "OK LISTED 7\n"
    bob.expect_replies([
      ("RETRACTED 7 1", "ERR changed RETRACTED 7 1"),
      ("RECOVERED 7", "OK RECOVERED 7"),
      ("RETRACTED 7 1", "OK RETRACTED 7 1"),
      ("RETRACTED 7 1", "OK RETRACTED 7 1"),
      ("RETRACTED 7 2", "OK RETRACTED 7 2"),
      ("RETRACTED 7 3", "ERR changed RETRACTED 7 3"),
      ("LOOK 7", "INFO 7 20 20 STANDING 0 UNFOUND 2"),
    ])

    kim.expect_replies([
      ("CORRECTED 7 20 20 1", "ERR changed CORRECTED 7 1"),
      ("CORRECTED 7 20 20", "OK CORRECTED 7"),
    ])
    ann.expect_replies([
      ("RECOVERED 7", "OK RECOVERED 7"),
      ("DESTROYED 7", "OK DESTROYED 7"),
      ("RECOVERED 7 1", "OK RECOVERED 7 1"),
      ("RECOVERED 7 2", "ERR gone RECOVERED 7 2"),
      ("DESTROYED 7 2", "ERR changed DESTROYED 7 2"),
    ])
    expect kim.send("CORRECTED 7 20 20 1") == "OK CORRECTED 7 1\n"
    expect ann.send("LOOK 7") == "INFO 7 20 20 STANDING 2 FOUND 1\n"
  })
}

test "a count or a place that's out of bounds is refused, and the highest count is judged" {
  with_server(() => {
    list_row()
    connect("kim").expect_replies([
      ("DESTROYED 2 -1", "ERR syntax"),
      ("DESTROYED 2 4294967296", "ERR syntax"),
      ("LISTED 5 0 0 0", "ERR syntax"),
      ("CORRECTED 2 91 0", "ERR syntax"),
      ("LOOK 2 0", "ERR syntax"),
      ("DESTROYED 2 4294967295", "ERR changed DESTROYED 2 4294967295"),
    ])
  })
}

test "a correction of a mark that was never listed is refused" {
  with_server(() => {
    list_row()
    expect connect("kim").send("CORRECTED 9 0 0") == "ERR unknown CORRECTED 9\n"
    expect connect("bob").send("CORRECTED 9 0 0") == "ERR keeper CORRECTED 9\n"
  })
}
