// Folders that were written before reports had counts, and putting their mistakes right.
import server/scenarios { power_loss, start }
import ./rig { body_of, connect, numbers_in, Phone, with_server }

with scenarios

// The program wrote these before reports had counts, as data/state.1. In each, kim listed marks 1
// to 3 and then destroyed 3. In the second, ann had found 3 and 2 by then.
const one_destroyed: [u8] = embed "../old_data/one_destroyed.bin"
const two_found: [u8] = embed "../old_data/two_found.bin"

// ## Old finds

test "a folder from before there were counts still opens, and its reports count" {
  with_server(data: [("data/state.1", two_found)], () => {
    expect numbers_in(connect("ann").check_in("1 51.51 -0.12")) == [1]
    expect numbers_in(connect("bob").check_in("1 51.51 -0.12")) == [2, 1]
    ann = connect("ann")
    expect ann.send("LOOK 2") == "INFO 2 51.503 -0.12 STANDING 0 FOUND 1\n"
    expect ann.send("LOOK 3") == "INFO 3 51.51 -0.12 DESTROYED 1 FOUND 1\n"
  })
}

test "an old find of a destroyed mark can be retracted, and the mark stays destroyed" {
  with_server(data: [("data/state.1", two_found)], () => {
    ann = connect("ann")
    _ = ann.check_in("1 51.51 -0.12")
    expect ann.send("RETRACTED 3") == "ERR changed RETRACTED 3\n"
    expect ann.send("RETRACTED 3 1") == "OK RETRACTED 3 1\n" and ann.receive(5s) == ""
    expect ann.send("LOOK 3") == "INFO 3 51.51 -0.12 DESTROYED 1 UNFOUND 2\n"
    expect ann.send("RECOVERED 3 2") == "ERR gone RECOVERED 3 2\n"
    expect numbers_in(ann.check_in("2 51.51 -0.12")) == [1]
  })
}

test "a mark that's moved and brought back is still found, and is listed by its present place" {
  with_server(data: [("data/state.1", two_found)], () => {
    expect connect("kim").send("CORRECTED 3 51.52 -0.12 1") == "OK CORRECTED 3 1\n"
    if each(false, true) {
      power_loss()
      start([])
    }

    (ann, bob) = (connect("ann"), connect("bob"))
    expect ann.send("LOOK 3") == "INFO 3 51.52 -0.12 STANDING 2 FOUND 1\n"
    expect numbers_in(ann.check_in("1 51.52 -0.12")) == [1]
    bob.expect_replies([
      ("LISTED 3 51.51 -0.12", "ERR taken LISTED 3"),
      ("LISTED 3 51.52 -0.12", "OK LISTED 3"),
      ("DESTROYED 3 2", "OK DESTROYED 3 2"),
      ("LISTED 3 51.51 -0.12", "ERR taken LISTED 3"),
      ("LISTED 3 51.52 -0.12", "ERR gone LISTED 3"),
      ("LOOK 3", "INFO 3 51.52 -0.12 DESTROYED 3 UNFOUND 0"),
    ])
  })
}

// ## A mark that was destroyed by mistake

fn with_one_destroyed(scenario: fn(Phone, Phone, Phone)) {
  with_server(data: [("data/state.1", one_destroyed)], () => {
    scenario(connect("ann"), connect("bob"), connect("kim"))
  })
}

// Mark 3 is standing again, by report 5. Ann follows marks 1 and 2, and bob follows 3 and 2.
fn with_mark_brought_back(scenario: fn(Phone, Phone, Phone)) {
  with_one_destroyed((ann, bob, kim) => {
    expect kim.send("CORRECTED 3 51.51 -0.12 1") == "OK CORRECTED 3 1\n"
    expect numbers_in(ann.check_in("1 51.501 -0.12")) == [1, 2]
    expect numbers_in(bob.check_in("1 51.509 -0.12")) == [3, 2]
    scenario(ann, bob, kim)
  })
}

test "an old destruction counts toward its mark's edition" {
  with_one_destroyed((ann, _, kim) => {
    ann.expect_replies([
      ("LOOK 3", "INFO 3 51.51 -0.12 DESTROYED 1 UNFOUND 0"),
      ("LOOK 9", "ERR unknown LOOK 9"),
      ("CORRECTED 3 51.51 -0.12 1", "ERR keeper CORRECTED 3 1"),
    ])
    expect kim.send("CORRECTED 3 51.51 -0.12") == "ERR changed CORRECTED 3\n"
  })
}

test "a mark that's brought back joins the sets it belongs in, and narrows a radius nearby" {
  with_one_destroyed((ann, bob, kim) => {
    first = ann.check_in("1 51.501 -0.12")
    expect first.starts_with("SET 1 0 20000000\n") and numbers_in(first) == [1, 2]
    expect numbers_in(bob.check_in("1 51.509 -0.12")) == [2, 1]

    expect kim.send("CORRECTED 3 51.51 -0.12 1") == "OK CORRECTED 3 1\n"
    expect body_of(bob.take_push())
      == ["MARK 3 51.51 -0.12 111", "MARK 2 51.503 -0.12 668", "REPORT 5 CORRECTED 3 51.51 -0.12"]
    narrowed = ann.take_push()
    expect narrowed.starts_with("SET 1 1 445\n") and body_of(narrowed) == body_of(first)
  })
}

test "a late report, or one that's already so, changes nothing and is copied to nobody" {
  with_mark_brought_back((ann, bob, kim) => {
    expect ann.send("DESTROYED 3") == "ERR changed DESTROYED 3\n"
    expect kim.send("CORRECTED 3 51.51 -0.12 1") == "OK CORRECTED 3 1\n"
    expect bob.send("RETRACTED 2") == "OK RETRACTED 2\n"
    for phone in [ann, bob, kim] { expect phone.receive() == "" }
    expect bob.send("LOOK 3") == "INFO 3 51.51 -0.12 STANDING 2 UNFOUND 0\n"
  })
}

test "a moved mark joins a set at its new place, unless that hunter has found it" {
  with_mark_brought_back((ann, bob, kim) => {
    expect ann.send("RECOVERED 1") == "OK RECOVERED 1\n" and numbers_in(ann.take_push()) == [2, 3]
    expect kim.send("CORRECTED 1 51.5085 -0.12") == "OK CORRECTED 1\n"
    expect body_of(bob.take_push())
      == ["MARK 1 51.5085 -0.12 56", "MARK 3 51.51 -0.12 111", "REPORT 7 CORRECTED 1 51.5085 -0.12"]
    expect ann.receive() == ""
  })
}

test "an old listing never moves a corrected mark back" {
  with_one_destroyed((_, _, kim) => {
    kim.expect_replies([
      ("CORRECTED 1 51.5085 -0.12", "OK CORRECTED 1"),
      ("LISTED 1 51.5 -0.12", "ERR taken LISTED 1"),
      ("LISTED 1 51.5085 -0.12", "OK LISTED 1"),
    ])
  })
}

test "a retraction gives a moved mark back at its new place, and the late find doesn't undo it" {
  with_mark_brought_back((ann, bob, kim) => {
    expect ann.send("RECOVERED 1") == "OK RECOVERED 1\n" and ann.take_push() != ""
    expect kim.send("CORRECTED 1 51.5085 -0.12") == "OK CORRECTED 1\n" and bob.take_push() != ""

    expect ann.send("RETRACTED 1 1") == "OK RETRACTED 1 1\n"
    expect body_of(ann.take_push())
      == ["MARK 2 51.503 -0.12 223", "MARK 1 51.5085 -0.12 834", "REPORT 8 RETRACTED 1"]
    expect bob.take_push().ends_with("\nREPORT 8 RETRACTED 1\n")
    expect ann.send("RECOVERED 1") == "ERR changed RECOVERED 1\n"
    expect ann.send("LOOK 1") == "INFO 1 51.5085 -0.12 STANDING 1 UNFOUND 2\n"
    expect bob.send("LOOK 1") == "INFO 1 51.5085 -0.12 STANDING 1 UNFOUND 0\n"
  })
}

test "a mark that's moved far away leaves each set that had it, with a copy" {
  with_mark_brought_back((ann, bob, kim) => {
    expect kim.send("CORRECTED 1 51.5085 -0.12") == "OK CORRECTED 1\n"
    for phone in [ann, bob] { expect numbers_in(phone.take_push()).has(1) }

    expect kim.send("CORRECTED 1 10 10 1") == "OK CORRECTED 1 1\n"
    for (phone, set) in [(ann, [2, 3]), (bob, [3, 2])] {
      update = phone.take_push()
      expect numbers_in(update) == set and update.ends_with("\nREPORT 7 CORRECTED 1 10 10\n")
    }
  })
}

test "a tally outlasts a restart" {
  with_one_destroyed((ann, _, kim) => {
    expect ann.send("RECOVERED 1") == "OK RECOVERED 1\n"
    expect kim.send("CORRECTED 1 10 10") == "OK CORRECTED 1\n"
    expect ann.send("RETRACTED 1 1") == "OK RETRACTED 1 1\n"
    power_loss()
    start([])
    connect("ann").expect_replies([
      ("RECOVERED 1", "ERR changed RECOVERED 1"),
      ("RECOVERED 1 2", "OK RECOVERED 1 2"),
      ("RETRACTED 1 1", "ERR changed RETRACTED 1 1"),
    ])
  })
}

test "an edition outlasts a restart" {
  with_mark_brought_back((_, _, _) => {
    power_loss()
    start([])
    (bob, kim) = (connect("bob"), connect("kim"))
    expect bob.send("DESTROYED 3 2") == "OK DESTROYED 3 2\n"
    expect kim.send("CORRECTED 3 51.51 -0.12 1") == "ERR changed CORRECTED 3 1\n"
    bob.expect_replies([
      ("DESTROYED 3", "OK DESTROYED 3"),
      ("RECOVERED 3 7", "ERR gone RECOVERED 3 7"),
      ("LOOK 3", "INFO 3 51.51 -0.12 DESTROYED 3 UNFOUND 0"),
    ])
  })
}
