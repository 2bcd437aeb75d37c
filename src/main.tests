// These tests run the real main on a simulated network, disk and clock.
import random
import runtime
import tasks
import server/scenarios {
  checkpoint, move_clock, power_loss, send_sigterm, set_disk_fault, start, stored_rows, wait,
}
import ./scenes/rig {
  body_of, connect, exchange, list_row, listings, numbers_in, one_destroyed, Phone, token_of,
  two_found, with_server,
}

with scenarios

// ## Who may send

test "a wrong token can do nothing" {
  with_server(() => {
    ann = connect("ann")
    expect Phone { ..ann, token: token_of("eve") }.send("LISTED 7 1 1") == "ERR token\n"
    expect ann.send("LISTED 7 2 2") == "OK LISTED 7\n"
  })
}

test "a request from a forged address does nothing, and gets only a small challenge" {
  with_server(() => {
    ann = connect("ann")
    reply = Phone { ..ann, socket: "victim" }.send("LISTED 7 1 1")
    expect reply.starts_with("COOKIE ") and not reply.contains(ann.cookie)
    expect exchange("victim", "x".repeat(16) + " - ".pad_end(reply.size - 16, 'x')) == reply
    expect exchange("victim", "x".repeat(16) + " - ".pad_end(reply.size - 17, 'x')) == ""
    expect ann.send("LISTED 7 2 2") == "OK LISTED 7\n"
  })
}

// Returns the text with each character changed in turn, cut short at each length, and made longer.
fn near_misses(text: Str) -> List<Text> {
  changed = List.filled_by(
    text.size,
    i => text[..i] + (if text[i] == '0' { "1" } else { "0" }) + text[i + 1..],
  )
  changed + List.filled_by(text.size, i => Text(text[..i])) + [text + "0"]
}

test "a cookie or a token that's nearly right can do nothing" {
  with_server(() => {
    ann = connect("ann")
    for cookie in near_misses(ann.cookie) {
      expect Phone { ..ann, cookie }.send("LISTED 7 1 1") == "COOKIE {ann.cookie}\n"
    }

    for token in near_misses(ann.token) {
      expected = if token.size < 16 { "" } else { "ERR token\n" }
      expect Phone { ..ann, token }.send("LISTED 7 1 1") == expected
    }

    expect ann.send("LISTED 7 2 2") == "OK LISTED 7\n"
  })
}

test "a cookie expires, and the subscription that it began goes on" {
  with_server(() => {
    cy = connect("cy")
    for report in ["LISTED 1 51.5 -0.12", "LISTED 2 51.503 -0.12", "LISTED 3 51.51 -0.12"] {
      expect cy.send(report).starts_with("OK ")
    }

    expect cy.send("DESTROYED 3") == "OK DESTROYED 3\n"
    ann = connect("ann")
    wait(4m + 50s)
    expect ann.check_in("1 51.501 -0.12")
      == "SET 1 0 20000000\nMARK 1 51.5 -0.12 111\nMARK 2 51.503 -0.12 223\n"

    wait(5m + 20s)
    reply = ann.send("AT 2 51.51 -0.12")
    cookie = reply.trim().strip_prefix("COOKIE ") else panic("an old cookie is challenged")
    expect cookie != ann.cookie
    expect connect("bob").send("DESTROYED 2") == "OK DESTROYED 2\n"
    update = ann.receive()
    expect update == "SET 1 1 20000000\nMARK 1 51.5 -0.12 111\nREPORT 5 DESTROYED 2\n"
    expect ann.receive(2s) == update
    Phone { ..ann, cookie }.acknowledge(update)
    expect ann.receive(2m) == ""
  })
}

test "whenever a cookie is sent, it's good for 5 minutes, and does nothing after 10" {
  with_server(() => {
    list_row()
    wait(each(0s, 150s, 298s, 299s, 300s, 11m))
    ann = connect("ann")
    move_clock(each(1h, -1h))
    wait(5m - 500ms)
    update = ann.send("AT 1 0 0")
    expect update.starts_with("SET 1 0 ")

    // Using a cookie doesn't renew it, and it never comes round again.
    for _ in 0..4 {
      wait(5m + 500ms, jumps: 10)
      expect ann.drain() == update
      for command in [
        "AT 2 1 1", "ACK 1 0", "LISTED 9 0 0", "RECOVERED 1", "RETRACTED 1", "DESTROYED 1",
        "CORRECTED 1 0 0", "LOOK 1", "HELLO",
      ] {
        reply = ann.send(command, limit: 1ms)
        expect reply.starts_with("COOKIE ") and not reply.contains(ann.cookie)
      }
    }

    expect stored_rows("entries").size == 4 and ann.receive(65s) == update
  })
}

test "an impostor can't move a subscription, or acknowledge its update" {
  with_server(() => {
    ann = connect("ann")
    update = ann.send("AT 1 0 0")
    impostor = each(
      Phone { ..ann, socket: "victim" },
      Phone { ..connect("ann", socket: "victim"), token: token_of("eve") },
    )
    for command in ["AT 2 1 1", "ACK 1 0"] {
      expect not impostor.send(command, limit: 1ms).starts_with("SET")
    }

    expect ann.receive(2s) == update and impostor.receive(10s) == ""
  })
}

test "a bad command is refused, and a datagram that isn't a request is ignored" {
  with_server(() => {
    ann = connect("ann")
    expect ann.send("LISTED 7 91 0") == "ERR syntax\n"
    expect ann.send("LISTED 7 1 1".pad_end(600)) == ""
    room = 512 - "{ann.token} {ann.cookie} ".size
    expect ann.send("LISTED 7 1 1".pad_end(room + 1)) == ""
    expect ann.send("LISTED 7 2 2".pad_end(room)) == "OK LISTED 7\n"
    expect exchange("broker", "ERR taken LISTED 4000000000\n") == ""
  })
}

// ## Reports

test "a confirmed listing survives a power failure" {
  with_server(() => {
    expect connect("ann").send("LISTED 7 51.5 -0.12") == "OK LISTED 7\n"
    power_loss()
    start([])
    ann = connect("ann")
    expect ann.send("LISTED 7 51.5 -0.13") == "ERR taken LISTED 7\n"
    expect ann.send("LISTED 7 51.50 -0.12") == "OK LISTED 7\n"
  })
}

test "a refusal names the report and the reason" {
  with_server(() => {
    ann = connect("ann")
    expect ann.send("RECOVERED 7") == "ERR unknown RECOVERED 7\n"
    expect ann.send("LISTED 7 1 1") == "OK LISTED 7\n"
    expect ann.send("RECOVERED 7") == "OK RECOVERED 7\n"
    expect ann.send("DESTROYED 7") == "OK DESTROYED 7\n"
    expect connect("bob").send("RECOVERED 7") == "ERR gone RECOVERED 7\n"
  })
}

test "a report needs the present count, or a lower one if it's already so, and its reply has it" {
  with_server(() => {
    (ann, bob) = (connect("ann"), connect("bob"))
    expect ann.send("RECOVERED 7 1") == "ERR unknown RECOVERED 7 1\n"
    expect ann.send("LISTED 7 1 1") == "OK LISTED 7\n"
    for report in ["RECOVERED 7", "DESTROYED 7"] {
      expect ann.send("{report} 1") == "ERR changed {report} 1\n"
      expect ann.send("{report} 0") == "OK {report}\n"
      expect ann.send("{report} 1") == "OK {report} 1\n"
      expect ann.send("{report} 5") == "ERR changed {report} 5\n"
    }

    expect ann.send("RECOVERED 7 1") == "OK RECOVERED 7 1\n"
    expect ann.send("RECOVERED 7 2") == "ERR gone RECOVERED 7 2\n"
    expect bob.send("RECOVERED 7 2") == "ERR gone RECOVERED 7 2\n"
    expect stored_rows("entries").size == 3
  })
}

test "listing a destroyed mark again is refused, and other repeats are confirmed" {
  with_server(() => {
    cy = connect("cy")
    expect cy.send("LISTED 1 51.5 -0.12") == "OK LISTED 1\n"
    expect cy.send("LISTED 3 51.51 -0.12") == "OK LISTED 3\n"
    expect cy.send("DESTROYED 3") == "OK DESTROYED 3\n"
    expect cy.send("LISTED 3 51.51 -0.12") == "ERR gone LISTED 3\n"
    expect cy.send("LISTED 3 51.52 -0.12") == "ERR taken LISTED 3\n"
    expect cy.send("DESTROYED 3") == "OK DESTROYED 3\n"
    expect cy.send("LISTED 1 51.5 -0.12") == "OK LISTED 1\n"
  })
}

test "of hunters who list one number at once in different places, just one succeeds" {
  with_server(() => {
    phones = ["ann", "bob", "cy"].map(name => connect(name))
    replies = simulate(only: [], () => tasks.map_index(3, i => phones[i].send("LISTED 7 {i} 0")))
    expect replies.sorted() == ["ERR taken LISTED 7\n", "ERR taken LISTED 7\n", "OK LISTED 7\n"]
  })
}

test "a report that can't be saved isn't confirmed" {
  with_server(() => {
    ann = connect("ann")
    set_disk_fault(:full)
    expect ann.send("LISTED 7 1 1") == "ERR retry LISTED 7\n"
    set_disk_fault(:ok)
    expect ann.send("LISTED 7 2 2") == "OK LISTED 7\n"
  })
}

test "a shutdown waits for a report that's being saved" {
  with_server(() => {
    ann = connect("ann")
    since = checkpoint()
    set_disk_fault(:slow(1s))
    (reply, _) = tasks.all(
      () => ann.send("LISTED 7 1 1", limit: 10s),
      () => {
        wait(100ms)
        send_sigterm()
      },
    )
    expect reply == "OK LISTED 7\n"
    expect since.exit_codes() == [0]
  })
}

// ## Putting mistakes right

test "a retraction gives a mark back to its sender alone, and is copied without its tally" {
  with_server(() => {
    list_row()
    (ann, bob, cy) = (connect("ann"), connect("bob"), connect("cy"))
    for phone in [ann, bob] { expect phone.send("RECOVERED 1") == "OK RECOVERED 1\n" }
    for phone in [ann, bob, cy] { _ = phone.check_in("1 0 0") }

    expect ann.send("RETRACTED 1 1") == "OK RETRACTED 1 1\n"
    update = "SET 1 1 222\nMARK 1 0 0.001 111\nMARK 2 0 0.002 223\nREPORT 7 RETRACTED 1\n"
    expect ann.take_push() == update and cy.take_push() == update and bob.receive(5s) == ""
    expect numbers_in(bob.check_in("2 0 0")) == [2, 3]
  })
}

test "a retraction just outside a set narrows its radius, and isn't copied" {
  with_server(() => {
    list_row()
    ann = connect("ann")
    expect ann.send("RECOVERED 3") == "OK RECOVERED 3\n"
    expect ann.check_in("1 0 0").starts_with("SET 1 0 278\n")
    expect ann.send("RETRACTED 3 1") == "OK RETRACTED 3 1\n"
    expect ann.take_push() == "SET 1 1 222\nMARK 1 0 0.001 111\nMARK 2 0 0.002 223\n"
  })
}

test "an old find of a destroyed mark can be retracted, and the mark stays destroyed" {
  with_server(data: [("data/state.1", two_found)], () => {
    ann = connect("ann")
    _ = ann.check_in("1 51.51 -0.12")
    expect ann.send("RETRACTED 3") == "ERR changed RETRACTED 3\n"
    expect ann.send("RETRACTED 3 1") == "OK RETRACTED 3 1\n" and ann.receive(5s) == ""
    expect ann.send("LOOK 3") == "INFO 3 51.51 -0.12 DESTROYED 1 UNFOUND 2\n"
    expect ann.send("RECOVERED 3 2") == "ERR gone RECOVERED 3 2\n"
    expect numbers_in(ann.check_in("2 51.51 -0.12")) == [1]
  })
}

test "only a keeper can move a mark or bring it back, and anyone else is told so first" {
  with_server(() => {
    list_row()
    (ann, keeper) = (connect("ann"), connect(each("kim", "lee")))
    expect ann.send("DESTROYED 2") == "OK DESTROYED 2\n"
    expect ann.send("CORRECTED 1 0 0.001") == "ERR keeper CORRECTED 1\n"
    expect ann.send("CORRECTED 1 5 5") == "ERR keeper CORRECTED 1\n"
    expect ann.send("CORRECTED 2 0 0.002 1") == "ERR keeper CORRECTED 2 1\n"
    expect ann.send("CORRECTED 9 0 0") == "ERR keeper CORRECTED 9\n"
    expect stored_rows("entries").size == 5

    expect keeper.send("CORRECTED 1 5 5") == "OK CORRECTED 1\n"
    expect keeper.send("CORRECTED 2 0 0.002 1") == "OK CORRECTED 2 1\n"
    expect numbers_in(ann.check_in("1 0 0")) == [2, 3]
  })
}

test "a move is copied once, even if it leaves a set with the same marks" {
  with_server(() => {
    list_row()
    ann = connect("ann")
    _ = ann.check_in("1 0 0")
    expect connect("kim").send("CORRECTED 1 0 -0.001") == "OK CORRECTED 1\n"
    expect ann.take_push()
      == "SET 1 1 111\nMARK 1 0 -0.001 111\nMARK 2 0 0.002 223\nREPORT 5 CORRECTED 1 0 -0.001\n"
    expect ann.receive(5s) == ""
  })
}

test "a mark that's moved and brought back is still found, and is listed by its present place" {
  with_server(data: [("data/state.1", two_found)], () => {
    expect connect("kim").send("CORRECTED 3 51.52 -0.12 1") == "OK CORRECTED 3 1\n"
    if each(false, true) {
      power_loss()
      start([])
    }

    (ann, bob) = (connect("ann"), connect("bob"))
    expect ann.send("LOOK 3") == "INFO 3 51.52 -0.12 STANDING 2 FOUND 1\n"
    expect numbers_in(ann.check_in("1 51.52 -0.12")) == [1]
    bob.expect_replies([
      ("LISTED 3 51.51 -0.12", "ERR taken LISTED 3"),
      ("LISTED 3 51.52 -0.12", "OK LISTED 3"),
      ("DESTROYED 3 2", "OK DESTROYED 3 2"),
      ("LISTED 3 51.51 -0.12", "ERR taken LISTED 3"),
      ("LISTED 3 51.52 -0.12", "ERR gone LISTED 3"),
      ("LOOK 3", "INFO 3 51.52 -0.12 DESTROYED 3 UNFOUND 0"),
    ])
  })
}

test "mistakes in an old folder are put right, and no late report brings them back" {
  with_server(data: [("data/state.1", one_destroyed)], () => {
    var ann = connect("ann"), bob = connect("bob"), kim = connect("kim")
    ann.expect_replies([
      ("LOOK 3", "INFO 3 51.51 -0.12 DESTROYED 1 UNFOUND 0"),
      ("LOOK 9", "ERR unknown LOOK 9"),
      ("CORRECTED 3 51.51 -0.12 1", "ERR keeper CORRECTED 3 1"),
    ])
    expect kim.send("CORRECTED 3 51.51 -0.12") == "ERR changed CORRECTED 3\n"

    // A destroyed mark comes back.
    first = ann.check_in("1 51.501 -0.12")
    expect first.starts_with("SET 1 0 20000000\n") and numbers_in(first) == [1, 2]
    expect numbers_in(bob.check_in("1 51.509 -0.12")) == [2, 1]
    expect kim.send("CORRECTED 3 51.51 -0.12 1") == "OK CORRECTED 3 1\n"
    expect body_of(bob.take_push())
      == ["MARK 3 51.51 -0.12 111", "MARK 2 51.503 -0.12 668", "REPORT 5 CORRECTED 3 51.51 -0.12"]
    narrowed = ann.take_push()
    expect narrowed.starts_with("SET 1 1 445\n") and body_of(narrowed) == body_of(first)

    // Late reports, and those that are already so, do nothing.
    expect ann.send("DESTROYED 3") == "ERR changed DESTROYED 3\n"
    expect kim.send("CORRECTED 3 51.51 -0.12 1") == "OK CORRECTED 3 1\n"
    expect bob.send("RETRACTED 2") == "OK RETRACTED 2\n"
    for phone in [ann, bob, kim] { expect phone.receive() == "" }
    expect bob.send("LOOK 3") == "INFO 3 51.51 -0.12 STANDING 2 UNFOUND 0\n"

    // A mark that ann has found is moved.
    expect ann.send("RECOVERED 1") == "OK RECOVERED 1\n" and numbers_in(ann.take_push()) == [2, 3]
    expect kim.send("CORRECTED 1 51.5085 -0.12") == "OK CORRECTED 1\n"
    expect body_of(bob.take_push())
      == ["MARK 1 51.5085 -0.12 56", "MARK 3 51.51 -0.12 111", "REPORT 7 CORRECTED 1 51.5085 -0.12"]
    expect ann.receive() == ""
    expect kim.send("LISTED 1 51.5 -0.12") == "ERR taken LISTED 1\n"
    expect kim.send("LISTED 1 51.5085 -0.12") == "OK LISTED 1\n"

    // She takes her find back.
    expect ann.send("RETRACTED 1 1") == "OK RETRACTED 1 1\n"
    expect body_of(ann.take_push())
      == ["MARK 2 51.503 -0.12 223", "MARK 1 51.5085 -0.12 834", "REPORT 8 RETRACTED 1"]
    expect bob.take_push().ends_with("\nREPORT 8 RETRACTED 1\n")
    expect ann.send("RECOVERED 1") == "ERR changed RECOVERED 1\n"
    expect ann.send("LOOK 1") == "INFO 1 51.5085 -0.12 STANDING 1 UNFOUND 2\n"
    expect bob.send("LOOK 1") == "INFO 1 51.5085 -0.12 STANDING 1 UNFOUND 0\n"

    // It's moved out of both sets.
    expect kim.send("CORRECTED 1 10 10 1") == "OK CORRECTED 1 1\n"
    for (phone, set) in [(ann, [2, 3]), (bob, [3, 2])] {
      update = phone.take_push()
      expect numbers_in(update) == set and update.ends_with("\nREPORT 9 CORRECTED 1 10 10\n")
    }

    // The counts outlast a restart.
    power_loss()
    start([])
    (ann, bob, kim) = (connect("ann"), connect("bob"), connect("kim"))
    ann.expect_replies([
      ("RECOVERED 1", "ERR changed RECOVERED 1"),
      ("RECOVERED 1 2", "OK RECOVERED 1 2"),
      ("RETRACTED 1 1", "ERR changed RETRACTED 1 1"),
    ])
    expect bob.send("DESTROYED 3 2") == "OK DESTROYED 3 2\n"
    expect kim.send("CORRECTED 3 51.51 -0.12 1") == "ERR changed CORRECTED 3 1\n"
    bob.expect_replies([
      ("DESTROYED 3", "OK DESTROYED 3"),
      ("RECOVERED 3 7", "ERR gone RECOVERED 3 7"),
      ("LOOK 3", "INFO 3 51.51 -0.12 DESTROYED 3 UNFOUND 0"),
    ])

    kim.expect_replies([
      ("DESTROYED 2 -1", "ERR syntax"),
      ("DESTROYED 2 4294967296", "ERR syntax"),
      ("LISTED 5 0 0 0", "ERR syntax"),
      ("CORRECTED 2 91 0", "ERR syntax"),
      ("LOOK 2 0", "ERR syntax"),
      ("DESTROYED 2 4294967295", "ERR changed DESTROYED 2 4294967295"),
      ("CORRECTED 9 0 0", "ERR unknown CORRECTED 9"),
    ])
    expect bob.send("CORRECTED 9 0 0") == "ERR keeper CORRECTED 9\n"
  })
}

test "a report that overtakes the one that it undoes is refused, and can be sent again" {
  with_scarce_marks(() => {
    (ann, bob, kim) = (connect("ann"), connect("bob"), connect("kim"))
    expect kim.send("LISTED 7 20 20") == "OK LISTED 7\n"
    bob.expect_replies([
      ("RETRACTED 7 1", "ERR changed RETRACTED 7 1"),
      ("RECOVERED 7", "OK RECOVERED 7"),
      ("RETRACTED 7 1", "OK RETRACTED 7 1"),
      ("RETRACTED 7 1", "OK RETRACTED 7 1"),
      ("RETRACTED 7 2", "OK RETRACTED 7 2"),
      ("RETRACTED 7 3", "ERR changed RETRACTED 7 3"),
      ("LOOK 7", "INFO 7 20 20 STANDING 0 UNFOUND 2"),
    ])

    kim.expect_replies([
      ("CORRECTED 7 20 20 1", "ERR changed CORRECTED 7 1"),
      ("CORRECTED 7 20 20", "OK CORRECTED 7"),
    ])
    ann.expect_replies([
      ("RECOVERED 7", "OK RECOVERED 7"),
      ("DESTROYED 7", "OK DESTROYED 7"),
      ("RECOVERED 7 1", "OK RECOVERED 7 1"),
      ("RECOVERED 7 2", "ERR gone RECOVERED 7 2"),
      ("DESTROYED 7 2", "ERR changed DESTROYED 7 2"),
    ])
    expect kim.send("CORRECTED 7 20 20 1") == "OK CORRECTED 7 1\n"
    expect ann.send("LOOK 7") == "INFO 7 20 20 STANDING 2 FOUND 1\n"
  })
}

// ## Looking a mark up

test "a lookup shows the mark, and only the asker's own find" {
  with_server(() => {
    (ann, bob) = (connect("ann"), connect("bob"))
    expect ann.send("LOOK 7") == "ERR unknown LOOK 7\n"
    expect ann.send("LISTED 7 51.50 -0.12") == "OK LISTED 7\n"
    expect ann.send("RECOVERED 7") == "OK RECOVERED 7\n"
    expect ann.send("LOOK 7") == "INFO 7 51.5 -0.12 STANDING 0 FOUND 1\n"
    expect bob.send("LOOK 7") == "INFO 7 51.5 -0.12 STANDING 0 UNFOUND 0\n"
    expect ann.send("DESTROYED 7") == "OK DESTROYED 7\n"
    expect bob.send("LOOK 7") == "INFO 7 51.5 -0.12 DESTROYED 1 UNFOUND 0\n"
    expect Phone { ..bob, token: token_of("eve") }.send("LOOK 7") == "ERR token\n"
  })
}

test "a lookup saves nothing, starts no subscription, and works while the disk is full" {
  with_server(() => {
    list_row()
    (ann, rows) = (connect("ann"), stored_rows("entries"))
    set_disk_fault(:full)
    expect ann.send("DESTROYED 1") == "ERR retry DESTROYED 1\n"
    expect ann.send("LOOK 1") == "INFO 1 0 0.001 STANDING 0 UNFOUND 0\n"
    set_disk_fault(:ok)
    expect stored_rows("entries") == rows
    expect connect("cy").send("DESTROYED 1") == "OK DESTROYED 1\n" and ann.receive(5s) == ""
  })
}

test "a lookup counts as a request, and not as a report" {
  with_server(() => {
    bob = connect("bob")
    expect bob.send_burst(List.filled(900, "LOOK 7")).all(reply => reply == "ERR unknown LOOK 7\n")
    expect bob.send_burst(listings(100, 20, "10 10")).all(reply => reply.starts_with("OK "))
    expect bob.send("LOOK 7") == "ERR unknown LOOK 7\n"
    expect bob.send_burst(List.filled(500, "LOOK 7")).has("ERR busy\n")
  })
}

test "a lookup takes in a report once it's confirmed, even as a repeat, and not before it's saved" {
  with_server(() => {
    list_row()
    (ann, bob) = (connect("ann"), connect("bob"))
    set_disk_fault(:slow(1s))
    _ = tasks.all(
      () => {
        expect bob.send("DESTROYED 1", limit: 4s) == "OK DESTROYED 1\n"
      },
      () => {
        wait(100ms)
        expect ann.send("LOOK 1") == "INFO 1 0 0.001 STANDING 0 UNFOUND 0\n"
        expect ann.send("DESTROYED 1", limit: 4s) == "OK DESTROYED 1\n"
        expect ann.send("LOOK 1") == "INFO 1 0 0.001 DESTROYED 1 UNFOUND 0\n"
      },
    )
  })
}

// ## Old data

test "a folder from before there were counts still opens, and its reports count" {
  with_server(data: [("data/state.1", two_found)], () => {
    expect numbers_in(connect("ann").check_in("1 51.51 -0.12")) == [1]
    expect numbers_in(connect("bob").check_in("1 51.51 -0.12")) == [2, 1]
    ann = connect("ann")
    expect ann.send("LOOK 2") == "INFO 2 51.503 -0.12 STANDING 0 FOUND 1\n"
    expect ann.send("LOOK 3") == "INFO 3 51.51 -0.12 DESTROYED 1 FOUND 1\n"
  })
}

// ## Checking in

test "a hunter is told the nearest marks, and a radius" {
  with_server(() => {
    expect connect("bob").check_in("1 0 0") == "SET 1 0 20000000\n"
    ann = connect("ann")
    list_row()
    expect ann.check_in("2 0 0") == "SET 2 0 222\nMARK 1 0 0.001 111\nMARK 2 0 0.002 223\n"
    expect numbers_in(ann.check_in("3 0 0.0019")) == [2, 1]
    expect numbers_in(ann.check_in("4 0 0.0021")) == [2, 3]
  })
}

test "a found mark leaves its finder's set, and a destroyed one everyone's" {
  with_server(() => {
    list_row()
    expect connect("ann").send("RECOVERED 1") == "OK RECOVERED 1\n"
    expect connect("cy").send("DESTROYED 2") == "OK DESTROYED 2\n"
    if each(false, true) {
      power_loss()
      start([])
    }

    expect connect("cy").send("LISTED 2 0 0.002") == "ERR gone LISTED 2\n"
    expect numbers_in(connect("ann").check_in("1 0 0")) == [3, 4]
    expect numbers_in(connect("bob").check_in("1 0 0")) == [1, 3]
  })
}

test "a delayed or repeated position is refused" {
  with_server(() => {
    ann = connect("ann")
    expect ann.check_in("9 0 0").starts_with("SET 9 ")
    expect ann.send("AT {each(0, 8, 9)} 1 1") == "STALE 9\n"
    expect connect("bob").check_in("1 0 0").starts_with("SET 1 ")
  })
}

test "a delayed position is refused whichever cookie it has, even once the subscription has lapsed" {
  with_server(() => {
    wait(4m)
    earlier = connect("ann")
    wait(2m)
    later = earlier.with_new_cookie()
    expect each(earlier, later).check_in("9 0 0").starts_with("SET 9 ")
    expect each(earlier, later).send("AT 8 1 1") == "STALE 9\n"
    wait(1h, jumps: 10)
    expect later.with_new_cookie().send("AT 8 1 1") == "STALE 9\n"
  })
}

test "a position that's delayed across a restart is refused" {
  with_server(() => {
    ann = connect("ann")
    expect ann.check_in("9 0 0").starts_with("SET 9 ")
    power_loss()
    start([])
    expect ann.send("AT 8 1 1").starts_with("COOKIE ")
  })
}

test "a hunter who checks in too often is told to wait, and others aren't" {
  with_server(() => {
    (ann, bob) = (connect("ann"), connect("bob"))
    for position in 1..=20 { _ = ann.send("AT {position} 0 0", limit: 1ms) }
    expect ann.send("AT 21 0 0", limit: 1ms) == "ERR busy\n"
    expect bob.check_in("1 0 0").starts_with("SET 1 ")
    wait(200ms)
    expect ann.check_in("21 0 0").starts_with("SET 21 ")
  })
}

test "with no room for a subscriber, a check-in does nothing, and subscribers are still served" {
  with_server(() => {
    list_row()
    (ann, bob, cy) = (connect("ann"), connect("bob"), connect("cy"))
    _ = ann.check_in("1 0 0")
    runtime.simulate_memory_shortage(true)
    expect bob.send("AT 1 0 0") == "ERR retry\n" and bob.receive(5s) == ""
    expect numbers_in(ann.check_in("2 0 0.005")) == [4, 3]

    runtime.simulate_memory_shortage(false)
    expect cy.send("DESTROYED 1") == "OK DESTROYED 1\n" and bob.receive(5s) == ""
    expect numbers_in(bob.check_in("1 0 0")) == [2, 3]
  })
}

test "a lapsed hunter who finds no room is still told of a stale position" {
  with_server(() => {
    _ = connect("ann").check_in("5 0 0")
    wait(31m, jumps: 10)
    ann = connect("ann")
    runtime.simulate_memory_shortage(true)
    ann.expect_replies([("AT 6 0 0", "ERR retry"), ("AT 5 0 0", "STALE 5")])
  })
}

// ## Ranges

// Mark 1 is at 10 10 and ann has found it, mark 2 is in London, and mark 3 is destroyed. That takes
// 11 reports.
fn with_scarce_marks(scenario: fn()) {
  with_server(data: [("data/state.1", one_destroyed)], () => {
    for (name, report) in [
      ("kim", "CORRECTED 3 51.51 -0.12 1"),
      ("ann", "RECOVERED 1"),
      ("kim", "CORRECTED 1 51.5085 -0.12"),
      ("ann", "RETRACTED 1 1"),
      ("kim", "CORRECTED 1 10 10 1"),
      ("ann", "RECOVERED 1 2"),
      ("bob", "DESTROYED 3 2"),
    ] {
      expect connect(name).send(report).starts_with("OK ")
    }

    scenario()
  })
}

test "a range leaves out the marks beyond it, and their copies, until the next check-in" {
  with_scarce_marks(() => {
    (ann, bob, kim) = (connect("ann"), connect("bob"), connect("kim"))
    two = "MARK 2 51.503 -0.12 334"
    four = "MARK 4 51.51 -0.12 1113"
    five = "MARK 5 51.489996 -0.12 1113"
    six = "MARK 6 51.5 -0.103968 1113"
    kim.expect_replies([
      ("LISTED 4 51.51 -0.12", "OK LISTED 4"),
      ("LISTED 5 51.489996 -0.12", "OK LISTED 5"),
      ("LISTED 6 51.5 -0.103968", "OK LISTED 6"),
    ])
    expect body_of(ann.check_in("1 51.5 -0.12 1000")) == [two]
    expect body_of(bob.check_in("1 51.5 -0.12")) == [two, four]

    // The range is compared with the meters that are shown.
    expect body_of(ann.check_in("2 51.5 -0.12 1113")) == [two, four]
    expect body_of(ann.check_in("3 51.5 -0.12 1112")) == [two]
    expect ann.check_in("4 51.5 -0.12 333") == "SET 4 0 0\n"
    expect body_of(ann.check_in("5 51.5 -0.12 334")) == [two]

    // A late check-in doesn't change it, and it doesn't limit lookups or reports.
    ann.expect_replies([
      ("AT 2 51.5 -0.12 1113", "STALE 5"),
      ("LOOK 4", "INFO 4 51.51 -0.12 STANDING 0 UNFOUND 0"),
      ("DESTROYED 4", "OK DESTROYED 4"),
    ])
    expect body_of(bob.take_push()) == [two, five, "REPORT 15 DESTROYED 4"]
    expect ann.receive(5s) == ""

    // A mark is corrected out of range, and back in.
    expect kim.send("CORRECTED 2 51.5 -0.136035") == "OK CORRECTED 2\n"
    moved_out = "REPORT 16 CORRECTED 2 51.5 -0.136035"
    expect body_of(ann.take_push()) == [moved_out]
    expect body_of(bob.take_push()) == [five, six, moved_out]
    expect kim.send("CORRECTED 2 51.503 -0.12 1") == "OK CORRECTED 2 1\n"
    moved_in = "REPORT 17 CORRECTED 2 51.503 -0.12"
    expect body_of(ann.take_push()) == [two, moved_in]
    expect body_of(bob.take_push()) == [two, five, moved_in]

    for words in ["6 51.5 -0.12", "7 51.5 -0.12 1113", "8 51.5 -0.12 20000000"] {
      expect body_of(ann.check_in(words)) == [two, five]
    }

    for range in ["0", "-5", "1.5", "20000001", "500 1"] {
      expect ann.send("AT 9 51.5 -0.12 {range}") == "ERR syntax\n"
    }

    expect ann.check_in("9 51.5 -0.12 1") == "SET 9 0 332\n"
  })
}

test "a new mark just out of range narrows a short set's radius, and isn't copied" {
  with_scarce_marks(() => {
    (bob, kim) = (connect("bob"), connect("kim"))
    expect bob.check_in("1 51.5 -0.12 1000") == "SET 1 0 666\nMARK 2 51.503 -0.12 334\n"
    for report in ["LISTED 4 48 2", "RECOVERED 1", "CORRECTED 1 20 20 2", "DESTROYED 1 3"] {
      expect kim.send(report).starts_with("OK ") and bob.receive() == ""
    }

    expect kim.send("LISTED 5 51.51 -0.12") == "OK LISTED 5\n"
    expect bob.take_push() == "SET 1 1 112\nMARK 2 51.503 -0.12 334\n"
  })
}

test "a new range drops no copy that's waiting" {
  with_server(() => {
    list_row()
    ann = connect("ann")
    _ = ann.check_in("1 0 0")
    expect connect("cy").send("RECOVERED 2") == "OK RECOVERED 2\n" and ann.receive() != ""
    expect ann.check_in("2 0 0 150") == "SET 2 0 39\nMARK 1 0 0.001 111\nREPORT 5 RECOVERED 2\n"
  })
}

// ## Bursts of reports

test "a hunter's burst of reports is cut short, and holds nothing else back" {
  with_server(() => {
    (ann, bob, kim) = (connect("ann"), connect("bob"), connect("kim"))
    expect kim.send("LISTED 1 51.5 -0.12") == "OK LISTED 1\n"
    replies = bob.send_burst(listings(100, 100, "10 10"))
    unsaved =
      List.filled_by(100, i => 100 + i).filter(mark => not replies.has("OK LISTED {mark}\n"))
    expect unsaved.size == 80 and replies.count(reply => reply == "ERR busy\n") == 80

    expect bob.check_in("1 10 10").starts_with("SET 1 0 ")
    expect ann.send("RECOVERED 1") == "OK RECOVERED 1\n"
    wait(2s)
    expect bob.send("LISTED {unsaved[0]} 10 10") == "OK LISTED {unsaved[0]}\n"
    expect kim.send("DESTROYED {unsaved[1]}") == "ERR unknown DESTROYED {unsaved[1]}\n"
  })
}

// There are few marks, so these include repeats and each kind of refusal.
fn random_report(edit rng: random.Rng) -> Text {
  mark = rng.below(4)
  reports = [
    "LISTED {mark} 0 {rng.below(2)}",
    "RECOVERED {mark}",
    "RETRACTED {mark} 1",
    "DESTROYED {mark}",
    "CORRECTED {mark} 0 0",
  ]
  reports[rng.below(reports.size)]
}

test "whatever a hunter reports, and from wherever, they get 20 at once and then one a second" (
  seed: u32,
) {
  with_server(() => {
    var rng = random.new(seed)
    phones = ["ann", "bob"].map(name => [connect(name), connect(name, socket: "other")])

    // Each hunter saves up time, to a limit, and a report costs a second of it.
    var savings = [20s, 20s]
    for _ in 0..6 {
      (hunter, began) = (rng.below(2), Clock.monotonic())
      reports = List.filled_by(rng.below(30), _ => random_report(edit rng))
      allowed = min(reports.size, savings[hunter].seconds())
      savings[hunter] -= 1s * allowed
      replies = phones[hunter][rng.below(2)].send_burst(reports)
      expect replies.count(reply => reply == "ERR busy\n") == reports.size - allowed
      expect not replies.has("")

      // The odd fraction keeps each burst well clear of the moment when a report is earned.
      pause = [0s, 1s, 3s, 25s][rng.below(4)] + 150ms
      wait(began + pause - Clock.monotonic())
      for edit saved in savings { saved = min(saved + pause, 20s) }
    }
  })
}

test "a flood of reports that are turned away holds back no check-in or acknowledgment" {
  with_server(() => {
    bob = connect("bob")
    reports = listings(100, 1_500, "10 10")
    expect bob.send_burst(reports).count(reply => reply == "ERR busy\n") == 1_480
    expect stored_rows("entries").size == 20

    // The rest of his 1,000 requests are still his to spend.
    expect bob.send_burst(List.filled(900, "HELLO")).all(reply => reply == "ERR syntax\n")
    expect bob.check_in("1 10 10").starts_with("SET 1 0 ") and bob.receive(5s) == ""
  })
}

test "reports that are turned away because of other requests don't count either" {
  with_server(() => {
    bob = connect("bob")
    _ = bob.send_burst(List.filled(1_200, "HELLO"))
    first = bob.send_burst(listings(100, 20, "10 10"))
    refused = first.count(reply => reply == "ERR busy\n")
    wait(100ms)
    second = bob.send_burst(listings(200, 20, "10 10"))
    expect refused > 0 and second.count(reply => reply.starts_with("OK ")) == refused
  })
}

test "a keeper may send 1,000 reports at once, and then 1,000 a second" {
  with_server(() => {
    (keeper, count) = (connect(each("kim", "lee")), each(500, 1_500))
    began = Clock.monotonic()
    replies = keeper.send_burst(listings(1_000, count, "-40 170"))
    allowed = 1_000 + (Clock.monotonic() - began).ms()
    confirmed = replies.count(reply => reply.starts_with("OK LISTED "))
    expect min(count, 1_000) <= confirmed <= allowed < 1_500
    expect replies.count(reply => reply == "ERR busy\n") == count - confirmed
  })
}

// ## Lost datagrams

test "an update is sent again, less and less often, until it's acknowledged" {
  with_server(() => {
    ann = connect("ann")
    update = ann.send("AT 2 0 0")
    expect ann.send("ACK {each("1 0", "2 1", "3 0")}", limit: 1ms) == ""
    for delay in [1s, 2s, 4s, 8s, 16s, 32s, 64s, 64s] {
      expect ann.receive(delay - 500ms) == ""
      expect ann.receive(1s) == update
    }

    ann.acknowledge(update)
    expect ann.receive(2m) == ""
  })
}

test "updates follow a hunter to a new address, and a delayed position can't pull them back" {
  with_server(() => {
    wifi = connect("ann", socket: "wifi")
    mobile = connect("ann", socket: "mobile")
    _ = wifi.check_in("1 0 0")
    update = mobile.send("AT 3 0 0")
    expect wifi.send("AT 2 0 0") == "STALE 3\n"
    expect mobile.receive(2s) == update
    expect wifi.receive(10s) == ""
  })
}

// ## Copies

test "a subscription lasts half an hour from the latest check-in, and others' lapses don't end it" {
  with_server(() => {
    list_row()
    (ann, bob) = (connect("ann"), connect("bob"))
    _ = ann.check_in("1 0 0")
    _ = bob.check_in("1 0 0")
    wait(15m)
    _ = connect("ann").check_in("2 0 0")
    wait(29m)
    cy = connect("cy")
    expect cy.send("DESTROYED 1") == "OK DESTROYED 1\n"
    update = ann.receive()
    ann.with_new_cookie().acknowledge(update)
    expect update.ends_with("REPORT 5 DESTROYED 1\n") and bob.receive() == ""
    wait(1m)
    expect cy.send("DESTROYED 2") == "OK DESTROYED 2\n"
    expect ann.receive() == ""
  })
}

test "a check-in renews a subscription, whatever is waiting to be acknowledged" {
  with_server(() => {
    (first, second) = (connect("ann"), connect("ann", socket: "new"))
    _ = first.check_in("3 51.501 -0.12")
    waiting = each(1, 8, 0)
    replies = connect("kim").send_burst(listings(4, waiting, "51.501 -0.12"))
    expect replies.all(reply => reply.starts_with("OK "))

    wait(20m, jumps: 10)
    ann = each(first, second).with_new_cookie()
    _ = ann.check_in("4 51.501 -0.12")
    wait(20m, jumps: 10)
    kim = connect("kim")
    expect kim.send("LISTED 4 51.501 -0.12") == "OK LISTED 4\n"
    expect kim.send("DESTROYED 4") == "OK DESTROYED 4\n"
    wait(1s)
    expect ann.drain().ends_with(" DESTROYED 4\n")
  })
}

test "nothing but an accepted check-in renews a subscription" {
  with_server(() => {
    list_row()
    var ann = connect("ann")
    _ = ann.send("AT 1 0 0")
    wait(20m, jumps: 10)
    ann = ann.with_new_cookie()
    for command in ["AT 1 0 0", "ACK 1 0", "RECOVERED 1", "LOOK 2"] { _ = ann.send(command) }
    wait(10m + 1s, jumps: 10)
    _ = ann.drain()
    expect connect("cy").send("DESTROYED 2") == "OK DESTROYED 2\n" and ann.receive(2m) == ""
  })
}

test "each kind of report is copied to the hunters whose sets it touches, and no others" {
  with_server(() => {
    list_row()
    (ann, bob, cy) = (connect("ann"), connect("bob"), connect("cy"))
    expect numbers_in(ann.check_in("1 0 0")) == [1, 2]
    expect numbers_in(bob.check_in("1 0 0.005")) == [4, 3]

    expect cy.send("RECOVERED 1") == "OK RECOVERED 1\n"
    expect ann.take_push()
      == "SET 1 1 222\nMARK 1 0 0.001 111\nMARK 2 0 0.002 223\nREPORT 5 RECOVERED 1\n"

    expect cy.send("DESTROYED 1") == "OK DESTROYED 1\n"
    expect ann.take_push()
      == "SET 1 2 333\nMARK 2 0 0.002 223\nMARK 3 0 0.003 334\nREPORT 6 DESTROYED 1\n"

    expect cy.send("LISTED 9 0 -0.001") == "OK LISTED 9\n"
    expect ann.take_push()
      == "SET 1 3 111\nMARK 9 0 -0.001 111\nMARK 2 0 0.002 223\nREPORT 7 LISTED 9 0 -0.001\n"

    expect cy.send("LISTED 9 0 -0.001") == "OK LISTED 9\n"
    expect ann.receive(5s) == "" and bob.receive() == ""
  })
}

test "a new mark just outside a set narrows its radius, and isn't copied" {
  with_server(() => {
    list_row()
    ann = connect("ann")
    _ = ann.check_in("1 0 0")
    expect connect("cy").send("LISTED 9 0 -0.003") == "OK LISTED 9\n"
    expect ann.take_push() == "SET 1 1 55\nMARK 1 0 0.001 111\nMARK 2 0 0.002 223\n"
  })
}

// Ten marks on one spot fill the set and its runners-up, so the horizon is at the set itself.
test "a new mark exactly on the horizon wins a tie by its number, or loses it" {
  with_server(() => {
    (ann, cy) = (connect("ann"), connect("cy"))
    for i in 10..20 { expect cy.send("LISTED {i} 0 0.001") == "OK LISTED {i}\n" }
    expect numbers_in(ann.check_in("1 0 0")) == [10, 11]

    longitude = each("0.001", "-0.001")
    expect cy.send("LISTED 20 0 {longitude}") == "OK LISTED 20\n"
    expect ann.receive() == ""
    expect cy.send("LISTED 9 0 {longitude}") == "OK LISTED 9\n"
    expect ann.take_push()
      == "SET 1 1 0\nMARK 9 0 {longitude} 111\nMARK 10 0 0.001 111\nREPORT 12 LISTED 9 0 {longitude}\n"
  })
}

test "a copy that was lost comes with the next update" {
  with_server(() => {
    list_row()
    ann = connect("ann")
    first = ann.check_in("1 0 0")
    expect connect("cy").send("DESTROYED 1") == "OK DESTROYED 1\n"
    _ = ann.receive()
    ann.acknowledge(first)
    expect ann.check_in("2 50 50").ends_with("REPORT 5 DESTROYED 1\n")
    expect not ann.check_in("3 50 50").contains("REPORT")
  })
}

// Each new mark is nearer than the last, so every report touches the set.
test "a hunter who falls too far behind is told how many copies they missed, and gets the rest" {
  with_server(() => {
    (ann, kim) = (connect("ann"), connect("kim"))
    _ = ann.check_in("1 0 0")
    missed = each(0, 1, 3)
    for i in 1..=256 + missed {
      expect kim.send("LISTED {i} 0 0.{(300 - i).zero_pad(5)}") == "OK LISTED {i}\n"
    }

    // A new socket has none of the updates that she ignored.
    phone = connect("ann", socket: "new")
    var update = phone.send("AT 2 0 0"), copies = List<Text>()
    while update != "" {
      expect update.lines().filter(line => line.starts_with("MISSED")).join("")
        == if missed == 0 { "" } else { "MISSED {missed}" }
      for line in update.lines() {
        if line.words().list() is ["REPORT", number, ..] { copies.push(number) }
      }

      phone.acknowledge(update)
      update = phone.receive()
    }

    expect copies == List.filled_by(256, i => "{missed + i + 1}")
  })
}

// ## What's private

test "nothing that a hunter is sent shows where another is, or who made a report" {
  with_server(() => {
    list_row()
    (ann, bob, cy) = (connect("ann"), connect("bob"), connect("cy"))
    if each<Str?>(none, "1 0 0", "7 0 0.001", "7 50 50", "7 0 0 150") is some(secret) {
      _ = ann.check_in(secret)
    }

    reporter = each(ann, cy)

    expect bob.check_in("1 0 0") == "SET 1 0 222\nMARK 1 0 0.001 111\nMARK 2 0 0.002 223\n"
    expect bob.send("AT 0 0 0") == "STALE 1\n"
    _ = reporter.send("RECOVERED 1")
    expect bob.take_push()
      == "SET 1 1 222\nMARK 1 0 0.001 111\nMARK 2 0 0.002 223\nREPORT 5 RECOVERED 1\n"
    expect bob.send("LISTED 1 0 0") == "ERR taken LISTED 1\n"
    expect bob.send("RECOVERED 4") == "OK RECOVERED 4\n" and bob.receive(5s) == ""
  })
}

test "positions, ranges and tokens are never saved or logged, even when the disk fails" {
  with_server(() => {
    list_row()
    (ann, since, rows) = (connect("ann"), checkpoint(), stored_rows("entries"))
    _ = ann.check_in(each("1 12.3456789 0", "1 12.3456789 0 7654321"))
    set_disk_fault(:full)
    expect ann.send("RECOVERED 1") == "ERR retry RECOVERED 1\n"
    set_disk_fault(:ok)
    expect stored_rows("entries") == rows
    expect since.places_reached("can't save a report") == [:log]
    for secret in ["3456789", "7654321", ann.token, ann.cookie] {
      expect since.places_reached(secret).is_empty()
    }
  })
}

// ## Races and faults

test "a report and a check-in at the same time leave the right set, with a copy if it changed" {
  with_server(() => {
    list_row()
    (ann, bob, cy) = (connect("ann"), connect("bob"), connect("cy"))
    (first, destroyed, listed) = simulate(
      only: [],
      () => tasks.all(
        () => ann.send("AT 1 0 0"),
        () => bob.send("DESTROYED 1"),
        () => cy.send("LISTED 9 0 0.0015"),
      ),
    )
    expect destroyed == "OK DESTROYED 1\n" and listed == "OK LISTED 9\n"

    // Nothing has been acknowledged, so the latest update is sent again.
    var latest = ann.receive(2s)
    for _ in 0..2 { latest = ann.receive(10s) }
    expect numbers_in(latest) == [9, 2]
    expect latest.contains("DESTROYED 1") == numbers_in(first).has(1)
    expect latest.contains("LISTED 9") == not numbers_in(first).has(9)
  })
}

test "whatever fails, a confirmed report is kept, and one that's sent again counts once" {
  with_server(() => {
    list_row()
    cy = connect("cy")
    reply = simulate(() => cy.send("DESTROYED 1"))
    wait(1s)

    set = numbers_in(connect("ann").check_in("1 0 0"))
    expect set == [2, 3] or (set == [1, 2] and reply != "OK DESTROYED 1\n")

    // The first reply may still be on its way to the old socket.
    expect connect("cy", socket: "new").send("DESTROYED 1") == "OK DESTROYED 1\n"
    power_loss()
    start([])
    bob = connect("bob")
    expect numbers_in(bob.check_in("1 0 0")) == [2, 3]
    expect bob.send("RECOVERED 2") == "OK RECOVERED 2\n"
    expect bob.take_push().ends_with("REPORT 6 RECOVERED 2\n")
  })
}

test "of reports that are sent at once with one edition, just one is taken" {
  with_server(() => {
    list_row()
    phones = ["kim", "lee", "ann"].map(name => connect(name))
    commands = ["CORRECTED 1 1 1", "CORRECTED 1 2 2", "DESTROYED 1"]
    replies = simulate(only: [], () => tasks.map_index(3, i => phones[i].send(commands[i])))
    winner = replies.find_where(reply => reply.starts_with("OK ")) else panic("none was taken")
    expect replies.count(reply => reply.starts_with("ERR changed ")) == 2
    outcomes = ["1 1 STANDING", "2 2 STANDING", "0 0.001 DESTROYED"]
    expect phones[2].send("LOOK 1") == "INFO 1 {outcomes[winner]} 1 UNFOUND 0\n"
  })
}

test "whatever fails, a confirmed correction or retraction is kept, and counts once" {
  with_server(() => {
    list_row()
    kim = connect("kim")
    (mistake, remedy, info) = each(
      ("DESTROYED 1", "CORRECTED 1 0 0 1", "INFO 1 0 0 STANDING 2 UNFOUND 0\n"),
      ("RECOVERED 1", "RETRACTED 1 1", "INFO 1 0 0.001 STANDING 0 UNFOUND 2\n"),
    )
    expect kim.send(mistake) == "OK {mistake}\n"
    reply = simulate(() => kim.send(remedy))
    wait(1s)
    power_loss()
    start([])

    phone = connect("kim", socket: "new")
    if reply.starts_with("OK ") { expect phone.send("LOOK 1") == info }
    expect phone.send(remedy).starts_with("OK ")
    expect phone.send(mistake) == "ERR changed {mistake}\n"
    expect phone.send("LOOK 1") == info and numbers_in(phone.check_in("1 0 0")) == [1, 2]
  })
}

test "a report that's saved though its request was stopped still reaches the sets it touches" {
  with_server(() => {
    list_row()
    (ann, cy) = (connect("ann"), connect("cy"))
    _ = ann.check_in("1 0 0")

    // Nobody sends anything more, so only the sweep can find it.
    reply = simulate(replay: "task_panic(Disk.sync_yielding, 1)", () => cy.send("DESTROYED 1"))
    expect reply == ""
    expect ann.receive()
      == "SET 1 1 333\nMARK 2 0 0.002 223\nMARK 3 0 0.003 334\nREPORT 5 DESTROYED 1\n"
  })
}

test "a set takes in a report that a lookup has shown, though the report's request was stopped" {
  with_server(() => {
    list_row()
    (ann, cy) = (connect("ann"), connect("cy"))

    // Some of these leave no time for a sweep to find it.
    wait(each(0ms, 100ms, 200ms))
    _ = simulate(
      replay: "task_panic(Disk.sync_yielding, 1)",
      () => cy.send("DESTROYED 1", limit: 20ms),
    )
    expect ann.send("LOOK 1", limit: 1ms) == "INFO 1 0 0.001 DESTROYED 1 UNFOUND 0\n"
    expect numbers_in(ann.check_in("1 0 0")) == [2, 3]
  })
}

test "whatever fails, a report is copied just if it was saved, unless the broker restarts" {
  with_server(() => {
    list_row()
    (ann, cy) = (connect("ann"), connect("cy"))
    _ = ann.check_in("1 0 0")
    since = checkpoint()
    _ = simulate(() => cy.send("DESTROYED 1"))
    is_copied = ann.receive(10s).contains("DESTROYED 1")
    is_saved = stored_rows("entries").size == 5
    has_restarted = since.output().contains("listening on")
    expect is_copied == is_saved or (is_saved and has_restarted)
  })
}

test "a report that's saved too late for a reply still reaches the sets it touches" {
  with_server(() => {
    list_row()
    (ann, cy) = (connect("ann"), connect("cy"))
    _ = ann.check_in("1 0 0")

    set_disk_fault(:slow(10s))
    expect cy.send("DESTROYED 1", limit: 20s) == ""
    expect ann.receive()
      == "SET 1 1 333\nMARK 2 0 0.002 223\nMARK 3 0 0.003 334\nREPORT 5 DESTROYED 1\n"
  })
}

test "whatever fails, a report that's been copied, or confirmed as a repeat, is kept" {
  with_server(() => {
    list_row()
    (ann, bob, cy) = (connect("ann"), connect("bob"), connect("cy"))
    _ = ann.check_in("1 0 0")
    heard = simulate(
      () => tasks.all(
        () => ann.receive(2s),
        () => bob.send("DESTROYED 1"),
        () => cy.send("DESTROYED 1"),
      )
    )
    power_loss()
    start([])

    set = numbers_in(connect("ann", socket: "new").check_in("2 0 0"))
    was_told = heard.0.contains("DESTROYED 1") or [heard.1, heard.2].has("OK DESTROYED 1\n")
    expect set == [2, 3] or (set == [1, 2] and not was_told)
  })
}

test "hunters can check in while the disk is full" {
  with_server(() => {
    list_row()
    ann = connect("ann")
    set_disk_fault(:full)
    expect ann.send("DESTROYED 1") == "ERR retry DESTROYED 1\n"
    expect numbers_in(ann.check_in("1 0 0")) == [1, 2]
  })
}
