// Who may send: tokens, cookies and what counts as a request.
import server/scenarios { move_clock, stored_rows, wait }
import ./rig { connect, exchange, list_row, Phone, token_of, with_server }

with scenarios

test "a wrong token can do nothing" {
  with_server(() => {
    ann = connect("ann")
    expect Phone { ..ann, token: token_of("eve") }.send("LISTED 7 1 1") == "ERR token\n"
    expect ann.send("LISTED 7 2 2") == "OK LISTED 7\n"
  })
}

test "a request from a forged address does nothing, and gets only a small challenge" {
  with_server(() => {
    ann = connect("ann")
    reply = Phone { ..ann, socket: "victim" }.send("LISTED 7 1 1")
    expect reply.starts_with("COOKIE ") and not reply.contains(ann.cookie)
    expect exchange("victim", "x".repeat(16) + " - ".pad_end(reply.size - 16, 'x')) == reply
    expect exchange("victim", "x".repeat(16) + " - ".pad_end(reply.size - 17, 'x')) == ""
    expect ann.send("LISTED 7 2 2") == "OK LISTED 7\n"
  })
}

// Returns the text with each character changed in turn, cut short at each length, and made longer.
fn near_misses(text: Str) -> List<Text> {
  changed = List.filled_by(
    text.size,
    i => text[..i] + (if text[i] == '0' { "1" } else { "0" }) + text[i + 1..],
  )
  changed + List.filled_by(text.size, i => Text(text[..i])) + [text + "0"]
}

test "a cookie or a token that's nearly right can do nothing" {
  with_server(() => {
    ann = connect("ann")
    for cookie in near_misses(ann.cookie) {
      expect Phone { ..ann, cookie }.send("LISTED 7 1 1") == "COOKIE {ann.cookie}\n"
    }

    for token in near_misses(ann.token) {
      expected = if token.size < 16 { "" } else { "ERR token\n" }
      expect Phone { ..ann, token }.send("LISTED 7 1 1") == expected
    }

    expect ann.send("LISTED 7 2 2") == "OK LISTED 7\n"
  })
}

test "a cookie expires, and the subscription that it began goes on" {
  with_server(() => {
    cy = connect("cy")
    for report in ["LISTED 1 51.5 -0.12", "LISTED 2 51.503 -0.12", "LISTED 3 51.51 -0.12"] {
      expect cy.send(report).starts_with("OK ")
    }

    expect cy.send("DESTROYED 3") == "OK DESTROYED 3\n"
    ann = connect("ann")
    wait(4m + 50s)
    expect ann.check_in("1 51.501 -0.12")
      == "SET 1 0 20000000\nMARK 1 51.5 -0.12 111\nMARK 2 51.503 -0.12 223\n"

    wait(5m + 20s)
    reply = ann.send("AT 2 51.51 -0.12")
    cookie = reply.trim().strip_prefix("COOKIE ") else panic("an old cookie is challenged")
    expect cookie != ann.cookie
    expect connect("bob").send("DESTROYED 2") == "OK DESTROYED 2\n"
    update = ann.receive()
    expect update == "SET 1 1 20000000\nMARK 1 51.5 -0.12 111\nREPORT 5 DESTROYED 2\n"
    expect ann.receive(2s) == update
    Phone { ..ann, cookie }.acknowledge(update)
    expect ann.receive(2m) == ""
  })
}

test "whenever a cookie is sent, it's good for 5 minutes, and does nothing after 10" {
  with_server(() => {
    list_row()
    wait(each(0s, 150s, 298s, 299s, 300s, 11m))
    ann = connect("ann")
    move_clock(each(1h, -1h))
    wait(5m - 500ms)
    update = ann.send("AT 1 0 0")
    expect update.starts_with("SET 1 0 ")

    // Using a cookie doesn't renew it, and it never comes round again.
    for _ in 0..4 {
      wait(5m + 500ms, jumps: 10)
      expect ann.drain() == update
      for command in [
        "AT 2 1 1", "ACK 1 0", "LISTED 9 0 0", "RECOVERED 1", "RETRACTED 1", "DESTROYED 1",
        "CORRECTED 1 0 0", "LOOK 1", "HELLO",
      ] {
        reply = ann.send(command, limit: 1ms)
        expect reply.starts_with("COOKIE ") and not reply.contains(ann.cookie)
      }
    }

    expect stored_rows("entries").size == 4 and ann.receive(65s) == update
  })
}

test "an impostor can't move a subscription, or acknowledge its update" {
  with_server(() => {
    ann = connect("ann")
    update = ann.send("AT 1 0 0")
    impostor = each(
      Phone { ..ann, socket: "victim" },
      Phone { ..connect("ann", socket: "victim"), token: token_of("eve") },
    )
    for command in ["AT 2 1 1", "ACK 1 0"] {
      expect not impostor.send(command, limit: 1ms).starts_with("SET")
    }

    expect ann.receive(2s) == update and impostor.receive(10s) == ""
  })
}

test "a bad command is refused, and a datagram that isn't a request is ignored" {
  with_server(() => {
    ann = connect("ann")
    expect ann.send("LISTED 7 91 0") == "ERR syntax\n"
    expect ann.send("LISTED 7 1 1".pad_end(600)) == ""
    room = 512 - "{ann.token} {ann.cookie} ".size
    expect ann.send("LISTED 7 1 1".pad_end(room + 1)) == ""
    expect ann.send("LISTED 7 2 2".pad_end(room)) == "OK LISTED 7\n"
    expect exchange("broker", "ERR taken LISTED 4000000000\n") == ""
  })
}
