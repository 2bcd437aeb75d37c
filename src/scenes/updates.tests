// What subscribers are sent, how often, and for how long.
import tasks
import server/scenarios { wait }
import ./rig { connect, crowd, list_row, listings, numbers_in, with_long_row, with_server }

with scenarios

// ## Lost datagrams

test "an update is sent again, less and less often, until it's acknowledged" {
  with_server(() => {
    ann = connect("ann")
    update = ann.send("AT 2 0 0")
    expect ann.send("ACK {each("1 0", "2 1", "3 0")}", limit: 1ms) == ""
    for delay in [1s, 2s, 4s, 8s, 16s, 32s, 64s, 64s] {
      expect ann.receive(delay - 500ms) == ""
      expect ann.receive(1s) == update
    }

    ann.acknowledge(update)
    expect ann.receive(2m) == ""
  })
}

test "updates follow a hunter to a new address, and a delayed position can't pull them back" {
  with_server(() => {
    wifi = connect("ann", socket: "wifi")
    mobile = connect("ann", socket: "mobile")
    _ = wifi.check_in("1 0 0")
    update = mobile.send("AT 3 0 0")
    expect wifi.send("AT 2 0 0") == "STALE 3\n"
    expect mobile.receive(2s) == update
    expect wifi.receive(10s) == ""
  })
}

// ## Copies

test "a subscription lasts half an hour from the latest check-in, and others' lapses don't end it" {
  with_server(() => {
    list_row()
    (ann, bob) = (connect("ann"), connect("bob"))
    _ = ann.check_in("1 0 0")
    _ = bob.check_in("1 0 0")
    wait(15m)
    _ = connect("ann").check_in("2 0 0")
    wait(29m)
    cy = connect("cy")
    expect cy.send("DESTROYED 1") == "OK DESTROYED 1\n"
    update = ann.receive()
    ann.with_new_cookie().acknowledge(update)
    expect update.ends_with("REPORT 5 DESTROYED 1\n") and bob.receive() == ""
    wait(1m)
    expect cy.send("DESTROYED 2") == "OK DESTROYED 2\n"
    expect ann.receive() == ""
  })
}

// Each sweep has to end them all. If it only ended one, most would be left a second later.
test "a crowd's subscriptions all end when their half hour is up, and not before" {
  with_long_row(() => {
    phones = crowd.map(name => connect(name))
    began = Clock.monotonic()
    updates = tasks.map(phones, phone => phone.send("AT 1 0 0"))
    for i, update in updates {
      expect numbers_in(update) == [11, 12, 13, 14, 15]
      phones[i].acknowledge(update)
    }

    (later, is_subscribed) = each((30m + 1s, false), (30m - 1s, true))
    wait(29m, jumps: 10)
    kim = connect("kim")
    wait(began + later - Clock.monotonic())
    expect kim.send("DESTROYED 11") == "OK DESTROYED 11\n"
    for update in tasks.map(phones, phone => phone.receive(5s)) {
      expect if is_subscribed { update.ends_with("REPORT 8 DESTROYED 11\n") } else { update == "" }
    }
  })
}

test "a check-in renews a subscription, whatever is waiting to be acknowledged" {
  with_server(() => {
    (first, second) = (connect("ann"), connect("ann", socket: "new"))
    _ = first.check_in("3 51.501 -0.12")
    waiting = each(1, 8, 0)
    replies = connect("kim").send_burst(listings(4, waiting, "51.501 -0.12"))
    expect replies.all(reply => reply.starts_with("OK "))

    wait(20m, jumps: 10)
    ann = each(first, second).with_new_cookie()
    _ = ann.check_in("4 51.501 -0.12")
    wait(20m, jumps: 10)
    kim = connect("kim")
    expect kim.send("LISTED 4 51.501 -0.12") == "OK LISTED 4\n"
    expect kim.send("DESTROYED 4") == "OK DESTROYED 4\n"
    wait(1s)
    expect ann.drain().ends_with(" DESTROYED 4\n")
  })
}

test "nothing but an accepted check-in renews a subscription" {
  with_server(() => {
    list_row()
    var ann = connect("ann")
    _ = ann.send("AT 1 0 0")
    wait(20m, jumps: 10)
    ann = ann.with_new_cookie()
    for command in ["AT 1 0 0", "ACK 1 0", "RECOVERED 1", "LOOK 2"] { _ = ann.send(command) }
    wait(10m + 1s, jumps: 10)
    _ = ann.drain()
    expect connect("cy").send("DESTROYED 2") == "OK DESTROYED 2\n" and ann.receive(2m) == ""
  })
}

test "each kind of report is copied to the hunters whose sets it touches, and no others" {
  with_server(() => {
    list_row()
    (ann, bob, cy) = (connect("ann"), connect("bob"), connect("cy"))
    expect numbers_in(ann.check_in("1 0 0")) == [1, 2]
    expect numbers_in(bob.check_in("1 0 0.005")) == [4, 3]

    expect cy.send("RECOVERED 1") == "OK RECOVERED 1\n"
    expect ann.take_push()
      == "SET 1 1 222\nMARK 1 0 0.001 111\nMARK 2 0 0.002 223\nREPORT 5 RECOVERED 1\n"

    expect cy.send("DESTROYED 1") == "OK DESTROYED 1\n"
    expect ann.take_push()
      == "SET 1 2 333\nMARK 2 0 0.002 223\nMARK 3 0 0.003 334\nREPORT 6 DESTROYED 1\n"

    expect cy.send("LISTED 9 0 -0.001") == "OK LISTED 9\n"
    expect ann.take_push()
      == "SET 1 3 111\nMARK 9 0 -0.001 111\nMARK 2 0 0.002 223\nREPORT 7 LISTED 9 0 -0.001\n"

    expect cy.send("LISTED 9 0 -0.001") == "OK LISTED 9\n"
    expect ann.receive(5s) == "" and bob.receive() == ""
  })
}

test "a new mark just outside a set narrows its radius, and isn't copied" {
  with_server(() => {
    list_row()
    ann = connect("ann")
    _ = ann.check_in("1 0 0")
    expect connect("cy").send("LISTED 9 0 -0.003") == "OK LISTED 9\n"
    expect ann.take_push() == "SET 1 1 55\nMARK 1 0 0.001 111\nMARK 2 0 0.002 223\n"
  })
}

// Ten marks on one spot fill the set and its runners-up, so the horizon is at the set itself.
test "a new mark exactly on the horizon wins a tie by its number, or loses it" {
  with_server(() => {
    (ann, cy) = (connect("ann"), connect("cy"))
    for i in 10..20 { expect cy.send("LISTED {i} 0 0.001") == "OK LISTED {i}\n" }
    expect numbers_in(ann.check_in("1 0 0")) == [10, 11]

    longitude = each("0.001", "-0.001")
    expect cy.send("LISTED 20 0 {longitude}") == "OK LISTED 20\n"
    expect ann.receive() == ""
    expect cy.send("LISTED 9 0 {longitude}") == "OK LISTED 9\n"
    expect ann.take_push()
      == "SET 1 1 0\nMARK 9 0 {longitude} 111\nMARK 10 0 0.001 111\nREPORT 12 LISTED 9 0 {longitude}\n"
  })
}

test "a copy that was lost comes with the next update" {
  with_server(() => {
    list_row()
    ann = connect("ann")
    first = ann.check_in("1 0 0")
    expect connect("cy").send("DESTROYED 1") == "OK DESTROYED 1\n"
    _ = ann.receive()
    ann.acknowledge(first)
    expect ann.check_in("2 50 50").ends_with("REPORT 5 DESTROYED 1\n")
    expect not ann.check_in("3 50 50").contains("REPORT")
  })
}

// Each new mark is nearer than the last, so every report touches the set.
test "a hunter who falls too far behind is told how many copies they missed, and gets the rest" {
  with_server(() => {
    (ann, kim) = (connect("ann"), connect("kim"))
    _ = ann.check_in("1 0 0")
    missed = each(0, 1, 3)
    for i in 1..=256 + missed {
      expect kim.send("LISTED {i} 0 0.{(300 - i).zero_pad(5)}") == "OK LISTED {i}\n"
    }

    // A new socket has none of the updates that she ignored.
    phone = connect("ann", socket: "new")
    var update = phone.send("AT 2 0 0"), copies = List<Text>()
    while update != "" {
      expect update.lines().filter(line => line.starts_with("MISSED")).join("")
        == if missed == 0 { "" } else { "MISSED {missed}" }
      for line in update.lines() {
        if line.words().list() is ["REPORT", number, ..] { copies.push(number) }
      }

      phone.acknowledge(update)
      update = phone.receive()
    }

    expect copies == List.filled_by(256, i => "{missed + i + 1}")
  })
}
