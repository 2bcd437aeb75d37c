// Checking in, and when a position is refused.
import runtime
import server/scenarios { power_loss, start, wait }
import ./rig { connect, list_row, numbers_in, with_long_row, with_server }

with scenarios

test "a hunter is told the nearest marks, and a radius" {
  with_server(() => {
    expect connect("bob").check_in("1 0 0") == "SET 1 0 20000000\n"
    ann = connect("ann")
    list_row()
    expect ann.check_in("2 0 0") == "SET 2 0 222\nMARK 1 0 0.001 111\nMARK 2 0 0.002 223\n"
    expect numbers_in(ann.check_in("3 0 0.0019")) == [2, 1]
    expect numbers_in(ann.check_in("4 0 0.0021")) == [2, 3]
  })
}

test "a set has five marks by default, and a wider radius waits for the next check-in" {
  with_long_row(() => {
    ann = connect("ann")
    marks = "MARK 11 0 0.001 111\nMARK 12 0 0.002 223\nMARK 13 0 0.003 334\n"
      + "MARK 14 0 0.004 445\nMARK 15 0 0.005 557\n"
    expect ann.check_in("1 0 0") == "SET 1 0 389\n{marks}"
    expect connect("kim").send("DESTROYED 16") == "OK DESTROYED 16\n" and ann.receive(5s) == ""
    expect ann.check_in("2 0 0") == "SET 2 0 445\n{marks}"
  })
}

test "a found mark leaves its finder's set, and a destroyed one everyone's" {
  with_server(() => {
    list_row()
    expect connect("ann").send("RECOVERED 1") == "OK RECOVERED 1\n"
    expect connect("cy").send("DESTROYED 2") == "OK DESTROYED 2\n"
    if each(false, true) {
      power_loss()
      start([])
    }

    expect connect("cy").send("LISTED 2 0 0.002") == "ERR gone LISTED 2\n"
    expect numbers_in(connect("ann").check_in("1 0 0")) == [3, 4]
    expect numbers_in(connect("bob").check_in("1 0 0")) == [1, 3]
  })
}

test "a delayed or repeated position is refused" {
  with_server(() => {
    ann = connect("ann")
    expect ann.check_in("9 0 0").starts_with("SET 9 ")
    expect ann.send("AT {each(0, 8, 9)} 1 1") == "STALE 9\n"
    expect connect("bob").check_in("1 0 0").starts_with("SET 1 ")
  })
}

test "a position number may be up to 9223372036854775807, and then every other is stale" {
  with_long_row(() => {
    bob = connect("bob")
    expect bob.send("AT 9223372036854775808 0 0") == "ERR syntax\n"
    expect bob.check_in("9223372036854775807 0 0").starts_with("SET 9223372036854775807 0 ")
    expect bob.send("AT 1 0 0") == "STALE 9223372036854775807\n"
  })
}

test "a delayed position is refused whichever cookie it has, even once the subscription has lapsed" {
  with_server(() => {
    wait(4m)
    earlier = connect("ann")
    wait(2m)
    later = earlier.with_new_cookie()
    expect each(earlier, later).check_in("9 0 0").starts_with("SET 9 ")
    expect each(earlier, later).send("AT 8 1 1") == "STALE 9\n"
    wait(1h, jumps: 10)
    expect later.with_new_cookie().send("AT 8 1 1") == "STALE 9\n"
  })
}

test "a position that's delayed across a restart is refused" {
  with_server(() => {
    ann = connect("ann")
    expect ann.check_in("9 0 0").starts_with("SET 9 ")
    power_loss()
    start([])
    expect ann.send("AT 8 1 1").starts_with("COOKIE ")
  })
}

test "a hunter who checks in too often is told to wait, and others aren't" {
  with_server(() => {
    (ann, bob) = (connect("ann"), connect("bob"))
    for position in 1..=20 { _ = ann.send("AT {position} 0 0", limit: 1ms) }
    expect ann.send("AT 21 0 0", limit: 1ms) == "ERR busy\n"
    expect bob.check_in("1 0 0").starts_with("SET 1 ")
    wait(200ms)
    expect ann.check_in("21 0 0").starts_with("SET 21 ")
  })
}

test "with no room for a subscriber, a check-in does nothing, and subscribers are still served" {
  with_server(() => {
    list_row()
    (ann, bob, cy) = (connect("ann"), connect("bob"), connect("cy"))
    _ = ann.check_in("1 0 0")
    runtime.simulate_memory_shortage(true)
    expect bob.send("AT 1 0 0") == "ERR retry\n" and bob.receive(5s) == ""
    expect numbers_in(ann.check_in("2 0 0.005")) == [4, 3]

    runtime.simulate_memory_shortage(false)
    expect cy.send("DESTROYED 1") == "OK DESTROYED 1\n" and bob.receive(5s) == ""
    expect numbers_in(bob.check_in("1 0 0")) == [2, 3]
  })
}

test "a lapsed hunter who finds no room is still told of a stale position" {
  with_server(() => {
    _ = connect("ann").check_in("5 0 0")
    wait(31m, jumps: 10)
    ann = connect("ann")
    runtime.simulate_memory_shortage(true)
    ann.expect_replies([("AT 6 0 0", "ERR retry"), ("AT 5 0 0", "STALE 5")])
  })
}
