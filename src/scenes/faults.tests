// Requests that race, and disks, tasks and power that fail.
import tasks
import server/scenarios { checkpoint, power_loss, set_disk_fault, start, stored_rows, wait }
import ./rig { connect, list_row, numbers_in, with_server }

with scenarios

test "a report and a check-in at the same time leave the right set, with a copy if it changed" {
  with_server(() => {
    list_row()
    (ann, bob, cy) = (connect("ann"), connect("bob"), connect("cy"))
    (first, destroyed, listed) = simulate(
      only: [],
      () => tasks.all(
        () => ann.send("AT 1 0 0"),
        () => bob.send("DESTROYED 1"),
        () => cy.send("LISTED 9 0 0.0015"),
      ),
    )
    expect destroyed == "OK DESTROYED 1\n" and listed == "OK LISTED 9\n"

    // Nothing has been acknowledged, so the latest update is sent again.
    var latest = ann.receive(2s)
    for _ in 0..2 { latest = ann.receive(10s) }
    expect numbers_in(latest) == [9, 2]
    expect latest.contains("DESTROYED 1") == numbers_in(first).has(1)
    expect latest.contains("LISTED 9") == not numbers_in(first).has(9)
  })
}

test "whatever fails, a confirmed report is kept, and one that's sent again counts once" {
  with_server(() => {
    list_row()
    cy = connect("cy")
    reply = simulate(() => cy.send("DESTROYED 1"))
    wait(1s)

    set = numbers_in(connect("ann").check_in("1 0 0"))
    expect set == [2, 3] or (set == [1, 2] and reply != "OK DESTROYED 1\n")

    // The first reply may still be on its way to the old socket.
    expect connect("cy", socket: "new").send("DESTROYED 1") == "OK DESTROYED 1\n"
    power_loss()
    start([])
    bob = connect("bob")
    expect numbers_in(bob.check_in("1 0 0")) == [2, 3]
    expect bob.send("RECOVERED 2") == "OK RECOVERED 2\n"
    expect bob.take_push().ends_with("REPORT 6 RECOVERED 2\n")
  })
}

test "of reports that are sent at once with one edition, just one is taken" {
  with_server(() => {
    list_row()
    phones = ["kim", "lee", "ann"].map(name => connect(name))
    commands = ["CORRECTED 1 1 1", "CORRECTED 1 2 2", "DESTROYED 1"]
    replies = simulate(only: [], () => tasks.map_index(3, i => phones[i].send(commands[i])))
    winner = replies.find_where(reply => reply.starts_with("OK ")) else panic("none was taken")
    expect replies.count(reply => reply.starts_with("ERR changed ")) == 2
    outcomes = ["1 1 STANDING", "2 2 STANDING", "0 0.001 DESTROYED"]
    expect phones[2].send("LOOK 1") == "INFO 1 {outcomes[winner]} 1 UNFOUND 0\n"
  })
}

test "whatever fails, a confirmed correction or retraction is kept, and counts once" {
  with_server(() => {
    list_row()
    kim = connect("kim")
    (mistake, remedy, info) = each(
      ("DESTROYED 1", "CORRECTED 1 0 0 1", "INFO 1 0 0 STANDING 2 UNFOUND 0\n"),
      ("RECOVERED 1", "RETRACTED 1 1", "INFO 1 0 0.001 STANDING 0 UNFOUND 2\n"),
    )
    expect kim.send(mistake) == "OK {mistake}\n"
    reply = simulate(() => kim.send(remedy))
    wait(1s)
    power_loss()
    start([])

    phone = connect("kim", socket: "new")
    if reply.starts_with("OK ") { expect phone.send("LOOK 1") == info }
    expect phone.send(remedy).starts_with("OK ")
    expect phone.send(mistake) == "ERR changed {mistake}\n"
    expect phone.send("LOOK 1") == info and numbers_in(phone.check_in("1 0 0")) == [1, 2]
  })
}

test "a report that's saved though its request was stopped still reaches the sets it touches" {
  with_server(() => {
    list_row()
    (ann, cy) = (connect("ann"), connect("cy"))
    _ = ann.check_in("1 0 0")

    // Nobody sends anything more, so only the sweep can find it.
    reply = simulate(replay: "task_panic(Disk.sync_yielding, 1)", () => cy.send("DESTROYED 1"))
    expect reply == ""
    expect ann.receive()
      == "SET 1 1 333\nMARK 2 0 0.002 223\nMARK 3 0 0.003 334\nREPORT 5 DESTROYED 1\n"
  })
}

test "a set takes in a report that a lookup has shown, though the report's request was stopped" {
  with_server(() => {
    list_row()
    (ann, cy) = (connect("ann"), connect("cy"))

    // Some of these leave no time for a sweep to find it.
    wait(each(0ms, 100ms, 200ms))
    _ = simulate(
      replay: "task_panic(Disk.sync_yielding, 1)",
      () => cy.send("DESTROYED 1", limit: 20ms),
    )
    expect ann.send("LOOK 1", limit: 1ms) == "INFO 1 0 0.001 DESTROYED 1 UNFOUND 0\n"
    expect numbers_in(ann.check_in("1 0 0")) == [2, 3]
  })
}

test "whatever fails, a report is copied just if it was saved, unless the broker restarts" {
  with_server(() => {
    list_row()
    (ann, cy) = (connect("ann"), connect("cy"))
    _ = ann.check_in("1 0 0")
    since = checkpoint()
    _ = simulate(() => cy.send("DESTROYED 1"))
    is_copied = ann.receive(10s).contains("DESTROYED 1")
    is_saved = stored_rows("entries").size == 5
    has_restarted = since.output().contains("listening on")
    expect is_copied == is_saved or (is_saved and has_restarted)
  })
}

test "a report that's saved too late for a reply still reaches the sets it touches" {
  with_server(() => {
    list_row()
    (ann, cy) = (connect("ann"), connect("cy"))
    _ = ann.check_in("1 0 0")

    set_disk_fault(:slow(10s))
    expect cy.send("DESTROYED 1", limit: 20s) == ""
    expect ann.receive()
      == "SET 1 1 333\nMARK 2 0 0.002 223\nMARK 3 0 0.003 334\nREPORT 5 DESTROYED 1\n"
  })
}

test "whatever fails, a report that's been copied, or confirmed as a repeat, is kept" {
  with_server(() => {
    list_row()
    (ann, bob, cy) = (connect("ann"), connect("bob"), connect("cy"))
    _ = ann.check_in("1 0 0")
    heard = simulate(
      () => tasks.all(
        () => ann.receive(2s),
        () => bob.send("DESTROYED 1"),
        () => cy.send("DESTROYED 1"),
      )
    )
    power_loss()
    start([])

    set = numbers_in(connect("ann", socket: "new").check_in("2 0 0"))
    was_told = heard.0.contains("DESTROYED 1") or [heard.1, heard.2].has("OK DESTROYED 1\n")
    expect set == [2, 3] or (set == [1, 2] and not was_told)
  })
}

test "hunters can check in while the disk is full" {
  with_server(() => {
    list_row()
    ann = connect("ann")
    set_disk_fault(:full)
    expect ann.send("DESTROYED 1") == "ERR retry DESTROYED 1\n"
    expect numbers_in(ann.check_in("1 0 0")) == [1, 2]
  })
}
