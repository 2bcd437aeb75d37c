// Which reports are confirmed and saved, and which are refused.
import tasks
import server/scenarios {
  checkpoint, power_loss, send_sigterm, set_disk_fault, start, stored_rows, wait,
}
import ./rig { connect, with_server }

with scenarios

test "a confirmed listing survives a power failure" {
  with_server(() => {
    expect connect("ann").send("LISTED 7 51.5 -0.12") == "OK LISTED 7\n"
    power_loss()
    start([])
    ann = connect("ann")
    expect ann.send("LISTED 7 51.5 -0.13") == "ERR taken LISTED 7\n"
    expect ann.send("LISTED 7 51.50 -0.12") == "OK LISTED 7\n"
  })
}

test "a refusal names the report and the reason" {
  with_server(() => {
    ann = connect("ann")
    expect ann.send("RECOVERED 7") == "ERR unknown RECOVERED 7\n"
    expect ann.send("LISTED 7 1 1") == "OK LISTED 7\n"
    expect ann.send("RECOVERED 7") == "OK RECOVERED 7\n"
    expect ann.send("DESTROYED 7") == "OK DESTROYED 7\n"
    expect connect("bob").send("RECOVERED 7") == "ERR gone RECOVERED 7\n"
  })
}

test "a report needs the present count, or a lower one if it's already so, and its reply has it" {
  with_server(() => {
    (ann, bob) = (connect("ann"), connect("bob"))
    expect ann.send("RECOVERED 7 1") == "ERR unknown RECOVERED 7 1\n"
    expect ann.send("LISTED 7 1 1") == "OK LISTED 7\n"
    for report in ["RECOVERED 7", "DESTROYED 7"] {
      expect ann.send("{report} 1") == "ERR changed {report} 1\n"
      expect ann.send("{report} 0") == "OK {report}\n"
      expect ann.send("{report} 1") == "OK {report} 1\n"
      expect ann.send("{report} 5") == "ERR changed {report} 5\n"
    }

    expect ann.send("RECOVERED 7 1") == "OK RECOVERED 7 1\n"
    expect ann.send("RECOVERED 7 2") == "ERR gone RECOVERED 7 2\n"
    expect bob.send("RECOVERED 7 2") == "ERR gone RECOVERED 7 2\n"
    expect stored_rows("entries").size == 3
  })
}

test "listing a destroyed mark again is refused, and other repeats are confirmed" {
  with_server(() => {
    cy = connect("cy")
    expect cy.send("LISTED 1 51.5 -0.12") == "OK LISTED 1\n"
    expect cy.send("LISTED 3 51.51 -0.12") == "OK LISTED 3\n"
    expect cy.send("DESTROYED 3") == "OK DESTROYED 3\n"
    expect cy.send("LISTED 3 51.51 -0.12") == "ERR gone LISTED 3\n"
    expect cy.send("LISTED 3 51.52 -0.12") == "ERR taken LISTED 3\n"
    expect cy.send("DESTROYED 3") == "OK DESTROYED 3\n"
    expect cy.send("LISTED 1 51.5 -0.12") == "OK LISTED 1\n"
  })
}

test "of hunters who list one number at once in different places, just one succeeds" {
  with_server(() => {
    phones = ["ann", "bob", "cy"].map(name => connect(name))
    replies = simulate(only: [], () => tasks.map_index(3, i => phones[i].send("LISTED 7 {i} 0")))
    expect replies.sorted() == ["ERR taken LISTED 7\n", "ERR taken LISTED 7\n", "OK LISTED 7\n"]
  })
}

test "a report that can't be saved isn't confirmed" {
  with_server(() => {
    ann = connect("ann")
    set_disk_fault(:full)
    expect ann.send("LISTED 7 1 1") == "ERR retry LISTED 7\n"
    set_disk_fault(:ok)
    expect ann.send("LISTED 7 2 2") == "OK LISTED 7\n"
  })
}

test "a shutdown waits for a report that's being saved" {
  with_server(() => {
    ann = connect("ann")
    since = checkpoint()
    set_disk_fault(:slow(1s))
    (reply, _) = tasks.all(
      () => ann.send("LISTED 7 1 1", limit: 10s),
      () => {
        wait(100ms)
        send_sigterm()
      },
    )
    expect reply == "OK LISTED 7\n"
    expect since.exit_codes() == [0]
  })
}
