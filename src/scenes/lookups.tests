// Looking a mark up.
import tasks
import server/scenarios { set_disk_fault, stored_rows, wait }
import ./rig { connect, list_row, listings, Phone, token_of, with_server }

with scenarios

test "a lookup shows the mark, and only the asker's own find" {
  with_server(() => {
    (ann, bob) = (connect("ann"), connect("bob"))
    expect ann.send("LOOK 7") == "ERR unknown LOOK 7\n"
    expect ann.send("LISTED 7 51.50 -0.12") == "OK LISTED 7\n"
    expect ann.send("RECOVERED 7") == "OK RECOVERED 7\n"
    expect ann.send("LOOK 7") == "INFO 7 51.5 -0.12 STANDING 0 FOUND 1\n"
    expect bob.send("LOOK 7") == "INFO 7 51.5 -0.12 STANDING 0 UNFOUND 0\n"
    expect ann.send("DESTROYED 7") == "OK DESTROYED 7\n"
    expect bob.send("LOOK 7") == "INFO 7 51.5 -0.12 DESTROYED 1 UNFOUND 0\n"
    expect Phone { ..bob, token: token_of("eve") }.send("LOOK 7") == "ERR token\n"
  })
}

test "a lookup saves nothing, starts no subscription, and works while the disk is full" {
  with_server(() => {
    list_row()
    (ann, rows) = (connect("ann"), stored_rows("entries"))
    set_disk_fault(:full)
    expect ann.send("DESTROYED 1") == "ERR retry DESTROYED 1\n"
    expect ann.send("LOOK 1") == "INFO 1 0 0.001 STANDING 0 UNFOUND 0\n"
    set_disk_fault(:ok)
    expect stored_rows("entries") == rows
    expect connect("cy").send("DESTROYED 1") == "OK DESTROYED 1\n" and ann.receive(5s) == ""
  })
}

test "a lookup counts as a request, and not as a report" {
  with_server(() => {
    bob = connect("bob")
    expect bob.send_burst(List.filled(900, "LOOK 7")).all(reply => reply == "ERR unknown LOOK 7\n")
    expect bob.send_burst(listings(100, 20, "10 10")).all(reply => reply.starts_with("OK "))
    expect bob.send("LOOK 7") == "ERR unknown LOOK 7\n"
    expect bob.send_burst(List.filled(500, "LOOK 7")).has("ERR busy\n")
  })
}

test "a lookup takes in a report once it's confirmed, even as a repeat, and not before it's saved" {
  with_server(() => {
    list_row()
    (ann, bob) = (connect("ann"), connect("bob"))
    set_disk_fault(:slow(1s))
    _ = tasks.all(
      () => {
        expect bob.send("DESTROYED 1", limit: 4s) == "OK DESTROYED 1\n"
      },
      () => {
        wait(100ms)
        expect ann.send("LOOK 1") == "INFO 1 0 0.001 STANDING 0 UNFOUND 0\n"
        expect ann.send("DESTROYED 1", limit: 4s) == "OK DESTROYED 1\n"
        expect ann.send("LOOK 1") == "INFO 1 0 0.001 DESTROYED 1 UNFOUND 0\n"
      },
    )
  })
}
