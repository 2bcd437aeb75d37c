// What's kept from other hunters, the journal and the log.
import server/scenarios { checkpoint, set_disk_fault, stored_rows }
import ./rig { connect, list_row, with_server }

with scenarios

test "nothing that a hunter is sent shows where another is, or who made a report" {
  with_server(() => {
    list_row()
    (ann, bob, cy) = (connect("ann"), connect("bob"), connect("cy"))
    if each<Str?>(none, "1 0 0", "7 0 0.001", "7 50 50", "7 0 0 150") is some(secret) {
      _ = ann.check_in(secret)
    }

    reporter = each(ann, cy)

    expect bob.check_in("1 0 0") == "SET 1 0 222\nMARK 1 0 0.001 111\nMARK 2 0 0.002 223\n"
    expect bob.send("AT 0 0 0") == "STALE 1\n"
    _ = reporter.send("RECOVERED 1")
    expect bob.take_push()
      == "SET 1 1 222\nMARK 1 0 0.001 111\nMARK 2 0 0.002 223\nREPORT 5 RECOVERED 1\n"
    expect bob.send("LISTED 1 0 0") == "ERR taken LISTED 1\n"
    expect bob.send("RECOVERED 4") == "OK RECOVERED 4\n" and bob.receive(5s) == ""
  })
}

test "positions, ranges and tokens are never saved or logged, even when the disk fails" {
  with_server(() => {
    list_row()
    (ann, since, rows) = (connect("ann"), checkpoint(), stored_rows("entries"))
    _ = ann.check_in(each("1 12.3456789 0", "1 12.3456789 0 7654321"))
    set_disk_fault(:full)
    expect ann.send("RECOVERED 1") == "ERR retry RECOVERED 1\n"
    set_disk_fault(:ok)
    expect stored_rows("entries") == rows
    expect since.places_reached("can't save a report") == [:log]
    for secret in ["3456789", "7654321", ann.token, ann.cookie] {
      expect since.places_reached(secret).is_empty()
    }
  })
}
