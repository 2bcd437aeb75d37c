// These tests run the real main on a simulated network, disk and clock.
import tasks
import server/scenarios {
  checkpoint, power_loss, send_sigterm, set_disk_fault, start, udp_connect_to, wait, write_bytes,
}

with scenarios

fn with_server(scenario: fn()) {
  scenarios.run(main, settings: ["--listen", "127.0.0.1:8090"], scenario)
}

// Sends a datagram, unless it's empty, and returns the next one that arrives in time.
fn send(socket: Str, text: Str, limit: Duration = 2s) -> Text {
  udp_connect_to(socket, 8090)
  write_bytes(socket, text, limit).bytes().utf8_lossy()
}

test "a confirmed listing survives a power failure" {
  with_server(() => {
    expect send("ann", "LISTED 7 51.5 -0.12") == "OK LISTED 7\n"
    power_loss()
    start([])
    expect send("ann", "LISTED 7 51.5 -0.13") == "ERR taken LISTED 7\n"
    expect send("ann", "LISTED 7 51.50 -0.12") == "OK LISTED 7\n"
  })
}

test "a report that can't be saved isn't confirmed" {
  with_server(() => {
    set_disk_fault(:full)
    expect send("ann", "LISTED 7 1 1") == "ERR retry LISTED 7\n"
    set_disk_fault(:ok)
    expect send("ann", "LISTED 7 2 2") == "OK LISTED 7\n"
  })
}

test "a shutdown waits for a report that's being saved" {
  with_server(() => {
    since = checkpoint()
    set_disk_fault(:slow(1s))
    (reply, _) = tasks.all(
      () => send("ann", "LISTED 7 1 1", limit: 10s),
      () => {
        wait(100ms)
        send_sigterm()
      },
    )
    expect reply == "OK LISTED 7\n"
    expect since.exit_codes() == [0]
  })
}
