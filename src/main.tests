// These tests run the real main on a simulated network, disk and clock.
import tasks
import server/scenarios {
  checkpoint, power_loss, send_sigterm, set_disk_fault, start, udp_connect_to, wait, write_bytes,
}

with scenarios

fn token_of(name: Str) -> Text { "secret-token-of-{name}" }

fn with_server(scenario: fn()) {
  hunters = ["ann", "bo", "cy"].map(name => "{name} 0 {token_of(name)}\n").join("")
  scenarios.run(
    main,
    settings: ["--listen", "127.0.0.1:8090", "--hunters", "hunters", "--nearest", "2"],
    files: [("hunters", hunters)],
    scenario,
  )
}

// Sends a datagram, unless it's empty, and returns the next one that arrives in time.
fn exchange(socket: Str, text: Str, limit: Duration = 2s) -> Text {
  udp_connect_to(socket, 8090)
  write_bytes(socket, text, limit).bytes().utf8_lossy()
}

// Each socket has an address of its own.
data Phone { socket: Text, token: Text, cookie: Text }

fn connect(name: Str, socket: Str = "") -> Phone {
  address = "{name} {socket}"
  reply = exchange(address, "{token_of(name)} - HELLO")
  cookie = reply.trim().strip_prefix("COOKIE ") else panic("a first request is challenged")
  Phone { socket: address, token: token_of(name), cookie }
}

fn Phone.send(self, command: Str, limit: Duration = 2s) -> Text {
  exchange(@socket, "{@token} {@cookie} {command}", limit)
}

// ## Who may send

test "a wrong token can do nothing" {
  with_server(() => {
    ann = connect("ann")
    expect Phone { ..ann, token: token_of("eve") }.send("LISTED 7 1 1") == "ERR token\n"
    expect ann.send("LISTED 7 2 2") == "OK LISTED 7\n"
  })
}

test "a request from a forged address does nothing, and gets only a small challenge" {
  with_server(() => {
    ann = connect("ann")
    reply = Phone { ..ann, socket: "victim" }.send("LISTED 7 1 1")
    expect reply.starts_with("COOKIE ") and not reply.contains(ann.cookie)
    expect exchange("victim", "x".repeat(16) + " - ".pad_end(reply.size - 16, 'x')) == reply
    expect exchange("victim", "x".repeat(16) + " - ".pad_end(reply.size - 17, 'x')) == ""
    expect ann.send("LISTED 7 2 2") == "OK LISTED 7\n"
  })
}

test "a bad command is refused, and a datagram that isn't a request is ignored" {
  with_server(() => {
    ann = connect("ann")
    expect ann.send("LISTED 7 91 0") == "ERR syntax\n"
    expect ann.send("LISTED 7 1 1".pad_end(600)) == ""
    expect exchange("broker", "ERR taken LISTED 4000000000\n") == ""
  })
}

// ## Reports

test "a confirmed listing survives a power failure" {
  with_server(() => {
    expect connect("ann").send("LISTED 7 51.5 -0.12") == "OK LISTED 7\n"
    power_loss()
    start([])
    ann = connect("ann")
    expect ann.send("LISTED 7 51.5 -0.13") == "ERR taken LISTED 7\n"
    expect ann.send("LISTED 7 51.50 -0.12") == "OK LISTED 7\n"
  })
}

test "a refusal names the report and the reason" {
  with_server(() => {
    ann = connect("ann")
    expect ann.send("RECOVERED 7") == "ERR unknown RECOVERED 7\n"
    expect ann.send("LISTED 7 1 1") == "OK LISTED 7\n"
    expect ann.send("RECOVERED 7") == "OK RECOVERED 7\n"
    expect ann.send("DESTROYED 7") == "OK DESTROYED 7\n"
    expect connect("bo").send("RECOVERED 7") == "ERR gone RECOVERED 7\n"
  })
}

test "of hunters who list one number at once in different places, just one succeeds" {
  with_server(() => {
    phones = ["ann", "bo", "cy"].map(name => connect(name))
    replies = simulate(only: [], () => tasks.map_index(3, i => phones[i].send("LISTED 7 {i} 0")))
    expect replies.sorted() == ["ERR taken LISTED 7\n", "ERR taken LISTED 7\n", "OK LISTED 7\n"]
  })
}

test "a report that can't be saved isn't confirmed" {
  with_server(() => {
    ann = connect("ann")
    set_disk_fault(:full)
    expect ann.send("LISTED 7 1 1") == "ERR retry LISTED 7\n"
    set_disk_fault(:ok)
    expect ann.send("LISTED 7 2 2") == "OK LISTED 7\n"
  })
}

test "a shutdown waits for a report that's being saved" {
  with_server(() => {
    ann = connect("ann")
    since = checkpoint()
    set_disk_fault(:slow(1s))
    (reply, _) = tasks.all(
      () => ann.send("LISTED 7 1 1", limit: 10s),
      () => {
        wait(100ms)
        send_sigterm()
      },
    )
    expect reply == "OK LISTED 7\n"
    expect since.exit_codes() == [0]
  })
}

// ## Checking in

// Marks 1 to 4 are in a row along the equator, where a thousandth of a degree is 111.3 m.
fn list_row() {
  cy = connect("cy")
  for i in 1..=4 { expect cy.send("LISTED {i} 0 0.00{i}") == "OK LISTED {i}\n" }
}

fn numbers_in(update: Str) -> List<Int> {
  update.lines().filter_map(line => (try (try line.strip_prefix("MARK ")).words().first()).to_int())
}

test "a hunter is told the nearest marks, and a radius" {
  with_server(() => {
    ann = connect("ann")
    expect ann.send("AT 1 0 0") == "SET 1 20000000\n"
    list_row()
    expect ann.send("AT 2 0 0") == "SET 2 222\nMARK 1 0 0.001 111\nMARK 2 0 0.002 223\n"
    expect numbers_in(ann.send("AT 3 0 0.0019")) == [2, 1]
    expect numbers_in(ann.send("AT 4 0 0.0021")) == [2, 3]
  })
}

test "a found mark leaves its finder's set, and a destroyed one everyone's, for good" {
  with_server(() => {
    list_row()
    expect connect("ann").send("RECOVERED 1") == "OK RECOVERED 1\n"
    expect connect("cy").send("DESTROYED 2") == "OK DESTROYED 2\n"
    if each(false, true) {
      power_loss()
      start([])
    }

    expect connect("cy").send("LISTED 2 0 0.002") == "OK LISTED 2\n"
    expect numbers_in(connect("ann").send("AT 1 0 0")) == [3, 4]
    expect numbers_in(connect("bo").send("AT 1 0 0")) == [1, 3]
  })
}

test "a delayed or repeated position is refused" {
  with_server(() => {
    ann = connect("ann")
    expect ann.send("AT 9 0 0").starts_with("SET 9 ")
    expect ann.send("AT {each(0, 8, 9)} 1 1") == "STALE 9\n"
    expect connect("bo").send("AT 1 0 0").starts_with("SET 1 ")
  })
}

test "a position that's delayed across a restart is refused" {
  with_server(() => {
    ann = connect("ann")
    expect ann.send("AT 9 0 0").starts_with("SET 9 ")
    power_loss()
    start([])
    expect ann.send("AT 8 1 1").starts_with("COOKIE ")
  })
}
