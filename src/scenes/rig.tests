// Runs the real main on a simulated network, disk and clock, for the scenes in this folder.
import tasks
import server/scenarios { udp_connect_to, write_bytes }
import ../main

// ## The broker

pub fn token_of(name: Str) -> Text { "secret-token-of-{name}" }

pub const crowd = List.filled_by(20, i => "walker{i}")
pub const anns_keeper_token = "keeper-token-of-ann"

// Only kim and lee are keepers, and ann when she uses her second token.
fn file_of_hunters() -> Text {
  named: List<(Text, Int)> = [("ann", 0), ("bob", 0), ("cy", 0), ("kim", 1), ("lee", 1 << 30)]
  lines = (named + crowd.map(name => (name, 0))).map(
    ((name, number)) => "{name} {number} {token_of(name)}\n"
  )
  lines.join("") + "ann 1 {anns_keeper_token}\n"
}

pub fn with_server(data: [(Str, [u8])] = [], options: [Str] = ["--nearest", "2"], scenario: fn()) {
  hunters = file_of_hunters()
  scenarios.run(
    main.main,
    settings: ["--listen", "127.0.0.1:8090", "--hunters", "hunters"] + options,
    files: [("hunters", hunters.bytes)] + data,
    scenario,
  )
}

// Sets have their default size, and marks 11 to 17 are in a row from 0 0.001 to 0 0.007.
pub fn with_long_row(scenario: fn()) {
  with_server(options: [], () => {
    kim = connect("kim")
    for i in 1..=7 {
      expect kim.send("LISTED 1{i} 0 0.00{i}") == "OK LISTED 1{i}\n"
    }

    scenario()
  })
}

// Marks 1 to 4 are in a row along the equator, where a thousandth of a degree is 111.3 m.
pub fn list_row() {
  cy = connect("cy")
  for i in 1..=4 { expect cy.send("LISTED {i} 0 0.00{i}") == "OK LISTED {i}\n" }
}

// ## Phones

// Sends a datagram, unless it's empty, and returns the next one that arrives in time.
pub fn exchange(socket: Str, text: Str, limit: Duration = 2s) -> Text {
  udp_connect_to(socket, 8090)
  write_bytes(socket, text, limit).bytes().utf8_lossy()
}

// Each socket has an address of its own.
pub data Phone { socket: Text, token: Text, cookie: Text }

fn fetch_cookie(socket: Str, token: Str) -> Text {
  reply = exchange(socket, "{token} - HELLO")
  reply.trim().strip_prefix("COOKIE ") else panic("a request with no cookie is challenged")
}

pub fn connect(name: Str, socket: Str = "") -> Phone {
  (address, token) = ("{name} {socket}", token_of(name))
  Phone { socket: address, token, cookie: fetch_cookie(address, token) }
}

pub fn Phone.send(self, command: Str, limit: Duration = 2s) -> Text {
  exchange(@socket, "{@token} {@cookie} {command}", limit)
}

pub fn Phone.receive(self, limit: Duration = 500ms) -> Text { exchange(@socket, "", limit) }

// Throws away whatever has arrived, and returns the last of it.
pub fn Phone.drain(self) -> Text {
  var latest = ""
  loop {
    datagram = @receive(1ms)
    if datagram == "" { return latest }
    latest = datagram
  }
}

pub fn Phone.with_new_cookie(self) -> Phone {
  _ = @drain()
  Phone { ..self, cookie: fetch_cookie(@socket, @token) }
}

pub fn Phone.acknowledge(self, update: Str) {
  ["SET", position, revision, ..] = update.words().list() else panic("not an update: {update}")
  expect @send("ACK {position} {revision}", limit: 1ms) == ""
}

// Returns the update, once it has been acknowledged.
pub fn Phone.check_in(self, position_and_place: Str) -> Text {
  update = @send("AT {position_and_place}")
  @acknowledge(update)
  update
}

pub fn Phone.take_push(self) -> Text {
  update = @receive()
  @acknowledge(update)
  update
}

// Sends each command in turn, and checks its reply.
pub fn Phone.expect_replies(self, exchanges: [(Str, Str)]) {
  for (command, reply) in exchanges { expect @send(command) == "{reply}\n" }
}

// Sends the commands 100 in an instant, so that none overflows the socket, and returns the replies
// in any order.
pub fn Phone.send_burst(self, commands: [Text]) -> List<Text> {
  tasks.map(commands, max_tasks: 100, command => @send(command))
}

// ## Commands and updates

pub fn listings(first: Int, count: Int, place: Str) -> List<Text> {
  List.filled_by(count, i => "LISTED {first + i} {place}")
}

pub fn numbers_in(update: Str) -> List<Int> {
  update.lines().filter_map(line => (try (try line.strip_prefix("MARK ")).words().first()).to_int())
}

// Returns the lines that follow the radius.
pub fn body_of(update: Str) -> List<Text> { update.lines()[1..].map(line => Text(line)) }
