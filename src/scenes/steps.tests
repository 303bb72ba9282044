// What the scenes in this folder share. A scene is a test that runs the real main on a simulated
// network, disk and clock. Ann and bob are agents, and cy, di and the other names are buyers.
import io
import tasks
import server/scenarios { close, connect_to, start, wait, write_bytes }
import ../main
import ../samples { described }

// ## Starting the broker

pub const agents = "AGENTS=ann:0123456789abcdef-ann,bob:0123456789abcdef-bob"

// A scene's connections go to 8090, unless `connect_to` says otherwise.
pub fn port_flags(buyers_port: Int, agents_port: Int? = none) -> Text {
  buyers = "--listen 127.0.0.1:{buyers_port}"
  if agents_port is some(port) { "{buyers} --agent-listen 127.0.0.1:{port}" } else { buyers }
}

pub fn words(flags: Str) -> List<Text> { flags.words().map(word => copy word) }

pub fn with_server(flags: List<Text> = [], scenario: fn()) {
  scenarios.run(main.main, settings: words("{agents} {port_flags(8090)}") + flags, () => {
    sign_in("ann")
    scenario()
  })
}

// The connections named ann and bob go to the agents' port, and the rest to the buyers'.
pub fn with_two_ports(flags: List<Text> = [], scenario: fn()) {
  scenarios.run(main.main, settings: words("{agents} {port_flags(8090, 7001)}") + flags, () => {
    for agent in ["ann", "bob"] { connect_to(agent, 7001) }
    sign_in("ann")
    scenario()
  })
}

pub fn start_with_two_ports(flags: List<Text> = []) {
  start(words(port_flags(8090, 7001)) + flags)
  close("ann")
  connect_to("ann", 7001)
  sign_in("ann")
}

// A scene begins with an empty data/, so name another folder to see whether the broker makes it.
pub fn has_folder(path: Path) -> Bool { scenarios.main_host().run_function(() => io.exists(path)) }

// ## Talking to it

// Returns the lines that arrive on the named connection within a second. It stays open.
pub fn exchange(connection: Str, text: [u8]) -> List<Text> {
  write_bytes(connection, text, 1s).bytes().utf8_lossy().lines().map(line => copy line)
}

pub fn send(connection: Str, request: Str) -> List<Text> { exchange(connection, "{request}\n") }
pub fn receive(connection: Str) -> List<Text> { exchange(connection, "") }

// Signs in on the connection that's named after the agent.
pub fn sign_in(agent: Str) {
  expect send(agent, "AGENT 0123456789abcdef-{agent}") == ["OK {agent}"]
}

pub fn reconnect(agent: Str) {
  close(agent)
  sign_in(agent)
}

pub fn list(agent: Str, id: Str, price: Int, area: Int) -> List<Text> {
  send(agent, "LIST {described(id, price, area)}")
}

pub fn publish(requests: [Text]) {
  for request in requests {
    expect send("ann", request) is [line] and line.starts_with("OK ")
  }
}

// Sends each connection's request at the same time, and returns their replies. The test runs many
// times, with the tasks in other orders.
pub fn race(requests: [(Text, Text)]) -> List<List<Text>> {
  simulate(only: [], () => tasks.map(requests, ((who, request)) => send(who, request)))
}

// ## Reading its lines

pub fn is_error(reply: [Text], name: Str) -> Bool {
  reply is [line] and line.starts_with("ERR {name} ")
}

// Leaves out each home's facts.
pub fn brief(lines: [Text]) -> List<Text> { lines.map(line => copy line.cut_text(" price=").0) }

pub fn is_ended(lines: [Text]) -> Bool { lines is [line] and line.starts_with("ENDED too_broad ") }

// The list that a buyer has after reading these lines.
pub fn ids_after(lines: [Text]) -> List<Text> {
  var ids = List<Text>()
  for line in lines {
    match line.words().list() {
      ["OK" | "NOTICE", _, _] => {}
      ["HOME" | "ARRIVED" | "RESURFACED", id, ..] => ids.push(id)
      ["SOLD" | "DISPLACED", id, ..] => ids.remove(ids.find(copy id) else panic("it isn't listed"))
      else => panic("an unexpected line")
    }
  }

  ids.sorted()
}

// Checks the first line of a reply to SAVE, and returns its key.
pub fn key_after(prefix: Str, reply: [Text]) -> Text {
  key = reply[0].strip_prefix("{prefix} key=") else panic("the search is saved")
  expect key.size == 32 and key.bytes.all(c => "0123456789abcdef".has(c))
  key
}

// ## A small market, and a search of it

const first_homes: List<(Text, Int, Int)> = [
  ("a", 300, 100),
  ("b", 400, 200),
  ("c", 500, 300),
  ("d", 600, 400),
  ("e", 450, 150),
]

// The list has all of them but e, which b beats.
pub fn first_list() -> List<Text> {
  first_homes[..4].map(((id, price, area)) => "HOME {described(id, price, area)}")
}

pub fn with_first_homes(flags: List<Text> = [], scenario: fn()) {
  with_two_ports(flags, () => {
    for (id, price, area) in first_homes { _ = list("ann", id, price, area) }
    scenario()
  })
}

// Ann lists the first homes, and cy saves a search at event 5. The scenario is given its key.
pub fn with_saved_search(flags: List<Text> = [], scenario: fn(Str)) {
  with_first_homes(flags, () => {
    reply = send("cy", "SAVE price<=600 min:price max:area")
    expect reply[1..] == first_list()
    scenario(key_after("OK 5 4", reply))
  })
}

pub const unknown_key = "0123456789abcdef0123456789abcdef"

// ## A buyer who stops reading

// Has cy repeat a request, and leave the replies to fill the network.
pub fn leave_unread(request: Str, count: Size) {
  _ = write_bytes("cy", "{request}\n".repeat(count), 0s)
  wait(1s)
}

// Has a buyer stop reading while a home's price is cut 400 times, and then a home that it hid is
// sold. The network only holds about 250 of the notices.
pub fn stall(terms: Str) {
  _ = list("ann", "hidden", 2_000, 100)
  long_home = described("a", 1_000, 100) + "x".repeat(190)
  _ = send("ann", "LIST {long_home}")
  expect send("cy", "SUBSCRIBE {terms}")[0] == "OK 2 1"

  cuts = List.filled_by(400, i => "PRICE a {999 - i}\n").join("")
  replies = write_bytes("ann", cuts + "SOLD a\nPRICE hidden 1999\n", 10s)  // A save takes 4 ms.
  expect replies.bytes().ends_with("OK 404\n")
}

// Returns what the buyer reads afterward.
pub fn notices_after_stall(terms: Str = "min:price", meanwhile: [Text] = []) -> List<Text> {
  stall(terms)
  for request in meanwhile { expect send("ann", request)[0].starts_with("OK ") }
  receive("cy")
}
