// These tests run the real main on a simulated network, disk and clock.
import server/scenarios { checkpoint, power_loss, send_sigterm, set_disk_fault, start, write_bytes }
import ./samples { described }

with scenarios

fn with_server(scenario: fn()) {
  scenarios.run(main, settings: ["--listen", "127.0.0.1:8090"], scenario)
}

// Returns the lines that arrive on the named connection within a second. It stays open.
fn exchange(connection: Str, text: Str) -> List<Text> {
  write_bytes(connection, text, 1s).bytes().utf8_lossy().lines().map(line => copy line)
}

fn send(connection: Str, request: Str) -> List<Text> { exchange(connection, "{request}\n") }
fn receive(connection: Str) -> List<Text> { exchange(connection, "") }

fn list(agent: Str, id: Str, price: Int, area: Int) -> List<Text> {
  send(agent, "LIST {described(id, price, area)}")
}

fn is_error(reply: [Text], name: Str) -> Bool {
  reply is [line] and line.starts_with("ERR {name} ")
}

test "a confirmed listing survives a power failure" {
  with_server(() => {
    expect list("before", "a", 500, 100) == ["OK 1"]
    power_loss()
    start([])
    expect is_error(list("after", "a", 400, 100), "exists")
    expect list("after", "b", 400, 100) == ["OK 2"]
  })
}

test "a listing that can't be saved isn't confirmed" {
  with_server(() => {
    set_disk_fault(:full)
    expect is_error(list("first", "a", 500, 100), "down")
    set_disk_fault(:ok)
    expect list("second", "a", 500, 100) == ["OK 1"]
  })
}

test "a line that isn't a command closes the connection, and the lines after it aren't run" {
  with_server(() => {
    reply = write_bytes("stranger", "HELLO\nLIST {described("a", 500, 100)}\n", 1s)
    expect reply.bytes() == "ERR unknown there's no such command\n" and reply.is_closed()
    expect list("ann", "a", 500, 100) == ["OK 1"]
  })
}

test "a line that's too long closes the connection" {
  with_server(() => {
    expect send("stranger", "x".repeat(5_000)) == ["BYE too_long"]
  })
}

test "a shutdown doesn't wait for an idle client" {
  with_server(() => {
    expect list("ann", "a", 500, 100) == ["OK 1"]
    since = checkpoint()
    send_sigterm()
    expect since.exit_codes() == [0] and checkpoint().at - since.at < 1000
    expect receive("ann") == ["BYE draining"]
  })
}
