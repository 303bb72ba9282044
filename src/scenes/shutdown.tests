// What a shutdown finishes, what it doesn't wait for, and how it says goodbye.
import tasks
import server/scenarios { checkpoint, send_sigterm, set_disk_fault, start, wait, write_bytes }
import ../samples { described }
import ./steps {
  exchange, key_after, leave_unread, list, port_flags, receive, send, stall, with_server,
  with_two_ports, words,
}

with scenarios

test "a shutdown doesn't wait for an idle agent or buyer" {
  with_server(() => {
    expect send("cy", "SUBSCRIBE min:price") == ["OK 0 0"]
    since = checkpoint()
    send_sigterm()
    expect since.exit_codes() == [0] and checkpoint().at - since.at < 1000
    expect receive("ann") == ["BYE draining"] and receive("cy") == ["BYE draining"]
  })
}

test "a shutdown says goodbye on both ports, and one port can then serve everyone" {
  with_two_ports(() => {
    expect list("ann", "a", 500, 100) == ["OK 1"]
    expect send("cy", "SUBSCRIBE min:price")[0] == "OK 1 1"
    since = checkpoint()
    send_sigterm()
    expect since.exit_codes() == [0] and checkpoint().at - since.at < 1000
    expect receive("ann") == ["BYE draining"] and receive("cy") == ["BYE draining"]

    start(words(port_flags(8090)))
    expect since.output() == "listening on 127.0.0.1:8090\n"
    expect send("di", "SUBSCRIBE min:price")[0] == "OK 1 1"
    expect exchange("di", "AGENT 0123456789abcdef-ann\nSOLD a\n")
      == ["OK ann", "OK 2", "NOTICE 2 1", "SOLD a"]
  })
}

test "a shutdown confirms each change that it saves, however many more an agent has sent" {
  with_server(() => {
    _ = list("ann", "a", 9_000, 100)
    cuts = List.filled_by(2_000, i => "PRICE a {8_999 - i}\n").join("")  // They would take 8 s.
    _ = write_bytes("ann", cuts, 10ms)
    send_sigterm()
    replies = receive("ann")

    start([])
    ["OK", event, _] = send("cy", "SUBSCRIBE min:price")[0].words().list() else panic("it's a list")
    expect replies.last_items(2) == ["OK {event}", "BYE draining"]
  })
}

fn receive_during_shutdown(connection: Str) -> List<Text> {
  (_, lines) = tasks.all(
    () => send_sigterm(),
    () => {
      _ = tasks.sleep(100ms)
      receive(connection)
    },
  )

  lines
}

test "a buyer who is catching up at a shutdown gets whole notices, and then a goodbye" {
  with_server(() => {
    stall("min:price")
    lines = receive_during_shutdown("cy")
    expect lines.last_items(2) is [line, "BYE draining"] and line.starts_with("REPRICED a ")
    expect not lines.has("NOTICE 402 1")  // The shutdown didn't wait for the last price cut.
  })
}

test "a shutdown doesn't wait for notices that need no scan either" {
  with_server(() => {
    _ = list("ann", "a", 500, 100)
    _ = send("cy", "SUBSCRIBE min:price")
    leave_unread("SHOW", 1_000)
    _ = list("ann", "twin", 500, 100)
    lines = receive_during_shutdown("cy")
    expect lines.last_items(3) == ["OK 1 1", "HOME {described("a", 500, 100)}", "BYE draining"]
  })
}

test "buyers' changes reach a slow disk 64 at a time, and a shutdown doesn't wait for the rest" {
  with_server(() => {
    key = key_after("OK 0 0", send("cy", "SAVE min:price"))
    crowd = List.filled_by(70, i => "buyer{i}")
    for buyer in crowd { _ = send(buyer, "RESUME {key}") }
    set_disk_fault(:slow(500ms))
    for buyer in crowd { _ = write_bytes(buyer, "SEEN 0\n", 0s) }
    wait(10ms)
    send_sigterm()
    replies = crowd.map(buyer => receive(buyer))
    expect replies.count(reply => reply == ["OK 0", "BYE draining"]) == 64
    expect replies.count(reply => reply == ["BYE draining"]) == 6
  })
}
