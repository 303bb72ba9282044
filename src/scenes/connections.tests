// What holds for any connection: how requests are read, and how long a client may take.
import random
import server/scenarios { wait, write_bytes }
import ../samples { described }
import ./steps {
  exchange, first_list, is_error, list, receive, reconnect, send, with_saved_search, with_server,
  with_two_ports,
}

with scenarios

// ## Lines

test "blank lines are ignored, and a request may arrive in parts with notices between" {
  with_server(() => {
    expect exchange("cy", "\r\n \nSUBSCRIBE min:price\r\nSH") == ["OK 0 0"]
    _ = list("ann", "a", 500, 100)
    expect receive("cy") == ["NOTICE 1 1", "ARRIVED {described("a", 500, 100)}"]
    expect send("cy", "OW") == ["OK 1 1", "HOME {described("a", 500, 100)}"]
  })
}

test "a line that isn't a command closes the connection, and the lines after it aren't run" {
  with_server(() => {
    reply = write_bytes("ann", "HELLO\nLIST {described("a", 500, 100)}\n", 1s)
    expect reply.bytes() == "ERR unknown there's no such command\n" and reply.is_closed()
    reconnect("ann")
    expect list("ann", "a", 500, 100) == ["OK 1"]
  })
}

test "a line of over 4,096 bytes closes the connection" {
  with_server(() => {
    expect send("stranger", "x".repeat(5_000)) == ["BYE too_long"]
    expect send("cy", "SUBSCRIBE min:price".pad_end(4_096)) == ["OK 0 0"]
    expect send("cy", "SHOW".pad_end(4_097)) == ["BYE too_long"]
  })
}

// ## Time limits

test "a request has 30 seconds to arrive, even from a subscriber" {
  with_server(() => {
    expect exchange("cy", "SUBSCRIBE min:price\nSH") == ["OK 0 0"]
    wait(25s)
    expect not write_bytes("cy", "", 1s).is_closed()
    wait(5s)
    expect write_bytes("cy", "", 1s).is_closed()
  })
}

test "a subscriber may stay silent for days, and another client may not" {
  with_server(() => {
    expect send("cy", "SUBSCRIBE min:price") == ["OK 0 0"]
    wait(72h, jumps: 10)
    expect receive("ann") == ["BYE idle"]
    reconnect("ann")
    _ = list("ann", "a", 500, 100)
    expect receive("cy") == ["NOTICE 1 1", "ARRIVED {described("a", 500, 100)}"]
  })
}

test "a buyer who unsubscribes has 10 minutes again" {
  with_server(() => {
    expect exchange("cy", "SUBSCRIBE min:price\nUNSUBSCRIBE\n") == ["OK 0 0", "OK"]
    wait(9m)
    expect receive("cy") == []
    wait(2m)
    expect receive("cy") == ["BYE idle"]
  })
}

test "both ports have the time limits" {
  with_two_ports(() => {
    expect send("subscriber", "SUBSCRIBE min:price") == ["OK 0 0"]
    expect is_error(send("cy", "SHOW"), "not_subscribed")
    for slow in ["bob", "di"] { expect exchange(slow, "S") == [] }
    wait(24s)
    for slow in ["bob", "di"] { expect receive(slow) == [] }
    wait(6s)
    for slow in ["bob", "di"] { expect receive(slow) == ["BYE idle"] }

    wait(9m)
    for silent in ["ann", "cy"] { expect receive(silent) == [] }
    wait(1m)
    for silent in ["ann", "cy"] { expect receive(silent) == ["BYE idle"] }
    expect send("subscriber", "SHOW") == ["OK 0 0"]
  })
}

// ## Requests that aren't UTF-8

fn send_bytes(connection: Str, request: [u8]) -> List<Text> {
  exchange(connection, concat([request, "\n"]))
}

fn is_bad_text(line: Text) -> Bool { is_error([line], "bad_text") and line.contains("UTF-8") }

test "an address in Latin-1 is rejected, and the agent's next request still runs" {
  with_two_ports(() => {
    _ = list("ann", "a", 300, 100)
    facts = described("b", 400, 200).trim_suffix("1 Elm St")
    replies = send_bytes("ann", concat(["LIST {facts}12 Pe", [0xf1], "a St\nSOLD a"]))
    expect replies is [error, "OK 2"] and is_bad_text(error)
    expect send("ann", "LIST {facts}12 Peña St") == ["OK 3"]
    homes: List<Text> = ["OK 3 1", "HOME {facts}12 Peña St"]
    expect send("cy", "SUBSCRIBE min:price") == homes

    for text in ["SUBSCRIBE max:area not:", "SOLD "] {
      expect send_bytes("cy", concat([text, [0xff]])) is [line] and is_bad_text(line)
    }

    expect send("cy", "SHOW") == homes
    reply = write_bytes("cy", concat(["HELLO ", [0xff], "\n"]), 1s)
    expect reply.bytes() == "ERR unknown there's no such command\n" and reply.is_closed()
  })
}

// Whatever text is around it, none of these can be part of UTF-8.
const bad_sequences: List<List<u8>> = [
  [0xf1],                    // Latin-1
  [0x80],                    // a continuation of nothing
  [0xe2, 0x82],              // cut short
  [0xc0, 0xa0],              // an overlong space
  [0xed, 0xa0, 0x80],        // a surrogate
  [0xf4, 0x90, 0x80, 0x80],  // past the last character
]

test "bad bytes in any request change nothing, and close the connection just if in its first word" (
  seed: u32,
) {
  with_saved_search(key => {
    var rng = random.new(seed)
    requests: List<Text> = [
      "AGENT 0123456789abcdef-bob",
      "LIST {described("f", 1, 999)}",
      "PRICE a 1",
      "SOLD a",
      "WITHDRAW a",
      "SUBSCRIBE max:area",
      "SHOW ",
      "UNSUBSCRIBE ",
      "SAVE max:area",
      "RESUME {key}",
      "SEEN 5",
      "FORGET {key}",
    ]

    // Ann is signed in and bob isn't. Cy is subscribed and di isn't.
    client = ["ann", "bob", "cy", "di"][rng.below(4)]
    for i, request in requests {
      bad = bad_sequences[rng.below(bad_sequences.size)]
      spaced = request.replace(" ", [" ", "\t", "  "][rng.below(3)]).into_bytes()
      (indent, command_size) = (" ".repeat(rng.below(2)), request.cut(' ').0.size)

      late = rng.between(command_size + 1, spaced.size)
      reply = send_bytes(client, concat([indent, spaced[..late], bad, spaced[late..]]))
      expect reply is [line] and is_bad_text(line)

      early = rng.between(0, command_size)
      other = write_bytes("stranger{i}", concat([spaced[..early], bad, spaced[early..], "\n"]), 1s)
      expect other.bytes() == "ERR unknown there's no such command\n" and other.is_closed()
    }

    expect is_error(send("bob", "SOLD a"), "not_agent")
    expect is_error(send("di", "SHOW"), "not_subscribed")
    expect send("cy", "SHOW")[1..] == first_list() and send("cy", "SEEN 5") == ["OK 5"]
    expect send("ann", "SOLD a") == ["OK 6"]
  })
}
