// With --agent-listen, agents and buyers each have a port that serves only their requests.
import server/scenarios { close, connect_to, write_bytes }
import ../samples { described }
import ./steps {
  exchange, ids_after, is_error, list, race, receive, send, sign_in, with_saved_search,
  with_two_ports,
}

with scenarios

test "each port serves its own requests, and an agent still has to sign in" {
  with_two_ports(() => {
    expect send("cy", "SUBSCRIBE min:price") == ["OK 0 0"]
    expect list("ann", "a", 500, 100) == ["OK 1"]
    expect receive("cy") == ["NOTICE 1 1", "ARRIVED {described("a", 500, 100)}"]
    expect exchange("cy", "SHOW\nUNSUBSCRIBE\n")
      == ["OK 1 1", "HOME {described("a", 500, 100)}", "OK"]

    expect is_error(send("bob", "SOLD a"), "not_agent")
    sign_in("bob")
    expect is_error(send("bob", "AGENT 0123456789abcdef-eve"), "bad_token")
    expect exchange("ann", "PRICE a 450\nWITHDRAW a\n") == ["OK 2", "OK 3"]
  })
}

fn expect_wrong_port(connection: Str, requests: Str) {
  reply = write_bytes(connection, requests, 1s)
  expect reply.is_closed()
  expect reply.bytes()
    == "ERR wrong_port agents and buyers each have a port, and that request is for the other one\n"
}

test "the buyers' port refuses each of an agent's requests alike, and runs nothing after it" {
  tokens = ["0123456789abcdef-ann", "0123456789abcdef-eve", "guess"]
  changes: List<Text> = ["LIST {described("b", 400, 100)}", "PRICE a 450", "SOLD a", "WITHDRAW a"]
  with_two_ports(() => {
    expect list("ann", "a", 500, 100) == ["OK 1"]
    for request in tokens.map(token => "AGENT {token}") + changes {
      expect_wrong_port("cy", "{request}\nSOLD a\nSUBSCRIBE min:price\n")
      expect send("di", "SUBSCRIBE min:price") == ["OK 1 1", "HOME {described("a", 500, 100)}"]
      expect_wrong_port("di", "{request}\nSHOW\n")
      for buyer in ["cy", "di"] { close(buyer) }
    }

    expect send("ann", "SOLD a") == ["OK 2"]
  })
}

test "the agents' port refuses each of a buyer's requests, and runs nothing after it" {
  request = each("SUBSCRIBE min:price", "SHOW", "UNSUBSCRIBE")
  with_two_ports(() => {
    expect_wrong_port("bob", "{request}\nAGENT 0123456789abcdef-bob\n")
    expect_wrong_port("ann", "{request}\nLIST {described("a", 500, 100)}\n")
    expect send("cy", "SUBSCRIBE min:price") == ["OK 0 0"]
  })
}

test "the agents' port refuses each request about a saved search" {
  with_saved_search(key => {
    requests: List<Text> = ["SAVE min:price", "RESUME {key}", "SEEN 5", "FORGET {key}"]
    for i, request in requests {
      connect_to("stray{i}", 7001)
      expect_wrong_port("stray{i}", "{request}\n")
    }

    expect send("di", "RESUME {key}") == ["OK 5 0 changes"]
  })
}

test "a malformed request gets its usual error on the wrong port" {
  with_two_ports(() => {
    expect is_error(send("cy", "AGENT"), "syntax")
    expect is_error(send("cy", "PRICE a free"), "bad_number")
    expect is_error(send("ann", "SUBSCRIBE min:pool"), "bad_measure")
    expect list("ann", "a", 500, 100) == ["OK 1"]
  })
}

test "buyers who try an agent's token while that agent sells change nothing" {
  with_two_ports(() => {
    for (id, price) in [("best", 400), ("next", 500)] { _ = list("ann", id, price, 100) }
    replies = race([
      ("ann", "SOLD best"),
      ("eve", "AGENT 0123456789abcdef-ann\nSOLD next"),
      ("cy", "SUBSCRIBE min:price"),
    ])
    expect replies[0] == ["OK 3"] and is_error(replies[1], "wrong_port")
    expect ids_after(replies[2] + receive("cy")) == ["next"]
  })
}
