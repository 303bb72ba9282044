// An agent's changes to the market, and who may make them.
import server/scenarios { power_loss, start }
import ../samples { described }
import ./steps {
  brief, exchange, is_error, list, publish, race, receive, send, sign_in, start_with_two_ports,
  with_server, with_two_ports,
}

with scenarios

test "an agent can reprice, sell and withdraw their own listings" {
  with_server(() => {
    sign_in("bob")
    expect list("ann", "a", 500, 100) == ["OK 1"]
    expect is_error(send("bob", "SOLD a"), "not_yours")
    expect is_error(send("stranger", "SOLD a"), "not_agent")
    expect send("ann", "PRICE a 450") == ["OK 2"]
    expect send("ann", "SOLD a") == ["OK 3"]
    expect is_error(send("ann", "PRICE a 400"), "missing")
    expect list("bob", "a", 500, 100) == ["OK 4"]
    expect send("bob", "WITHDRAW a") == ["OK 5"]
  })
}

test "an address is all that follows the first address=" {
  with_server(() => {
    home = described("a", 300, 100).replace("1 Elm St", "Unit 2 address=rear")
    publish(["LIST {home}"])
    expect send("cy", "SUBSCRIBE min:price") == ["OK 1 1", "HOME {home}"]
  })
}

test "a listing stays its agent's through a price change, a restart and a new token" {
  with_server(() => {
    expect list("ann", "a", 500, 100) == ["OK 1"]
    expect send("ann", "PRICE a 450") == ["OK 2"]
    power_loss()
    start(["AGENTS=ann:fedcba9876543210-new,bob:0123456789abcdef-ann"])
    expect send("old", "AGENT 0123456789abcdef-ann") == ["OK bob"]
    for request in ["PRICE a 400", "SOLD a", "WITHDRAW a"] {
      expect is_error(send("old", request), "not_yours")
    }

    expect is_error(list("old", "a", 400, 100), "exists")
    expect exchange("new", "AGENT fedcba9876543210-new\nSOLD a\n") == ["OK ann", "OK 3"]
  })
}

test "when two agents list the same home at once, only one succeeds" {
  with_server(() => {
    sign_in("bob")
    listing = "LIST {described("a", 5, 1)}"
    replies = race([("ann", listing), ("bob", listing)])
    expect replies.has(["OK 1"]) and replies.any(reply => is_error(reply, "exists"))
  })
}

test "each change in a batch has its own reply and notice, and survives a kill" {
  with_two_ports(() => {
    expect send("cy", "SUBSCRIBE min:price max:area") == ["OK 0 0"]
    listings = "LIST {described("a", 300, 100)}\nLIST {described("b", 250, 200)}"
    expect send("ann", "{listings}\nSOLD z\nPRICE b 350\nSOLD b")
      == ["OK 1", "OK 2", "ERR missing no available home has that id", "OK 3", "OK 4"]
    expect brief(receive("cy")) == [
      "NOTICE 1 1",
      "ARRIVED a",
      "NOTICE 2 2",
      "ARRIVED b",
      "DISPLACED a by=b",
      "NOTICE 3 2",
      "REPRICED b",
      "RESURFACED a",
      "NOTICE 4 1",
      "SOLD b",
    ]

    scenarios.kill()
    start_with_two_ports()
    expect brief(send("di", "SUBSCRIBE min:price")) == ["OK 4 1", "HOME a"]
  })
}
