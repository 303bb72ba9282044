// A buyer's list, and the notices that keep it up to date.
import random
import tasks
import server/scenarios { close, power_loss, start, write_bytes }
import ../model { Step, World }
import ../samples { described }
import ./steps {
  brief, exchange, ids_after, is_error, list, publish, race, receive, reconnect, send, sign_in,
  with_server, with_two_ports,
}

with scenarios

// ## Lists

test "a subscription gets the unbeaten homes within its limits, best first" {
  with_server(() => {
    for (id, price, area) in [("big", 700, 200), ("poor", 600, 100), ("small", 500, 100)] {
      _ = list("ann", id, price, area)
    }

    _ = list("ann", "twin", 500, 100)
    _ = list("ann", "mansion", 701, 900)
    expect send("cy", "SUBSCRIBE price<=700 min:price max:area") == [
      "OK 5 3",
      "HOME {described("small", 500, 100)}",
      "HOME {described("twin", 500, 100)}",
      "HOME {described("big", 700, 200)}",
    ]

    // The mansion is outside the limits, so it beats nothing.
    expect send("di", "SUBSCRIBE price<=700 max:area min:distance(47.61,-122.33)") == [
      "OK 5 1",
      "HOME big price=700 area=200 beds=3 baths=2 year=1990 at=47.6,-122.3"
        + " distance(47.61,-122.33)=2509 address=1 Elm St",
    ]
  })
}

test "distances are compared in whole meters, and shown only if they're preferences" {
  with_server(() => {
    a = described("a", 300, 100).replace("47.6,", "47.601002,")
    b = described("b", 300, 100).replace("47.6,", "47.601,")
    c = described("c", 300, 100).replace("47.6,", "47.601005,")
    publish([a, b, c].map(home => "LIST {home}"))

    shown = " distance(47.6,-122.3)=111 address="
    expect send("cy", "SUBSCRIBE min:distance(47.6,-122.3)")
      == ["OK 3 2", "HOME {a.replace(" address=", shown)}", "HOME {b.replace(" address=", shown)}"]
    expect send("cy", "SUBSCRIBE distance(47.6,-122.3)>=112 min:price") == ["OK 3 1", "HOME {c}"]
  })
}

test "limits may contradict each other, but no two preferences may round to one place" {
  with_server(() => {
    _ = list("ann", "a", 300, 100)
    expect send("cy", "SUBSCRIBE min:price")[0] == "OK 1 1"
    expect send("cy", "SUBSCRIBE price<=299 price>=301 min:price") == ["OK 1 0"]
    twice = "min:distance(1,1) max:distance(1.0,1.0000001)"
    expect is_error(send("cy", "SUBSCRIBE {twice}"), "bad_search")
    expect send("cy", "SHOW") == ["OK 1 0"]
  })
}

test "a new subscription replaces the old one, unless it's rejected" {
  with_server(() => {
    expect send("cy", "SUBSCRIBE min:price") == ["OK 0 0"]
    expect send("cy", "SUBSCRIBE max:area") == ["OK 0 0"]
    expect is_error(send("cy", "SUBSCRIBE min:pool"), "bad_measure")
    _ = list("ann", "a", 500, 100)
    _ = list("ann", "b", 400, 90)
    expect receive("cy") == ["NOTICE 1 1", "ARRIVED {described("a", 500, 100)}"]

    expect send("cy", "UNSUBSCRIBE") == ["OK"]
    _ = send("ann", "SOLD a")
    expect is_error(send("cy", "SHOW"), "not_subscribed")
    expect is_error(send("cy", "UNSUBSCRIBE"), "not_subscribed")
  })
}

// ## Notices

test "a buyer is told what arrived, what it displaced, and what resurfaced after a sale" {
  with_server(() => {
    expect send("cy", "SUBSCRIBE price<=800 min:price max:area") == ["OK 0 0"]
    _ = list("ann", "a", 500, 100)
    expect receive("cy") == ["NOTICE 1 1", "ARRIVED {described("a", 500, 100)}"]
    _ = list("ann", "b", 450, 120)
    expect receive("cy") == ["NOTICE 2 2", "ARRIVED {described("b", 450, 120)}", "DISPLACED a by=b"]
    _ = send("ann", "PRICE a 490")
    expect receive("cy") == []
    _ = send("ann", "SOLD b")
    expect receive("cy") == ["NOTICE 4 2", "SOLD b", "RESURFACED {described("a", 490, 100)}"]
    expect send("cy", "SHOW") == send("di", "SUBSCRIBE price<=800 min:price max:area")

    _ = exchange("ann", "PRICE a 801\nPRICE a 800\nPRICE a 799\nWITHDRAW a\n")
    expect receive("cy") == [
      "NOTICE 5 1",
      "PRICED-OUT a",
      "NOTICE 6 1",
      "ARRIVED {described("a", 800, 100)}",
      "NOTICE 7 1",
      "REPRICED {described("a", 799, 100)}",
      "NOTICE 8 1",
      "WITHDRAWN a",
    ]
  })
}

test "a listing that displaces many homes names each, and the list goes on from there" {
  count = each(16, 17)  // The longer notice is written on a helper thread.
  with_server(() => {
    ids = List.filled_by(count, i => "m{i}")
    for id in ids { _ = list("ann", id, 500, 100) }
    _ = send("cy", "SUBSCRIBE min:price")
    _ = list("ann", "best", 400, 100)

    best = described("best", 400, 100)
    arrival: List<Text> = ["NOTICE {count + 1} {count + 1}", "ARRIVED {best}"]
    expect receive("cy") == arrival + ids.map(id => "DISPLACED {id} by=best")
    expect send("cy", "SHOW") == ["OK {count + 1} 1", "HOME {best}"]
  })
}

test "a buyer with a long list hears nothing of beaten homes, until one resurfaces" {
  with_server(() => {
    homes = List.filled_by(300, i => described("m{i + 1}", 101 + i, 101 + i))
    listings = homes.map(home => "LIST {home}\n").join("")
    expect write_bytes("ann", listings, 10s).bytes().ends_with("OK 300\n")
    reply = send("cy", "SUBSCRIBE min:price max:area")
    expect reply[0] == "OK 300 300" and reply[1..] == homes.map(home => "HOME {home}")

    publish(["LIST {described("x", 400, 399)}", "LIST {described("y", 401, 400)}", "SOLD m300"])
    expect brief(receive("cy")) == ["NOTICE 303 2", "SOLD m300", "RESURFACED y"]
  })
}

// ## Buyers and agents at once

test "buyers who subscribe while agents publish miss nothing, and hear nothing twice" {
  with_server(() => {
    sign_in("bob")
    for (id, price) in [("best", 400), ("next", 500)] { _ = list("ann", id, price, 100) }
    replies = race([
      ("ann", "SOLD best"),
      ("bob", "LIST {described("tie", 500, 100)}"),
      ("cy", "SUBSCRIBE min:price"),
      ("di", "SUBSCRIBE min:price max:area"),
    ])
    expect (replies[0] + replies[1]).sorted() == ["OK 3", "OK 4"]
    expect ids_after(replies[2] + receive("cy")) == ["next", "tie"]
    expect ids_after(replies[3] + receive("di")) == ["next", "tie"]
  })
}

test "a SHOW that races a sale has the list that the notices before it lead to" {
  with_server(() => {
    for (id, price) in [("best", 400), ("next", 500)] { _ = list("ann", id, price, 100) }
    before = ["OK 2 1", "HOME {described("best", 400, 100)}"]
    notice: List<Text> = ["NOTICE 3 2", "SOLD best", "RESURFACED {described("next", 500, 100)}"]
    after = ["OK 3 1", "HOME {described("next", 500, 100)}"]
    expect send("cy", "SUBSCRIBE min:price") == before

    replies = race([("ann", "SOLD best"), ("cy", "SHOW")])
    lines = replies[1] + receive("cy")
    expect lines == before + notice or lines == notice + after
  })
}

// ## Against the model

type Move = publish(Step) | publish_two(Step, Step) | resubscribe | crash
type Moves = List<Move> where it.size <= 16

test "the server agrees with the model, through restarts" (seed: u32, moves: Moves) {
  with_server(() => {
    var rng = random.new(seed), world = World.new()
    wish = model.random_wish(edit rng)
    expect send("cy", wish.request()) == wish.whole_list(world, 0)
    for move in moves {
      seen = world.last_event()
      match move {
        :publish(step) => _ = send("ann", world.take_step(step))
        :publish_two(first, second) =>
          _ = send("ann", "{world.take_step(first)}\n{world.take_step(second)}")
        :resubscribe => expect send("cy", wish.request()) == wish.whole_list(world, seen)
        :crash => {
          power_loss()
          start([])
          reconnect("ann")
          close("cy")
          expect send("cy", wish.request()) == wish.whole_list(world, seen)
        }
      }

      var notices = List<Text>()
      for event in seen + 1..=world.last_event() { notices.append(wish.notice(world, event)) }
      expect receive("cy") == notices
    }

    expect send("cy", "SHOW") == wish.whole_list(world, world.last_event())
    expect send("cy", "SHOW") == send("di", wish.request())
  })
}

test "buyers who join before or during a batch get the model's notices, once and in order" (
  seed: u32,
) {
  with_two_ports(() => {
    var rng = random.new(seed), world = World.new()
    batch = List.filled_by(30, _ => world.take_step(model.random_step(edit rng))).join("\n")

    // The batch starts after 50 ms, and a save takes 4 ms.
    buyers = List.filled_by(4, _ => (model.random_wish(edit rng), 1ms * rng.below(150)))
    (_, heard) = tasks.all(
      () => send_after(50ms, "ann", batch),
      () => tasks.map_index(4, i => send_after(buyers[i].1, "buyer{i}", buyers[i].0.request())),
    )

    for i, (wish, _) in buyers {
      lines = heard[i] + receive("buyer{i}")
      joined = lines[0].words().get(1)?.to_int() else panic("the reply names its event")
      var expected = wish.whole_list(world, joined)
      for event in joined + 1..=world.last_event() { expected.append(wish.notice(world, event)) }
      expect lines == expected
    }
  })
}

fn send_after(delay: Duration, connection: Str, request: Str) -> List<Text> {
  _ = tasks.sleep(delay)
  send(connection, request)
}
