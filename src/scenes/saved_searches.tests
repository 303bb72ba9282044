// Saving a search, resuming it, moving its mark, and how it ends.
import server/scenarios { close, power_loss, send_sigterm, wait }
import ../samples { described }
import ./steps {
  brief, exchange, first_list, ids_after, is_error, key_after, leave_unread, list, publish, race,
  receive, send, start_with_two_ports, unknown_key, with_saved_search, with_server,
}

with scenarios

// ## SAVE

test "a rejected SAVE or RESUME leaves the subscription, and takes no room" {
  with_saved_search(flags: ["--max-list", "4", "--max-saved", "2"], _ => {
    expect is_error(send("cy", "SAVE min:beds"), "too_broad")
    _ = key_after("OK 5 1", send("di", "SAVE min:price"))
    expect is_error(send("cy", "SAVE min:beds"), "too_broad")
    expect is_error(send("cy", "SAVE min:price"), "too_many")
    expect is_error(send("cy", "RESUME {unknown_key}"), "bad_key")
    expect send("cy", "SHOW")[1..] == first_list()
    expect send("cy", "SEEN 5") == ["OK 5"]
  })
}

test "a lower --max-saved drops no search" {
  with_saved_search(first => {
    second = key_after("OK 5 1", send("di", "SAVE min:price"))
    send_sigterm()
    start_with_two_ports(["--max-saved", each("0", "1")])
    expect is_error(send("eve", "SAVE min:price"), "too_many")
    for key in [first, second] { expect send("eve", "RESUME {key}") == ["OK 5 0 changes"] }
  })
}

test "when two buyers save at once into the last place, only one gets it" {
  with_server(flags: ["--max-saved", "1"], () => {
    replies = race([("cy", "SAVE min:price"), ("di", "SAVE min:price")])
    [refused, accepted] = replies.sorted() else panic("there are two buyers")
    expect is_error(refused, "too_many")
    expect send("eve", "RESUME {key_after("OK 0 0", accepted)}") == ["OK 0 0 changes"]
  })
}

// ## RESUME

test "a buyer who resumes after a crash is told the net changes, and then gets notices" {
  with_saved_search(key => {
    close("cy")
    (a, e, f) = (described("a", 290, 100), described("e", 450, 150), described("f", 480, 350))
    publish(["SOLD b", "PRICE d 700", "LIST {f}", "PRICE a 290"])
    publish(["LIST {described("g", 100, 900)}", "SOLD g"])
    power_loss()
    start_with_two_ports()
    for buyer in ["cy", "di"] {
      expect send(buyer, "RESUME {key}") == [
        "OK 11 6 changes",
        "SOLD b",
        "DISPLACED c by=f",
        "PRICED-OUT d",
        "REPRICED {a}",
        "RESURFACED {e}",
        "ARRIVED {f}",
      ]
    }

    expect send("cy", "SHOW") == ["OK 11 3", "HOME {a}", "HOME {e}", "HOME {f}"]
    expect is_error(send("di", "SEEN 12"), "bad_event")
    expect exchange("di", "SEEN 11\nSEEN 5\n") == ["OK 11", "OK 11"]
    publish(["SOLD a"])
    for buyer in ["cy", "di"] { expect receive(buyer) == ["NOTICE 12 1", "SOLD a"] }

    power_loss()
    start_with_two_ports()
    expect send("eve", "RESUME {key}") == ["OK 12 1 changes", "SOLD a"]
  })
}

test "an id that was listed again has two lines, and a price that came back has none" {
  with_saved_search(key => {
    close("cy")
    b = described("b", 400, 200)
    publish(["PRICE a 700", "PRICE a 300", "WITHDRAW b", "LIST {b}"])
    publish(["PRICE c 650", "SOLD c", "PRICE e 350"])
    expect send("cy", "RESUME {key}") == [
      "OK 12 4 changes",
      "WITHDRAWN b",
      "SOLD c",
      "ARRIVED {described("e", 350, 150)}",
      "ARRIVED {b}",
    ]
  })
}

test "a home whose price came back has no line, but has gone behind its tie" {
  with_server(() => {
    for id in ["a", "b"] { _ = list("ann", id, 300, 100) }
    reply = send("cy", "SAVE min:price")
    key = key_after("OK 2 2", reply)
    expect brief(reply[1..]) == ["HOME a", "HOME b"]
    close("cy")

    expect send("ann", "PRICE a 310\nPRICE a 300\nPRICE b 300") == ["OK 3", "OK 4", "OK 4"]
    expect send("cy", "RESUME {key}") == ["OK 4 0 changes"]
    expect brief(send("cy", "SHOW")) == ["OK 4 2", "HOME b", "HOME a"]
  })
}

test "a mark that's older than the history gets the whole list" {
  with_saved_search(flags: ["--history", "2"], key => {
    publish(["PRICE e 451", "PRICE e 452"])
    expect is_error(send("cy", "SEEN 7"), "bad_event")
    expect send("cy", "RESUME {key}") == ["OK 7 0 changes"]
    publish(["PRICE e 453"])
    reply = send("cy", "RESUME {key}")
    expect reply[0] == "OK 8 4 whole" and reply[1..] == first_list()
    expect send("cy", "SEEN 8") == ["OK 8"]
    expect send("cy", "RESUME {key}") == ["OK 8 0 changes"]
  })
}

test "buyers who save or resume during a sale hear of it once" {
  with_saved_search(key => {
    replies = race([("ann", "SOLD a"), ("di", "RESUME {key}"), ("eve", "SAVE min:price")])
    resumed = replies[1] + receive("di")
    expect resumed == ["OK 6 1 changes", "SOLD a"]
      or resumed == ["OK 5 0 changes", "NOTICE 6 1", "SOLD a"]
    saved = replies[2] + receive("eve")
    expect ids_after(saved[1..]) == ["b"]
    expect send("eve", "SEEN 0") == [saved[0].first_bytes(4)]  // The mark is the reply's event.
  })
}

// ## SEEN

test "SEEN takes an event once a notice or a reply on that connection has named it" {
  with_saved_search(key => {
    publish(["SOLD d", "PRICE e 451"])
    expect send("cy", "SEEN 6") == ["NOTICE 6 1", "SOLD d", "OK 6"]
    expect is_error(send("cy", "SEEN 7"), "bad_event")
    expect send("cy", "SHOW")[0] == "OK 7 3"
    expect send("cy", "SEEN 7") == ["OK 7"]

    publish(["PRICE e 452"])
    expect exchange("di", "RESUME {key}\nSEEN 8\n") == ["OK 8 0 changes", "OK 8"]
    expect is_error(send("cy", "SEEN 8"), "bad_event")
    expect exchange("cy", "SEEN 0\nSEEN 8\n") == ["OK 8", "OK 8"]
  })
}

test "a reset names its event, and leaves the search followed and its mark alone" {
  with_saved_search(flags: ["--history", "1"], _ => {
    leave_unread("SEEN", 2_000)  // It has no event, so each gets an error.
    publish(["PRICE e 451", "PRICE e 452"])
    expect receive("cy").has("RESET 7 4")
    expect exchange("cy", "SEEN 0\nSEEN 7\n") == ["OK 5", "OK 7"]
  })
}

test "a connection that stops following a search can't move its mark, and leaves it saved" {
  request = each("UNSUBSCRIBE", "SUBSCRIBE min:price", "SAVE min:price")
  with_saved_search(key => {
    publish(["SOLD d"])
    _ = send("cy", request)
    reply = send("cy", "SEEN 6")
    expect if request.starts_with("SAVE") {
      reply == ["OK 6"]
    } else {
      is_error(reply, "not_saved")
    }

    expect is_error(send("di", "SEEN 0"), "not_saved")
    expect send("di", "RESUME {key}") == ["OK 6 1 changes", "SOLD d"]
  })
}

test "connections that move one mark at once leave it at the later event" {
  with_saved_search(key => {
    publish(["SOLD c", "SOLD d"])
    for buyer in ["cy", "di"] { _ = send(buyer, "RESUME {key}") }
    replies = race([("cy", "SEEN 6"), ("di", "SEEN 7")])
    expect (replies[0] == ["OK 6"] or replies[0] == ["OK 7"]) and replies[1] == ["OK 7"]
    expect send("eve", "RESUME {key}") == ["OK 7 0 changes"]
  })
}

// ## FORGET

test "a forgotten search frees its room, and its followers go on as plain subscribers" {
  with_saved_search(flags: ["--max-saved", "1"], key => {
    expect is_error(send("cy", "SAVE min:price"), "too_many")
    bad_key = send("cy", "RESUME nonsense")
    expect is_error(bad_key, "bad_key") and send("cy", "FORGET {unknown_key}") == bad_key
    expect send("cy", "SEEN 5") == ["OK 5"]

    expect send("di", "FORGET {key}") == ["OK"]
    for command in ["FORGET", "RESUME"] { expect send("di", "{command} {key}") == bad_key }
    reply = send("di", "SAVE min:price")
    expect key_after("OK 5 1", reply) != key and reply[1..] == first_list()[..1]

    for event in [5, 99] { expect is_error(send("cy", "SEEN {event}"), "not_saved") }
    expect send("ann", "SOLD d") == ["OK 6"]
    expect receive("cy") == ["NOTICE 6 1", "SOLD d"]
  })
}

test "a SEEN that races a FORGET doesn't bring the search back" {
  with_saved_search(key => {
    replies = race([("cy", "SEEN 5"), ("di", "FORGET {key}")])
    expect (replies[0] == ["OK 5"] or is_error(replies[0], "not_saved")) and replies[1] == ["OK"]
    expect is_error(send("eve", "RESUME {key}"), "bad_key")
  })
}

// ## Expiry

test "SEEN renews a search, RESUME doesn't, and time counts while the broker is stopped" {
  flags: List<Text> = ["--keep-saved", "4", "--max-saved", "1"]
  with_saved_search(flags, key => {
    wait(3s)
    expect send("cy", "SEEN 5") == ["OK 5"]
    wait(2s)
    expect send("cy", "RESUME {key}") == ["OK 5 0 changes"]
    send_sigterm()
    wait(3s)
    start_with_two_ports(flags)
    expect is_error(send("di", "RESUME {key}"), "bad_key")
    _ = key_after("OK 5 1", send("di", "SAVE min:price"))
  })
}

test "after 180 days a search is as if forgotten, even while it's followed" {
  with_saved_search(key => {
    scenarios.move_clock(24h * 180 - 1m)
    expect send("cy", "RESUME {key}") == ["OK 5 0 changes"]
    expect is_error(send("cy", "SEEN 6"), "bad_event")
    wait(1m)
    expect is_error(send("cy", "SEEN 5"), "not_saved")
    for command in ["RESUME", "FORGET"] {
      expect send("cy", "{command} {key}") == send("di", "{command} nonsense")
    }

    publish(["SOLD d"])
    expect receive("cy") == ["NOTICE 6 1", "SOLD d"]
  })
}

test "a new span applies to the searches that are saved, and brings back none that had expired" {
  (first_span, pause, second_span, is_kept) =
    each((10, 5s, Int.max_value(), true), (10, 15s, 100, false), (100, 5s, 10, false))
  with_saved_search(flags: ["--keep-saved", "{first_span}"], key => {
    power_loss()
    wait(pause)
    start_with_two_ports(["--keep-saved", "{second_span}"])
    wait(20s)
    reply = send("di", "RESUME {key}")
    expect if is_kept { reply == ["OK 5 0 changes"] } else { is_error(reply, "bad_key") }
  })
}
