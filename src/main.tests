// These tests run the real main on a simulated network, disk and clock.
import server/scenarios { close, power_loss, send_sigterm, wait, write_bytes }
import ./samples { described }
import ./scenes/steps {
  brief, exchange, first_list, ids_after, is_ended, is_error, key_after, leave_unread, list,
  notices_after_stall, publish, race, receive, send, stall, start_with_two_ports, unknown_key,
  with_first_homes, with_saved_search, with_server,
}

with scenarios

test "a list that's too long is refused or ended, and is never cut short" {
  with_server(flags: ["--max-list", "2"], () => {
    for id in ["a", "b"] { _ = list("ann", id, 500, 100) }
    expect send("cy", "SUBSCRIBE min:price")[0] == "OK 2 2"
    _ = list("ann", "c", 500, 200)
    expect is_ended(receive("cy"))
    expect is_error(send("cy", "SHOW"), "not_subscribed")

    expect send("cy", "SUBSCRIBE min:price max:area")[0] == "OK 3 1"
    expect is_error(send("cy", "SUBSCRIBE min:price"), "too_broad")
    expect send("cy", "SHOW") == ["OK 3 1", "HOME {described("c", 500, 200)}"]
  })
}

test "a list that any change makes too long is ended, and one that just fits isn't" {
  // Each change takes the list from two homes to three.
  change = each("SOLD best", "WITHDRAW best", "PRICE best 600", "PRICE best 901", "PRICE out 900")
  max_list = each(2, 3)
  with_server(flags: ["--max-list", "{max_list}"], () => {
    homes = [("best", 400, 100), ("a", 500, 100), ("b", 500, 100), ("big", 800, 200)]
    for (id, price, area) in homes { _ = list("ann", id, price, area) }
    _ = list("ann", "out", 950, 300)
    subscribe = "SUBSCRIBE price<=900 min:price max:area"
    expect send("cy", subscribe)[0] == "OK 5 2"

    expect send("ann", change) == ["OK 6"]
    if max_list == 3 {
      expect receive("cy")[0].starts_with("NOTICE 6 ")
      expect send("cy", "SHOW")[0] == "OK 6 3"
    } else {
      expect is_ended(receive("cy"))
      expect is_error(send("cy", "SHOW"), "not_subscribed")
      expect is_error(send("cy", subscribe), "too_broad")
    }
  })
}

test "a buyer who stops reading holds up nobody, and later gets every notice as it was then" {
  with_server(() => {
    lines = notices_after_stall()
    expect lines.count(line => line.starts_with("REPRICED a ")) == 400
    expect lines.last_items(5) == [
      "NOTICE 403 2",
      "SOLD a",
      "RESURFACED {described("hidden", 2_000, 100)}",
      "NOTICE 404 1",
      "REPRICED {described("hidden", 1_999, 100)}",
    ]
  })
}

test "a buyer who reads nothing for a minute while there's more to send is disconnected" {
  (pause, is_dropped) = each((40s, false), (70s, true))
  with_server(() => {
    stall("min:price")
    wait(pause)
    expect write_bytes("cy", "", 1s).is_closed() == is_dropped
  })
}

test "a buyer who falls further behind than the history gets a fresh list" {
  with_server(flags: ["--history", "20"], () => {
    expect notices_after_stall().last_items(2)
      == ["RESET 404 1", "HOME {described("hidden", 1_999, 100)}"]
    _ = send("ann", "SOLD hidden")
    expect receive("cy") == ["NOTICE 405 1", "SOLD hidden"]
  })
}

test "a buyer is only reset once they're further behind than --history" {
  history = each(100, 200)  // The stall leaves them about 150 events behind.
  with_server(flags: ["--history", "{history}"], () => {
    expect notices_after_stall().has("RESET 404 1") == (history == 100)
  })
}

test "a fresh list after a stall keeps the buyer's limits and preferences" {
  with_server(flags: ["--history", "20"], () => {
    (dear, tiny) = (described("dear", 3_001, 900), described("tiny", 5, 49))
    (big, small) = (described("big", 3_000, 200), described("small", 900, 50))
    listings = [dear, tiny, big, small].map(home => "LIST {home}")
    lines = notices_after_stall("price<=3000 area>=50 max:area min:price", listings)
    expect lines.last_items(4)
      == ["RESET 408 3", "HOME {big}", "HOME {described("hidden", 1_999, 100)}", "HOME {small}"]

    _ = list("ann", "mansion", 9_000, 999)
    _ = send("ann", "SOLD big")
    expect receive("cy") == ["NOTICE 410 1", "SOLD big"]
  })
}

test "a list that has grown too long during a stall is ended, and isn't reset" {
  with_server(flags: ["--history", "20", "--max-list", "1"], () => {
    lines = notices_after_stall(meanwhile: ["LIST {described("twin", 1_999, 100)}"])
    expect is_ended(lines.last_items(1))
    expect not lines.any(line => line.starts_with("RESET"))
    expect is_error(send("cy", "SHOW"), "not_subscribed")
  })
}

test "a list that's been reset is still ended when it grows too long" {
  with_server(flags: ["--history", "20", "--max-list", "1"], () => {
    expect notices_after_stall().has("RESET 404 1")
    _ = list("ann", "twin", 1_999, 100)
    expect is_ended(receive("cy"))
  })
}

// ## Saved searches

test "a buyer who resumes after a crash is told the net changes, and then gets notices" {
  with_saved_search(key => {
    close("cy")
    (a, e, f) = (described("a", 290, 100), described("e", 450, 150), described("f", 480, 350))
    publish(["SOLD b", "PRICE d 700", "LIST {f}", "PRICE a 290"])
    publish(["LIST {described("g", 100, 900)}", "SOLD g"])
    power_loss()
    start_with_two_ports()
    for buyer in ["cy", "di"] {
      expect send(buyer, "RESUME {key}") == [
        "OK 11 6 changes",
        "SOLD b",
        "DISPLACED c by=f",
        "PRICED-OUT d",
        "REPRICED {a}",
        "RESURFACED {e}",
        "ARRIVED {f}",
      ]
    }

    expect send("cy", "SHOW") == ["OK 11 3", "HOME {a}", "HOME {e}", "HOME {f}"]
    expect is_error(send("di", "SEEN 12"), "bad_event")
    expect exchange("di", "SEEN 11\nSEEN 5\n") == ["OK 11", "OK 11"]
    publish(["SOLD a"])
    for buyer in ["cy", "di"] { expect receive(buyer) == ["NOTICE 12 1", "SOLD a"] }

    power_loss()
    start_with_two_ports()
    expect send("eve", "RESUME {key}") == ["OK 12 1 changes", "SOLD a"]
  })
}

test "an id that was listed again has two lines, and a price that came back has none" {
  with_saved_search(key => {
    close("cy")
    b = described("b", 400, 200)
    publish(["PRICE a 700", "PRICE a 300", "WITHDRAW b", "LIST {b}"])
    publish(["PRICE c 650", "SOLD c", "PRICE e 350"])
    expect send("cy", "RESUME {key}") == [
      "OK 12 4 changes",
      "WITHDRAWN b",
      "SOLD c",
      "ARRIVED {described("e", 350, 150)}",
      "ARRIVED {b}",
    ]
  })
}

test "a mark that's older than the history gets the whole list" {
  with_saved_search(flags: ["--history", "2"], key => {
    publish(["PRICE e 451", "PRICE e 452"])
    expect is_error(send("cy", "SEEN 7"), "bad_event")
    expect send("cy", "RESUME {key}") == ["OK 7 0 changes"]
    publish(["PRICE e 453"])
    reply = send("cy", "RESUME {key}")
    expect reply[0] == "OK 8 4 whole" and reply[1..] == first_list()
    expect send("cy", "SEEN 8") == ["OK 8"]
    expect send("cy", "RESUME {key}") == ["OK 8 0 changes"]
  })
}

test "a search whose list is too long stays saved, and resumes once it fits" {
  with_saved_search(flags: ["--max-list", "4"], key => {
    _ = list("ann", "h", 200, 50)
    expect is_ended(receive("cy"))
    expect is_error(send("cy", "SEEN 5"), "not_saved")
    expect is_error(send("cy", "RESUME {key}"), "too_broad")
    publish(["SOLD d"])
    expect send("cy", "RESUME {key}")
      == ["OK 7 2 changes", "SOLD d", "ARRIVED {described("h", 200, 50)}"]

    // The list at this mark is over the limit.
    expect send("cy", "SEEN 6") == ["OK 6"]
    expect send("cy", "RESUME {key}") == ["OK 7 1 changes", "SOLD d"]
  })
}

test "a rejected SAVE or RESUME leaves the subscription, and takes no room" {
  with_saved_search(flags: ["--max-list", "4", "--max-saved", "2"], _ => {
    expect is_error(send("cy", "SAVE min:beds"), "too_broad")
    _ = key_after("OK 5 1", send("di", "SAVE min:price"))
    expect is_error(send("cy", "SAVE min:beds"), "too_broad")
    expect is_error(send("cy", "SAVE min:price"), "too_many")
    expect is_error(send("cy", "RESUME {unknown_key}"), "bad_key")
    expect send("cy", "SHOW")[1..] == first_list()
    expect send("cy", "SEEN 5") == ["OK 5"]
  })
}

test "a lower --max-saved drops no search" {
  with_saved_search(first => {
    second = key_after("OK 5 1", send("di", "SAVE min:price"))
    send_sigterm()
    start_with_two_ports(["--max-saved", each("0", "1")])
    expect is_error(send("eve", "SAVE min:price"), "too_many")
    for key in [first, second] { expect send("eve", "RESUME {key}") == ["OK 5 0 changes"] }
  })
}

test "when two buyers save at once into the last place, only one gets it" {
  with_server(flags: ["--max-saved", "1"], () => {
    replies = race([("cy", "SAVE min:price"), ("di", "SAVE min:price")])
    [refused, accepted] = replies.sorted() else panic("there are two buyers")
    expect is_error(refused, "too_many")
    expect send("eve", "RESUME {key_after("OK 0 0", accepted)}") == ["OK 0 0 changes"]
  })
}

test "a forgotten search frees its room, and its followers go on as plain subscribers" {
  with_saved_search(flags: ["--max-saved", "1"], key => {
    expect is_error(send("cy", "SAVE min:price"), "too_many")
    bad_key = send("cy", "RESUME nonsense")
    expect is_error(bad_key, "bad_key") and send("cy", "FORGET {unknown_key}") == bad_key
    expect send("cy", "SEEN 5") == ["OK 5"]

    expect send("di", "FORGET {key}") == ["OK"]
    for command in ["FORGET", "RESUME"] { expect send("di", "{command} {key}") == bad_key }
    reply = send("di", "SAVE min:price")
    expect key_after("OK 5 1", reply) != key and reply[1..] == first_list()[..1]

    for event in [5, 99] { expect is_error(send("cy", "SEEN {event}"), "not_saved") }
    expect send("ann", "SOLD d") == ["OK 6"]
    expect receive("cy") == ["NOTICE 6 1", "SOLD d"]
  })
}

test "a connection that stops following a search can't move its mark, and leaves it saved" {
  request = each("UNSUBSCRIBE", "SUBSCRIBE min:price", "SAVE min:price")
  with_saved_search(key => {
    publish(["SOLD d"])
    _ = send("cy", request)
    reply = send("cy", "SEEN 6")
    expect if request.starts_with("SAVE") {
      reply == ["OK 6"]
    } else {
      is_error(reply, "not_saved")
    }

    expect is_error(send("di", "SEEN 0"), "not_saved")
    expect send("di", "RESUME {key}") == ["OK 6 1 changes", "SOLD d"]
  })
}

test "SEEN takes an event once a notice or a reply on that connection has named it" {
  with_saved_search(key => {
    publish(["SOLD d", "PRICE e 451"])
    expect send("cy", "SEEN 6") == ["NOTICE 6 1", "SOLD d", "OK 6"]
    expect is_error(send("cy", "SEEN 7"), "bad_event")
    expect send("cy", "SHOW")[0] == "OK 7 3"
    expect send("cy", "SEEN 7") == ["OK 7"]

    publish(["PRICE e 452"])
    expect exchange("di", "RESUME {key}\nSEEN 8\n") == ["OK 8 0 changes", "OK 8"]
    expect is_error(send("cy", "SEEN 8"), "bad_event")
    expect exchange("cy", "SEEN 0\nSEEN 8\n") == ["OK 8", "OK 8"]
  })
}

test "a reset names its event, and leaves the search followed and its mark alone" {
  with_saved_search(flags: ["--history", "1"], _ => {
    leave_unread("SEEN", 2_000)  // It has no event, so each gets an error.
    publish(["PRICE e 451", "PRICE e 452"])
    expect receive("cy").has("RESET 7 4")
    expect exchange("cy", "SEEN 0\nSEEN 7\n") == ["OK 5", "OK 7"]
  })
}

test "connections that move one mark at once leave it at the later event" {
  with_saved_search(key => {
    publish(["SOLD c", "SOLD d"])
    for buyer in ["cy", "di"] { _ = send(buyer, "RESUME {key}") }
    replies = race([("cy", "SEEN 6"), ("di", "SEEN 7")])
    expect (replies[0] == ["OK 6"] or replies[0] == ["OK 7"]) and replies[1] == ["OK 7"]
    expect send("eve", "RESUME {key}") == ["OK 7 0 changes"]
  })
}

test "a SEEN that races a FORGET doesn't bring the search back" {
  with_saved_search(key => {
    replies = race([("cy", "SEEN 5"), ("di", "FORGET {key}")])
    expect (replies[0] == ["OK 5"] or is_error(replies[0], "not_saved")) and replies[1] == ["OK"]
    expect is_error(send("eve", "RESUME {key}"), "bad_key")
  })
}

test "buyers who save or resume during a sale hear of it once" {
  with_saved_search(key => {
    replies = race([("ann", "SOLD a"), ("di", "RESUME {key}"), ("eve", "SAVE min:price")])
    resumed = replies[1] + receive("di")
    expect resumed == ["OK 6 1 changes", "SOLD a"]
      or resumed == ["OK 5 0 changes", "NOTICE 6 1", "SOLD a"]
    saved = replies[2] + receive("eve")
    expect ids_after(saved[1..]) == ["b"]
    expect send("eve", "SEEN 0") == [saved[0].first_bytes(4)]  // The mark is the reply's event.
  })
}

// ## Expiry

test "SEEN renews a search, RESUME doesn't, and time counts while the broker is stopped" {
  flags: List<Text> = ["--keep-saved", "4", "--max-saved", "1"]
  with_saved_search(flags, key => {
    wait(3s)
    expect send("cy", "SEEN 5") == ["OK 5"]
    wait(2s)
    expect send("cy", "RESUME {key}") == ["OK 5 0 changes"]
    send_sigterm()
    wait(3s)
    start_with_two_ports(flags)
    expect is_error(send("di", "RESUME {key}"), "bad_key")
    _ = key_after("OK 5 1", send("di", "SAVE min:price"))
  })
}

test "after 180 days a search is as if forgotten, even while it's followed" {
  with_saved_search(key => {
    scenarios.move_clock(24h * 180 - 1m)
    expect send("cy", "RESUME {key}") == ["OK 5 0 changes"]
    expect is_error(send("cy", "SEEN 6"), "bad_event")
    wait(1m)
    expect is_error(send("cy", "SEEN 5"), "not_saved")
    for command in ["RESUME", "FORGET"] {
      expect send("cy", "{command} {key}") == send("di", "{command} nonsense")
    }

    publish(["SOLD d"])
    expect receive("cy") == ["NOTICE 6 1", "SOLD d"]
  })
}

test "a new span applies to the searches that are saved, and brings back none that had expired" {
  (first_span, pause, second_span, is_kept) =
    each((10, 5s, Int.max_value(), true), (10, 15s, 100, false), (100, 5s, 10, false))
  with_saved_search(flags: ["--keep-saved", "{first_span}"], key => {
    power_loss()
    wait(pause)
    start_with_two_ports(["--keep-saved", "{second_span}"])
    wait(20s)
    reply = send("di", "RESUME {key}")
    expect if is_kept { reply == ["OK 5 0 changes"] } else { is_error(reply, "bad_key") }
  })
}

// ## Ruling homes out

test "a buyer hears nothing of a home that they've ruled out, and other buyers still do" {
  with_first_homes(() => {
    expect brief(send("cy", "SUBSCRIBE price<=600 not:c min:price max:area"))
      == ["OK 5 3", "HOME a", "HOME b", "HOME d"]
    expect brief(send("di", "SUBSCRIBE price<=600 min:price max:area"))
      == ["OK 5 4", "HOME a", "HOME b", "HOME c", "HOME d"]

    publish(["PRICE c 490", "WITHDRAW c", "LIST {described("c", 500, 300)}"])
    expect brief(receive("di"))
      == ["NOTICE 6 1", "REPRICED c", "NOTICE 7 1", "WITHDRAWN c", "NOTICE 8 1", "ARRIVED c"]
    expect receive("cy") == []
    expect brief(send("cy", "SHOW")) == ["OK 8 3", "HOME a", "HOME b", "HOME d"]

    _ = list("ann", "f", 480, 350)
    expect brief(receive("cy")) == ["NOTICE 9 1", "ARRIVED f"]
    expect brief(receive("di")) == ["NOTICE 9 2", "ARRIVED f", "DISPLACED c by=f"]
    publish(["SOLD f"])
    expect receive("cy") == ["NOTICE 10 1", "SOLD f"]
    expect brief(receive("di")) == ["NOTICE 10 2", "SOLD f", "RESURFACED c"]
  })
}

test "a saved search keeps its ruled-out ids through a crash, even one that wasn't listed yet" {
  with_first_homes(() => {
    reply = send("cy", "SAVE min:price max:area not:c not:z")
    key = key_after("OK 5 3", reply)
    expect brief(reply[1..]) == ["HOME a", "HOME b", "HOME d"]
    close("cy")
    publish(["SOLD c", "LIST {described("z", 200, 50)}", "PRICE d 590"])
    power_loss()
    start_with_two_ports()
    expect brief(send("cy", "RESUME {key}")) == ["OK 8 1 changes", "REPRICED d"]
    expect brief(send("cy", "SHOW")) == ["OK 8 3", "HOME a", "HOME b", "HOME d"]
  })
}

test "only the home with exactly that id is ruled out" {
  with_first_homes(() => {
    _ = list("ann", "t", 500, 300)
    expect brief(send("cy", "SUBSCRIBE not:c not:c not:D not:price min:price max:area"))
      == ["OK 6 4", "HOME a", "HOME b", "HOME t", "HOME d"]
  })
}

test "too many ruled-out ids, or a malformed one, leave the subscription as it was" {
  with_first_homes(() => {
    ids = List.filled_by(100, i => "not:x{i + 1}").join(" ")
    fullest = "SUBSCRIBE min:price{" price<=600".repeat(16)} {ids}"
    expect brief(send("cy", fullest)) == ["OK 5 1", "HOME a"]
    expect is_error(send("cy", "{fullest} not:x101"), "bad_search")
    expect is_error(send("cy", "SUBSCRIBE not:c"), "bad_search")
    expect is_error(send("cy", "SUBSCRIBE not: min:price"), "bad_id")
    expect is_error(send("cy", "SUBSCRIBE not:c,d min:price"), "bad_id")
    expect brief(send("cy", "SHOW")) == ["OK 5 1", "HOME a"]
  })
}

test "a ruled-out home hides no other home, and displaces none" {
  with_first_homes(() => {
    reply = send("cy", "SAVE min:price max:area not:b")
    key = key_after("OK 5 4", reply)
    expect brief(reply[1..]) == ["HOME a", "HOME e", "HOME c", "HOME d"]

    publish(["PRICE b 1", "SOLD b", "LIST {described("b", 1, 999)}", "PRICE e 550"])
    expect receive("cy") == ["NOTICE 9 1", "DISPLACED e by=c"]
    expect send("cy", "RESUME {key}") == ["OK 9 1 changes", "DISPLACED e by=c"]
  })
}

test "a ruled-out home doesn't count toward --max-list" {
  with_first_homes(flags: ["--max-list", "3"], () => {
    expect send("cy", "SUBSCRIBE min:price max:area not:c not:z")[0] == "OK 5 3"
    _ = list("ann", "z", 200, 50)
    expect send("cy", "SHOW")[0] == "OK 6 3"
  })
}

test "a ruled-out home is left out of a reset, and of the whole list for an old mark" {
  with_first_homes(flags: ["--history", "1"], () => {
    key = key_after("OK 5 3", send("cy", "SAVE min:price max:area not:c"))
    leave_unread("SEEN", 2_000)  // It has no event, so each gets an error.
    publish(["PRICE c 499", "PRICE c 498"])
    lines = receive("cy").filter(line => not line.starts_with("ERR syntax "))
    expect brief(lines) == ["RESET 7 3", "HOME a", "HOME b", "HOME d"]
    expect brief(send("di", "RESUME {key}")) == ["OK 7 3 whole", "HOME a", "HOME b", "HOME d"]
  })
}

test "ruling a home out as its price is cut changes nothing for its agent or another search" {
  with_saved_search(key => {
    replies = race([("ann", "PRICE a 290"), ("di", "SAVE min:price not:a")])
    expect replies[0] == ["OK 6"]
    expect brief(replies[1] + receive("di"))[1..] == ["HOME b"]
    expect brief(receive("cy")) == ["NOTICE 6 1", "REPRICED a"]
    expect brief(send("di", "RESUME {key}")) == ["OK 6 1 changes", "REPRICED a"]
  })
}
