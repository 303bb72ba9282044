// A search can rule homes out, with not:ID.
import server/scenarios { close, power_loss }
import ../samples { described }
import ./steps {
  brief, is_error, key_after, leave_unread, list, publish, race, receive, send,
  start_with_two_ports, with_first_homes, with_saved_search,
}

with scenarios

test "a buyer hears nothing of a home that they've ruled out, and other buyers still do" {
  with_first_homes(() => {
    expect brief(send("cy", "SUBSCRIBE price<=600 not:c min:price max:area"))
      == ["OK 5 3", "HOME a", "HOME b", "HOME d"]
    expect brief(send("di", "SUBSCRIBE price<=600 min:price max:area"))
      == ["OK 5 4", "HOME a", "HOME b", "HOME c", "HOME d"]

    publish(["PRICE c 490", "WITHDRAW c", "LIST {described("c", 500, 300)}"])
    expect brief(receive("di"))
      == ["NOTICE 6 1", "REPRICED c", "NOTICE 7 1", "WITHDRAWN c", "NOTICE 8 1", "ARRIVED c"]
    expect receive("cy") == []
    expect brief(send("cy", "SHOW")) == ["OK 8 3", "HOME a", "HOME b", "HOME d"]

    _ = list("ann", "f", 480, 350)
    expect brief(receive("cy")) == ["NOTICE 9 1", "ARRIVED f"]
    expect brief(receive("di")) == ["NOTICE 9 2", "ARRIVED f", "DISPLACED c by=f"]
    publish(["SOLD f"])
    expect receive("cy") == ["NOTICE 10 1", "SOLD f"]
    expect brief(receive("di")) == ["NOTICE 10 2", "SOLD f", "RESURFACED c"]
  })
}

test "only the home with exactly that id is ruled out" {
  with_first_homes(() => {
    _ = list("ann", "t", 500, 300)
    expect brief(send("cy", "SUBSCRIBE not:c not:c not:D not:price min:price max:area"))
      == ["OK 6 4", "HOME a", "HOME b", "HOME t", "HOME d"]
  })
}

test "a ruled-out home hides no other home, and displaces none" {
  with_first_homes(() => {
    reply = send("cy", "SAVE min:price max:area not:b")
    key = key_after("OK 5 4", reply)
    expect brief(reply[1..]) == ["HOME a", "HOME e", "HOME c", "HOME d"]

    publish(["PRICE b 1", "SOLD b", "LIST {described("b", 1, 999)}", "PRICE e 550"])
    expect receive("cy") == ["NOTICE 9 1", "DISPLACED e by=c"]
    expect send("cy", "RESUME {key}") == ["OK 9 1 changes", "DISPLACED e by=c"]
  })
}

test "a ruled-out home doesn't count toward --max-list" {
  with_first_homes(flags: ["--max-list", "3"], () => {
    expect send("cy", "SUBSCRIBE min:price max:area not:c not:z")[0] == "OK 5 3"
    _ = list("ann", "z", 200, 50)
    expect send("cy", "SHOW")[0] == "OK 6 3"
  })
}

test "too many ruled-out ids, or a malformed one, leave the subscription as it was" {
  with_first_homes(() => {
    ids = List.filled_by(100, i => "not:x{i + 1}").join(" ")
    fullest = "SUBSCRIBE min:price{" price<=600".repeat(16)} {ids}"
    expect brief(send("cy", fullest)) == ["OK 5 1", "HOME a"]
    expect is_error(send("cy", "{fullest} not:x101"), "bad_search")
    expect is_error(send("cy", "SUBSCRIBE not:c"), "bad_search")
    expect is_error(send("cy", "SUBSCRIBE not: min:price"), "bad_id")
    expect is_error(send("cy", "SUBSCRIBE not:c,d min:price"), "bad_id")
    expect brief(send("cy", "SHOW")) == ["OK 5 1", "HOME a"]
  })
}

test "a saved search keeps its ruled-out ids through a crash, even one that wasn't listed yet" {
  with_first_homes(() => {
    reply = send("cy", "SAVE min:price max:area not:c not:z")
    key = key_after("OK 5 3", reply)
    expect brief(reply[1..]) == ["HOME a", "HOME b", "HOME d"]
    close("cy")
    publish(["SOLD c", "LIST {described("z", 200, 50)}", "PRICE d 590"])
    power_loss()
    start_with_two_ports()
    expect brief(send("cy", "RESUME {key}")) == ["OK 8 1 changes", "REPRICED d"]
    expect brief(send("cy", "SHOW")) == ["OK 8 3", "HOME a", "HOME b", "HOME d"]
  })
}

test "a ruled-out home is left out of a reset, and of the whole list for an old mark" {
  with_first_homes(flags: ["--history", "1"], () => {
    key = key_after("OK 5 3", send("cy", "SAVE min:price max:area not:c"))
    leave_unread("SEEN", 2_000)  // It has no event, so each gets an error.
    publish(["PRICE c 499", "PRICE c 498"])
    lines = receive("cy").filter(line => not line.starts_with("ERR syntax "))
    expect brief(lines) == ["RESET 7 3", "HOME a", "HOME b", "HOME d"]
    expect brief(send("di", "RESUME {key}")) == ["OK 7 3 whole", "HOME a", "HOME b", "HOME d"]
  })
}

test "ruling a home out as its price is cut changes nothing for its agent or another search" {
  with_saved_search(key => {
    replies = race([("ann", "PRICE a 290"), ("di", "SAVE min:price not:a")])
    expect replies[0] == ["OK 6"]
    expect brief(replies[1] + receive("di"))[1..] == ["HOME b"]
    expect brief(receive("cy")) == ["NOTICE 6 1", "REPRICED a"]
    expect brief(send("di", "RESUME {key}")) == ["OK 6 1 changes", "REPRICED a"]
  })
}
