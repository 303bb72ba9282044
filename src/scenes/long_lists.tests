// A list that has more homes than --max-list is refused or ended.
import server/scenarios
import ../samples { described }
import ./steps {
  is_ended, is_error, list, notices_after_stall, publish, receive, send, with_saved_search,
  with_server,
}

with scenarios

test "a list that's too long is refused or ended, and is never cut short" {
  with_server(flags: ["--max-list", "2"], () => {
    for id in ["a", "b"] { _ = list("ann", id, 500, 100) }
    expect send("cy", "SUBSCRIBE min:price")[0] == "OK 2 2"
    _ = list("ann", "c", 500, 200)
    expect is_ended(receive("cy"))
    expect is_error(send("cy", "SHOW"), "not_subscribed")

    expect send("cy", "SUBSCRIBE min:price max:area")[0] == "OK 3 1"
    expect is_error(send("cy", "SUBSCRIBE min:price"), "too_broad")
    expect send("cy", "SHOW") == ["OK 3 1", "HOME {described("c", 500, 200)}"]
  })
}

test "a list that any change makes too long is ended, and one that just fits isn't" {
  // Each change takes the list from two homes to three.
  change = each("SOLD best", "WITHDRAW best", "PRICE best 600", "PRICE best 901", "PRICE out 900")
  max_list = each(2, 3)
  with_server(flags: ["--max-list", "{max_list}"], () => {
    homes = [("best", 400, 100), ("a", 500, 100), ("b", 500, 100), ("big", 800, 200)]
    for (id, price, area) in homes { _ = list("ann", id, price, area) }
    _ = list("ann", "out", 950, 300)
    subscribe = "SUBSCRIBE price<=900 min:price max:area"
    expect send("cy", subscribe)[0] == "OK 5 2"

    expect send("ann", change) == ["OK 6"]
    if max_list == 3 {
      expect receive("cy")[0].starts_with("NOTICE 6 ")
      expect send("cy", "SHOW")[0] == "OK 6 3"
    } else {
      expect is_ended(receive("cy"))
      expect is_error(send("cy", "SHOW"), "not_subscribed")
      expect is_error(send("cy", subscribe), "too_broad")
    }
  })
}

test "a list that has grown too long during a stall is ended, and isn't reset" {
  with_server(flags: ["--history", "20", "--max-list", "1"], () => {
    lines = notices_after_stall(meanwhile: ["LIST {described("twin", 1_999, 100)}"])
    expect is_ended(lines.last_items(1))
    expect not lines.any(line => line.starts_with("RESET"))
    expect is_error(send("cy", "SHOW"), "not_subscribed")
  })
}

test "a list that's been reset is still ended when it grows too long" {
  with_server(flags: ["--history", "20", "--max-list", "1"], () => {
    expect notices_after_stall().has("RESET 404 1")
    _ = list("ann", "twin", 1_999, 100)
    expect is_ended(receive("cy"))
  })
}

test "a search whose list is too long stays saved, and resumes once it fits" {
  with_saved_search(flags: ["--max-list", "4"], key => {
    _ = list("ann", "h", 200, 50)
    expect is_ended(receive("cy"))
    expect is_error(send("cy", "SEEN 5"), "not_saved")
    expect is_error(send("cy", "RESUME {key}"), "too_broad")
    publish(["SOLD d"])
    expect send("cy", "RESUME {key}")
      == ["OK 7 2 changes", "SOLD d", "ARRIVED {described("h", 200, 50)}"]

    // The list at this mark is over the limit.
    expect send("cy", "SEEN 6") == ["OK 6"]
    expect send("cy", "RESUME {key}") == ["OK 7 1 changes", "SOLD d"]
  })
}
