// A buyer who stops reading falls behind, and later catches up, is reset or is disconnected.
import server/scenarios { wait, write_bytes }
import ../samples { described }
import ./steps { list, notices_after_stall, receive, send, stall, with_server }

with scenarios

test "a buyer who stops reading holds up nobody, and later gets every notice as it was then" {
  with_server(() => {
    lines = notices_after_stall()
    expect lines.count(line => line.starts_with("REPRICED a ")) == 400
    expect lines.last_items(5) == [
      "NOTICE 403 2",
      "SOLD a",
      "RESURFACED {described("hidden", 2_000, 100)}",
      "NOTICE 404 1",
      "REPRICED {described("hidden", 1_999, 100)}",
    ]
  })
}

test "a buyer who reads nothing for a minute while there's more to send is disconnected" {
  (pause, is_dropped) = each((40s, false), (70s, true))
  with_server(() => {
    stall("min:price")
    wait(pause)
    expect write_bytes("cy", "", 1s).is_closed() == is_dropped
  })
}

test "a buyer who falls further behind than the history gets a fresh list" {
  with_server(flags: ["--history", "20"], () => {
    expect notices_after_stall().last_items(2)
      == ["RESET 404 1", "HOME {described("hidden", 1_999, 100)}"]
    _ = send("ann", "SOLD hidden")
    expect receive("cy") == ["NOTICE 405 1", "SOLD hidden"]
  })
}

test "a buyer is only reset once they're further behind than --history" {
  history = each(100, 200)  // The stall leaves them about 150 events behind.
  with_server(flags: ["--history", "{history}"], () => {
    expect notices_after_stall().has("RESET 404 1") == (history == 100)
  })
}

test "a fresh list after a stall keeps the buyer's limits and preferences" {
  with_server(flags: ["--history", "20"], () => {
    (dear, tiny) = (described("dear", 3_001, 900), described("tiny", 5, 49))
    (big, small) = (described("big", 3_000, 200), described("small", 900, 50))
    listings = [dear, tiny, big, small].map(home => "LIST {home}")
    lines = notices_after_stall("price<=3000 area>=50 max:area min:price", listings)
    expect lines.last_items(4)
      == ["RESET 408 3", "HOME {big}", "HOME {described("hidden", 1_999, 100)}", "HOME {small}"]

    _ = list("ann", "mansion", 9_000, 999)
    _ = send("ann", "SOLD big")
    expect receive("cy") == ["NOTICE 410 1", "SOLD big"]
  })
}
