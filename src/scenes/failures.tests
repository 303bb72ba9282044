// What's confirmed survives a crash, a power failure or a failing disk, and a failed save says so.
import server/scenarios {
  checkpoint, count_writes_containing, power_loss, set_disk_fault, start, write_bytes,
}
import ../samples { described }
import ./steps { is_error, key_after, list, publish, receive, reconnect, send, with_server }

with scenarios

// ## An agent's changes

test "a confirmed listing survives a power failure" {
  with_server(() => {
    expect list("ann", "a", 500, 100) == ["OK 1"]
    power_loss()
    start([])
    reconnect("ann")
    expect is_error(list("ann", "a", 400, 100), "exists")
    expect list("ann", "b", 400, 100) == ["OK 2"]
  })
}

test "a listing that can't be saved isn't confirmed or announced" {
  with_server(() => {
    expect send("cy", "SUBSCRIBE min:price") == ["OK 0 0"]
    set_disk_fault(:full)
    expect is_error(list("ann", "a", 500, 100), "down")
    expect receive("cy") == []
    set_disk_fault(:ok)
    reconnect("ann")
    expect list("ann", "a", 500, 100) == ["OK 1"]
  })
}

test "a failed save says whether it may have been kept, and the lines after it aren't run" {
  (fault, word) = each((scenarios.DiskFault.full, "down"), (:error, "unsure"))
  with_server(() => {
    set_disk_fault(fault)
    reply = write_bytes("ann", "LIST {described("a", 500, 100)}\nSUBSCRIBE min:price\n", 1s)
    expect reply.bytes().starts_with("ERR {word} ") and reply.is_closed()
    expect not reply.bytes().contains("OK ")
  })
}

// This runs many times, each with a crash, a power loss, a full disk or a failed sync at some step.
test "whatever fails, a price change is whole, and is kept if anyone was told of it" {
  with_server(() => {
    _ = list("ann", "a", 500, 100)
    expect send("cy", "SUBSCRIBE min:price")[0] == "OK 1 1"
    (reply, notice) = simulate(() => (send("ann", "PRICE a 450"), receive("cy")))

    power_loss()
    start([])
    fresh = send("di", "SUBSCRIBE min:price")
    if fresh == ["OK 2 1", "HOME {described("a", 450, 100)}"] {
      expect not is_error(reply, "down")
    } else {
      expect fresh == ["OK 1 1", "HOME {described("a", 500, 100)}"]
      expect not reply.has("OK 2") and not notice.has("NOTICE 2 1")
    }
  })
}

// ## A buyer's saved search

test "a buyer's failed save is reported as an agent's is, and no key is logged or saved" {
  (fault, word) = each((scenarios.DiskFault.full, "down"), (:error, "unsure"))
  choice = each(0..3)
  with_server(() => {
    since = checkpoint()
    key = key_after("OK 0 0", send("cy", "SAVE min:price"))
    _ = list("ann", "a", 500, 100)
    _ = send("cy", "RESUME {key}")
    set_disk_fault(fault)
    requests: List<Text> = ["SAVE max:area", "SEEN 1", "FORGET {key}"]
    reply = write_bytes("cy", "{requests[choice]}\nSHOW\n", 1s)
    expect reply.bytes().starts_with("ERR {word} ") and reply.is_closed()
    expect not reply.bytes().contains("OK ")
    expect not since.was_logged(key) and count_writes_containing(key) == 0
  })
}

test "whatever fails, a search is kept if its buyer was given the key" {
  with_server(flags: ["--max-saved", "1"], () => {
    reply = simulate(() => send("cy", "SAVE min:price"))
    power_loss()
    start([])
    if reply.any(line => line.starts_with("OK ")) {
      expect send("di", "RESUME {key_after("OK 0 0", reply)}") == ["OK 0 0 changes"]
    } else if is_error(reply, "down") {
      _ = key_after("OK 0 0", send("di", "SAVE min:price"))
    }
  })
}

test "whatever fails, a confirmed SEEN or FORGET is kept, and the search is whole" {
  is_forgetting = each(false, true)
  with_server(() => {
    _ = list("ann", "a", 500, 100)
    key = key_after("OK 1 1", send("cy", "SAVE min:price"))
    publish(["SOLD a"])
    _ = receive("cy")
    request: Text = if is_forgetting { "FORGET {key}" } else { "SEEN 2" }
    reply = simulate(() => send("cy", request))

    power_loss()
    start([])
    resumed = send("di", "RESUME {key}")
    if resumed == ["OK 2 1 changes", "SOLD a"] {
      expect not reply.any(line => line.starts_with("OK"))
    } else {
      expect if is_forgetting {
        is_error(resumed, "bad_key")
      } else {
        resumed == ["OK 2 0 changes"]
      }

      expect not is_error(reply, "down")
    }
  })
}
