// Starting the broker: its options, its data, its ports, and when it applies --keep-saved.
import net
import server/scenarios {
  close, connect_to, run_command, send_sigterm, set_disk_fault, start_command, wait,
}
import ../main
import ./steps {
  agents, has_folder, is_error, key_after, list, port_flags, publish, send, sign_in,
  start_with_two_ports, with_server, with_two_ports, words,
}

with scenarios

// ## Options and data

test "an option that's out of range exits with 2, and makes no data folder" {
  option =
    each("--max-list 0", "--max-list 10001", "--history 0", "--history 100001", "--keep-saved 0")
  scenarios.run(main.main, autostart: false, settings: [agents], () => {
    expect run_command("{port_flags(8090)} --data listings {option}").exit_code == 2
    expect not has_folder("listings")
  })
}

test "the broker starts with the largest --max-list and --history" {
  with_server(flags: words("--data listings --max-list 10000 --history 100000"), () => {
    expect has_folder("listings")
  })
}

test "a second broker on the same data exits with 3, and the first goes on" {
  with_server(() => {
    expect list("ann", "a", 300, 100) == ["OK 1"]
    expect run_command(port_flags(9000)).exit_code == 3
    expect send("ann", "SOLD a") == ["OK 2"]
  })
}

// ## Opening the ports

test "the broker prints the buyers' port and then the agents', even if the system chose them" {
  (buyers_port, agents_port) = (each(0, 8090), each(0, 7001))
  scenarios.run(main.main, autostart: false, settings: [agents], () => {
    broker = start_command(port_flags(buyers_port, agents_port))
    wait(1s)
    output = broker.stdout()
    [first, second] = output.lines() else panic("it prints two lines")
    connect_to("cy", port_after("listening on 127.0.0.1:", first))
    connect_to("ann", port_after("agents on 127.0.0.1:", second))
    sign_in("ann")
    expect send("cy", "SUBSCRIBE min:price") == ["OK 0 0"]
  })
}

fn port_after(prefix: Str, line: Str) -> net.Port {
  number = line.strip_prefix(prefix)?.to_int() else panic("the line is the prefix and a number")
  net.Port.of(number) else panic("the number is a port")
}

test "if either port can't be opened, the broker exits with 1 and announces neither" {
  // The scene's own broker has 8090.
  (buyers_port, agents_port) = each((8090, 9000), (9000, 8090), (9000, 9000))
  with_server(() => {
    outcome = run_command("{port_flags(buyers_port, agents_port)} --data other")
    expect outcome.exit_code == 1 and outcome.stdout == ""
    expect outcome.stderr.contains("already in use")
  })
}

// ## Applying --keep-saved

fn take_port_9000() {
  _ = start_command("{port_flags(9000)} --data other")
  wait(1s)
}

fn fail_to_start(arguments: Str) {
  outcome = run_command(arguments)
  expect outcome.exit_code == 1 and outcome.stderr.contains("already in use")
}

test "a start on a port that's taken ends no search, and one that succeeds does so for good" {
  with_two_ports(() => {
    _ = list("ann", "a", 300, 100)
    key = key_after("OK 1 1", send("cy", "SAVE min:price"))
    publish(["SOLD a"])
    send_sigterm()
    wait(2s)
    take_port_9000()
    fail_to_start("{port_flags(8090, 9000)} --keep-saved 1")
    fail_to_start("{port_flags(9000, 7001)} --keep-saved 1")
    start_with_two_ports()
    expect send("di", "RESUME {key}") == ["OK 2 1 changes", "SOLD a"]

    send_sigterm()
    start_with_two_ports(["--keep-saved", "1"])
    expect is_error(send("eve", "RESUME {key}"), "bad_key")
    send_sigterm()
    start_with_two_ports()
    expect is_error(send("fay", "RESUME {key}"), "bad_key")
  })
}

// Port 9000 is taken.
table Ports    | buyers: Int | agents: Int? | can_open: Bool {
  one          | 8090        | none         | true
  two          | 8090        | 7001         | true
  one_taken    | 9000        | none         | false
  buyers_taken | 9000        | 7001         | false
  agents_taken | 8090        | 9000         | false
  same_twice   | 8090        | 8090         | false
}

type Hours = Int where 0 <= it <= 3
data Start { ports: Ports, span_hours: Hours, is_an_hour_later: Bool }
type Starts = List<Start> where it.size <= 4

// A search that's no more than this many hours old is kept, with half an hour to spare.
fn span_seconds(hours: Hours) -> Int { hours * 3_600 + 1_800 }

// Starts the broker, sends the request as soon as it takes a connection, and stops it.
fn first_reply(arguments: Str, request: Str) -> List<Text> {
  broker = start_command(arguments)
  var reply = List<Text>()
  while reply.is_empty() and broker.exit_code() is none {
    wait(50ms)
    reply = send("eager", request)
  }

  close("eager")
  broker.signal(:term)
  expect broker.wait_for_exit(5s) == 0
  reply
}

test "just the starts that succeed set the span, and each does so before it answers" (
  first_span: Hours,
  starts: Starts,
) {
  with_server(flags: ["--keep-saved", "{span_seconds(first_span)}"], () => {
    key = key_after("OK 0 0", send("cy", "SAVE min:price"))
    send_sigterm()
    take_port_9000()
    set_disk_fault(:slow(200ms), optional: true)  // A request has time to overtake the new span.

    var span = first_span, age = 0, is_kept = true
    for next in starts + [Start { ports: :two, span_hours: 3, is_an_hour_later: true }] {
      if next.is_an_hour_later {
        scenarios.move_clock(1h)
        age += 1
      }

      ports = next.ports
      arguments =
        "{port_flags(ports.buyers, ports.agents)} --keep-saved {span_seconds(next.span_hours)}"
      if not ports.can_open {
        fail_to_start(arguments)
        continue
      }

      is_kept = is_kept and age <= span and age <= next.span_hours
      span = next.span_hours
      reply = first_reply(arguments, "RESUME {key}")
      expect if is_kept { reply == ["OK 0 0 changes"] } else { is_error(reply, "bad_key") }
    }
  })
}

test "a start that can't save its span exits with 1, and announces no port" {
  with_server(() => {
    send_sigterm()
    set_disk_fault(:full)
    outcome = run_command("{port_flags(8090, 7001)} --keep-saved 1")
    expect outcome.exit_code == 1 and outcome.stdout == ""
  })
}
