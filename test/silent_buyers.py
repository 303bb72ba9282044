#!/usr/bin/env python3
"""Checks that 2,000 subscribers who are owed no line don't hold up an agent's 10,000 changes.

The limits are for four idle cores, and other scripts run beside this one. So it counts the broker's
processor time, on all cores together. On an idle machine, set WALL_CLOCK=1 to count real time.
"""
import os
import random
import time

from broker import AGENT_PORT, Broker, Client, allow_open_files, home, listing, new_agent

BUYERS = 2_000
CHANGES = 10_000
WALL_CLOCK = "WALL_CLOCK" in os.environ
SALE_SECONDS = 1 if WALL_CLOCK else 4  # A sale's notices are worked out on all four cores.

rng = random.Random(1)


def seconds(broker):
    if WALL_CLOCK:
        return time.monotonic()
    with open(f"/proc/{broker.pid}/stat") as stat:
        user, system = stat.read().rpartition(")")[2].split()[11:13]
    return (int(user) + int(system)) / os.sysconf("SC_CLK_TCK")


def check_all_hear(buyers, lines):
    for buyer in buyers:
        assert [buyer.line() for _ in lines] == lines


def check_batch(name, *, flags=(), listed=(), requests, changes, connections, at_once, last_home):
    """Each buyer's list is the homes in `listed`, and the changes leave it so. `last_home` joins it."""
    with Broker("--data", name, *flags, two_ports=True) as broker:
        agents, buyers = [new_agent(AGENT_PORT) for _ in range(connections)], [Client() for _ in requests]
        for event, facts in enumerate(listed, start=1):
            assert agents[0].ask(f"LIST {facts}") == f"OK {event}"
        event = len(listed)
        for buyer, request in zip(buyers, requests):
            buyer.send(request)
        assert {buyer.line().partition(" key=")[0] for buyer in buyers} == {f"OK {event} {event}"}
        check_all_hear(buyers, [f"HOME {facts}" for facts in listed])

        start = seconds(broker)
        for first in range(0, len(changes), at_once):
            shares = [changes[first + i : first + at_once : connections] for i in range(connections)]
            for agent, share in zip(agents, shares):
                agent.send("\n".join(share))
            replies = [agent.line() for agent, share in zip(agents, shares) for _ in share]
            expected = [f"OK {event + 1 + i}" for i in range(at_once)]
            assert replies == expected if connections == 1 else sorted(replies) == sorted(expected)
            event += at_once
            assert seconds(broker) - start <= 15, f"{name}: {first + at_once} changes took over 15 s"
        print(f"{name}: {seconds(broker) - start:.1f} s", flush=True)

        assert agents[0].ask(f"LIST {last_home}") == f"OK {event + 1}"
        check_all_hear(buyers, [f"NOTICE {event + 1} 1", f"ARRIVED {last_home}"])

        start, sale = seconds(broker), f"SOLD {last_home.split()[0]}"
        assert agents[0].ask(sale) == f"OK {event + 2}"
        check_all_hear(buyers, [f"NOTICE {event + 2} 1", sale])
        assert seconds(broker) - start <= SALE_SECONDS, f"{name}: the sale was slow to reach the buyers"


def random_request():
    """The changed homes are beaten, or are too small, too dear or too far away."""
    limit = rng.choice(["", f"not:h{rng.randrange(100)}", "beds>=5", "price<=99", "distance(48.6,-122.3)<=3000"])
    return f"{rng.choice(['SUBSCRIBE', 'SAVE'])} {limit} min:price {rng.choice(['', 'max:area', 'max:beds'])}"


def random_changes():
    """100 ids take turns, so that changes which are sent at once don't depend on each other."""
    available, changes = set(), []
    for i in range(CHANGES):
        id, price = f"h{i % 100}", 100 + i
        if id not in available:
            available.add(id)
            changes.append(listing(id, price))
        elif rng.random() < 0.5:
            changes.append(f"PRICE {id} {price}")
        else:
            available.remove(id)
            changes.append(f"{rng.choice(['SOLD', 'WITHDRAW'])} {id}")
    return changes


allow_open_files(4_096)

check_batch(
    "listings",
    requests=["SUBSCRIBE beds>=5 min:price"] * BUYERS,
    changes=[listing(f"h{i}") for i in range(CHANGES)],
    connections=1,
    at_once=100,
    last_home=home("big", beds=5),
)

# With so short a history, a broker that saved time by leaving buyers behind would reset them.
for name, connections in [("one-at-a-time", 1), ("many-connections", 50)]:
    check_batch(
        name,
        flags=["--history", "100"],
        listed=[home("best", price=1, beds=5, at="48.6,-122.3")],
        requests=[random_request() for _ in range(BUYERS)],
        changes=random_changes(),
        connections=connections,
        at_once=connections,
        last_home=home("twin", price=1, beds=5, at="48.6,-122.3"),
    )
