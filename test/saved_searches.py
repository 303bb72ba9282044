#!/usr/bin/env python3
"""Checks that agents are served while buyers keep saving, and that 10,000 searches survive a kill."""
import threading
import time
from concurrent.futures import ThreadPoolExecutor

from broker import AGENT_PORT, Broker, Client, listing, new_agent, publish

BUYERS = 500
MAX_SAVED = 10_000
HOMES = [("a", 300, 100), ("b", 400, 200), ("c", 500, 300), ("d", 600, 400), ("e", 450, 150)]

# No home is within its limits, so each reply is one line.
# Longer ids wouldn't fit in one request beside these terms.
LONGEST_SEARCH = " ".join(
    [f"distance({i},0)<=1" for i in range(16)]
    + [f"not:{i:031}" for i in range(100)]
    + [f"min:distance({i},0)" for i in range(8)]
)


def ask_all(buyers, requests):
    for buyer, request in zip(buyers, requests):
        buyer.send(request)
    replies = [buyer.line() for buyer in buyers]
    assert all(reply.startswith("OK") for reply in replies), set(replies)
    return replies


def save_all(buyers):
    return [reply.split("key=")[1] for reply in ask_all(buyers, [f"SAVE {LONGEST_SEARCH}"] * len(buyers))]


def churn(buyers, stop):
    while not stop.is_set():
        keys = save_all(buyers)
        ask_all(buyers, ["SEEN 5"] * len(buyers))
        ask_all(buyers, [f"FORGET {key}" for key in keys])


with Broker(two_ports=True):
    publish([listing(*facts) for facts in HOMES], connections=1, port=AGENT_PORT)
    first_key = Client().ask("SAVE price<=600 min:price max:area").removeprefix("OK 5 4 key=")

    crowd, stop, waits = [Client() for _ in range(BUYERS)], threading.Event(), []
    with ThreadPoolExecutor(10) as pool:
        churning = [pool.submit(churn, crowd[first::10], stop) for first in range(10)]
        try:
            for event, change in enumerate(["SOLD a"] + [f"PRICE e {451 + i}" for i in range(9)], start=6):
                time.sleep(0.3)
                began = time.monotonic()
                assert new_agent(AGENT_PORT).ask(change) == f"OK {event}"
                waits.append(time.monotonic() - began)
                buyer = Client()
                assert [buyer.ask(f"RESUME {first_key}"), buyer.line()] == [f"OK {event} 1 changes", "SOLD a"]
        finally:
            stop.set()
        for work in churning:
            work.result()
    print(f"the slowest change took {max(waits):.2f} s")
    assert max(waits) < 5, "the agent was held up"

    assert Client().ask(f"FORGET {first_key}") == "OK"
    batches = [save_all(crowd) for _ in range(MAX_SAVED // BUYERS)]

# That broker was killed with its buyers still connected.
crowd.clear()
with Broker(two_ports=True):
    assert Client().ask("SAVE min:price").startswith("ERR too_many ")
    crowd = [Client() for _ in range(BUYERS)]
    for keys in batches:
        assert set(ask_all(crowd, [f"RESUME {key}" for key in keys])) == {"OK 15 0 changes"}
