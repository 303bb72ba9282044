#!/usr/bin/env python3
"""Checks that other clients are served while a crowd of buyers keeps the built broker busy.

A scene can't show this, since work takes no time there.
"""
import selectors
import time
from concurrent.futures import ThreadPoolExecutor

from broker import Client, new_agent, publish, start_server

BUYERS = 400
HOMES = 5_000  # Each is on every list in the crowd.

# Every home is at one place, so the distances only make a line slower to write.
SEARCH = "beds<=0 min:price max:area " + " ".join(f"min:distance({north},0)" for north in range(6))


def listing(id, price, area, beds=0):
    return f"LIST {id} price={price} area={area} beds={beds} baths=1 year=1990 at=47,-122 address=1 Elm St"


def read_from_all(crowd, line_count):
    """Drops that many lines from each buyer, in whatever order they arrive."""
    with selectors.DefaultSelector() as selector:
        left = {buyer.socket: line_count for buyer in crowd}
        for connection in left:
            selector.register(connection, selectors.EVENT_READ)
        while selector.get_map():
            ready = selector.select(120)
            assert ready, "the broker has stopped sending"
            for key, _ in ready:
                received = key.fileobj.recv(1 << 20)
                left[key.fileobj] -= received.count(b"\n")
                assert received and left[key.fileobj] >= 0
                if left[key.fileobj] == 0:
                    selector.unregister(key.fileobj)


server = start_server()
try:
    publish([listing(f"m{i}", 1000 + i, 1000 + i) for i in range(HOMES)])
    agent, crowd = new_agent(), [Client() for _ in range(BUYERS)]
    for buyer in crowd:
        buyer.send(f"SUBSCRIBE {SEARCH}")
    read_from_all(crowd, 1 + HOMES)

    start = time.monotonic()
    assert agent.ask(listing("best", 1, 9000)).startswith("OK ")
    with ThreadPoolExecutor() as pool:
        reading = pool.submit(read_from_all, crowd, 2 + HOMES)
        assert agent.ask(listing("other", 1, 1, beds=1)).startswith("OK ")
        wait = time.monotonic() - start
        reading.result()
    total = time.monotonic() - start
    assert wait < max(1.5, total / 3), f"an agent waited {wait:.1f} s of the crowd's {total:.1f} s"
finally:
    server.kill()
