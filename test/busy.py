#!/usr/bin/env python3
"""Checks that other clients are served while a crowd of buyers keeps the built broker busy.

A scene can't show this, since work takes no time there.
"""
import itertools
import selectors
import time
from collections import Counter
from concurrent.futures import ThreadPoolExecutor

from broker import Broker, Client, listing, new_agent, publish

BUYERS = 400
HOMES = 4_999  # Each is on every list in the crowd, which leaves room for one more.

# Every home is at one place, so the distances only make a line slower to write.
SEARCH = "beds<=0 min:price max:area " + " ".join(f"min:distance({north},0)" for north in range(6))


def read_from_all(crowd, line_count):
    """Drops that many lines from each buyer, in whatever order they arrive."""
    with selectors.DefaultSelector() as selector:
        left = {buyer.socket: line_count for buyer in crowd}
        for connection in left:
            selector.register(connection, selectors.EVENT_READ)
        while selector.get_map():
            ready = selector.select(120)
            assert ready, "the broker has stopped sending"
            for key, _ in ready:
                received = key.fileobj.recv(1 << 20)
                left[key.fileobj] -= received.count(b"\n")
                assert received and left[key.fileobj] >= 0
                if left[key.fileobj] == 0:
                    selector.unregister(key.fileobj)


class Bystander:
    """An agent and a buyer, whose homes have a number of beds that no other buyer wants."""

    unused_beds = itertools.count(1)

    def __init__(self, address="127.0.0.1"):
        self.beds, self.price = next(self.unused_beds), 1_000_000
        self.agent, self.buyer = new_agent(), Client(address)
        assert self.agent.ask(listing(self.best_id(), self.price, 1, self.beds)).startswith("OK ")
        self.subscribe()

    def best_id(self):
        return f"own-{self.beds}-{self.price}"

    def hear_of(self, change):
        """Makes the change, and returns the first line of its notice."""
        assert self.agent.ask(change).startswith("OK ")
        word, lines = self.buyer.read_block()
        assert word == "NOTICE", word
        return lines[0]

    def hear_of_listing(self):
        self.price -= 1
        line = self.hear_of(listing(self.best_id(), self.price, 1, self.beds))
        assert line.startswith(f"ARRIVED {self.best_id()} ")

    def hear_of_sale(self):
        self.hear_of_listing()
        sale = f"SOLD {self.best_id()}"
        assert self.hear_of(sale) == sale

    def get_list(self, request):
        self.buyer.send(request)
        word, lines = self.buyer.read_block()
        assert word == "OK" and len(lines) == 1, (word, lines)

    def subscribe(self):
        self.get_list(f"SUBSCRIBE beds>={self.beds} beds<={self.beds} min:price")

    def show(self):
        self.get_list("SHOW")


def longest_wait(action, work):
    """Repeats the action until the work is done."""
    longest = 0
    while not work.done():
        time.sleep(0.05)
        start = time.monotonic()
        action()
        longest = max(longest, time.monotonic() - start)
    return longest


def check_served(actions, crowd, senders, request, line_count):
    """Has the senders make the request, and times the actions until the crowd has read its lines."""
    start = time.monotonic()
    for sender in senders:
        sender.send(request)
    with ThreadPoolExecutor(1 + len(actions)) as pool:
        work = pool.submit(read_from_all, crowd, line_count)
        waits = list(pool.map(lambda action: longest_wait(action, work), actions))
        work.result()
    total = time.monotonic() - start

    # A client that's held up waits for nearly all of the crowd's time, however fast the machine is.
    report = ", ".join(f"{action.__name__} {wait:.2f} s" for action, wait in zip(actions, waits))
    print(f"{request[:20]:20} took {total:.1f} s. Longest waits: {report}", flush=True)
    assert max(waits) < max(1.5, total / 2), "a client was held up"


def ending(buyer):
    """Reads whole lists and notices until the connection ends, and returns what came after them."""
    try:
        received = b"".join(iter(lambda: buyer.socket.recv(1 << 20), b""))
    except ConnectionResetError:
        return "a reset"
    lines, at = received.decode().splitlines(), 0
    while at < len(lines) and lines[at].startswith(("OK ", "NOTICE ")):
        at += 1 + int(lines[at].split()[2])
    return "\n".join(lines[at:])


with Broker() as broker:
    publish([listing(f"m{i}", 1000 + i, 1000 + i, beds=0) for i in range(HOMES)])
    agent, crowd = new_agent(), [Client() for _ in range(BUYERS)]

    # Only work of the crowd's own kind, from the crowd's own address, has to wait behind it.
    elsewhere = "127.0.0.2"
    actions = [
        Bystander().hear_of_listing,
        Bystander(elsewhere).hear_of_sale,
        Bystander(elsewhere).subscribe,
        Bystander(elsewhere).show,
    ]
    during_requests = actions + [Bystander().hear_of_sale]
    during_notices = actions + [Bystander().subscribe, Bystander().show]

    for request in [f"SUBSCRIBE {SEARCH}", "SHOW"]:
        check_served(during_requests, crowd, crowd, request, 1 + HOMES)

    # By turns, these displace all of the crowd's homes and bring them all back.
    best = listing("best", 1, 9000, beds=0)
    for change in [best, "PRICE best 9000", "PRICE best 1", "SOLD best", best, "WITHDRAW best"]:
        check_served(during_notices, crowd, [agent], change, 2 + HOMES)
        assert agent.line().startswith("OK ")

    # A shutdown doesn't have time for all of this work, but still says goodbye to everyone.
    # Some are behind on notices, some have requests waiting, some have both, and one is idle.
    askers = [Client() for _ in range(BUYERS // 2)]
    publish([best, "SOLD best"] * 5, connections=1)
    for buyer in askers + crowd[::2]:
        buyer.send(f"SUBSCRIBE {SEARCH}\nSHOW\n" * 5)
    clients = crowd + askers + [agent]
    with ThreadPoolExecutor(len(clients)) as pool:
        reading = pool.map(ending, clients)
        time.sleep(1)
        broker.terminate()
        endings = Counter(reading)
    assert endings == {"BYE draining": len(clients)}, endings
    assert broker.wait(20) == 0
