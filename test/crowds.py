#!/usr/bin/env python3
"""Checks that an agent can connect, sign in and report a sale, whatever a crowd does on the buyers' port.

The market is full, the broker may have 1,024 open files, and each crowd is more than fits.
"""
import itertools
import socket
import struct
import time
from collections import deque
from concurrent.futures import ThreadPoolExecutor
from contextlib import suppress

from broker import AGENT_PORT, PORT, Broker, allow_open_files, listing, new_agent, publish

HOMES = 100_000
CROWD_SECONDS = 1

REQUESTS = {
    "slow searches": "SUBSCRIBE min:price max:area min:distance(47.61,-122.33)\n",
    "lists that go unread": "SUBSCRIBE min:price max:area\n" + "SHOW\n" * 1_000,
    "nothing": "",
    "half a line": "SUBSCRIBE min:",
    "rejected requests": "UNSUBSCRIBE\n" * 1_000,
    "guessed tokens": "AGENT guess\n",
    "an endless line": "x" * 10_000,
}

# How many are connected at once, whether new ones keep replacing them, and how many addresses they
# have. The first address is also the agent's, as it would be behind a proxy.
ARRIVALS = {
    "800 at once": (800, False, 1),
    "a stream from one address": (1_500, True, 1),
    "a stream from many": (1_500, True, 250),
}


def new_buyer(address, request):
    buyer = socket.socket()
    buyer.settimeout(1)

    # Closing it then frees its port at once.
    buyer.setsockopt(socket.SOL_SOCKET, socket.SO_LINGER, struct.pack("ii", 1, 0))
    buyer.bind((address, 0))
    with suppress(ConnectionResetError, BrokenPipeError, TimeoutError):  # A buyer may be turned away.
        buyer.connect(("127.0.0.1", PORT))
        buyer.sendall(request.encode())
    return buyer


def run_crowd(request, size, is_stream, address_count):
    addresses = itertools.cycle(f"127.0.0.{1 + i}" for i in range(address_count))
    buyers = deque(new_buyer(next(addresses), request) for _ in range(size))
    end = time.monotonic() + CROWD_SECONDS
    while time.monotonic() < end:
        if is_stream:
            buyers.popleft().close()
            buyers.append(new_buyer(next(addresses), request))
        else:
            time.sleep(0.1)
    for buyer in buyers:
        buyer.close()


allow_open_files(2_048)
with Broker(two_ports=True, few_files=True):
    places = [f"47.{i % 997:03},-122.{i % 991:03}" for i in range(HOMES)]
    publish([listing(f"m{i}", 1_000 + i, 1_000 + i % 500, at=at) for i, at in enumerate(places)], port=AGENT_PORT)
    sold = 0
    for request, arrival in itertools.product(REQUESTS, ARRIVALS):
        print(f"{arrival}, sending {request}: ", end="", flush=True)
        waits = []
        with ThreadPoolExecutor(1) as pool:
            crowd = pool.submit(run_crowd, REQUESTS[request], *ARRIVALS[arrival])
            while not crowd.done():
                time.sleep(0.1)
                start = time.monotonic()
                reply = new_agent(AGENT_PORT).ask(f"SOLD m{sold}")
                waits.append(time.monotonic() - start)
                sold += 1
                assert reply == f"OK {HOMES + sold}", reply
            crowd.result()
        print(f"{len(waits)} sales, the slowest in {max(waits):.2f} s")
        assert max(waits) < 5, "the agent was held up"
