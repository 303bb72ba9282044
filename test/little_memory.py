#!/usr/bin/env python3
"""Checks that an agent can list and sell once buyers' long lists have used up the broker's memory."""
from contextlib import suppress

from broker import AGENT_PORT, Broker, Client, allow_open_files, listing, new_agent, publish

HOMES = 4_000


def gets_list(buyer):
    with suppress(ConnectionError):
        buyer.send("SUBSCRIBE max:beds")
        lines_left = 1 + HOMES
        while lines_left > 0 and (received := buyer.socket.recv(1 << 20)):
            lines_left -= received.count(b"\n")
        return lines_left == 0
    return False


allow_open_files(2_048)
with Broker(two_ports=True, STET_MEMORY="128M"):
    publish([listing(f"m{i}", 1000 + i, 1000 + i) for i in range(HOMES)], port=AGENT_PORT)
    buyers, turned_away = [], 0
    while turned_away < 50:
        if gets_list(buyer := Client()):
            buyers.append(buyer)
        else:
            turned_away += 1
    print(f"{len(buyers)} buyers fit")
    assert len(buyers) >= 100

    agent = new_agent(AGENT_PORT)
    replies = [agent.ask(listing("one-more")), agent.ask("SOLD m0")]
    assert replies == [f"OK {HOMES + 1}", f"OK {HOMES + 2}"], replies
