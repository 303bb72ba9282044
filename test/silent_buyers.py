#!/usr/bin/env python3
"""Checks that 2,000 subscribers who are owed no line don't hold up an agent's 10,000 changes.

The limits are for four idle cores, and other scripts run beside this one. So it counts the broker's
processor time, on all cores together. On an idle machine, set WALL_CLOCK=1 to count real time.
"""
import os
import resource
import time

from broker import AGENT_PORT, Client, new_agent, start_server

BUYERS = 2_000
CHANGES = 10_000


def home(id, price=300, beds=3):
    return f"{id} price={price} area=100 beds={beds} baths=1 year=1990 at=47.6,-122.3 address=1 Main St"


def seconds():
    if os.environ.get("WALL_CLOCK"):
        return time.monotonic()
    with open(f"/proc/{server.pid}/stat") as stat:
        user, system = stat.read().rpartition(")")[2].split()[11:13]
    return (int(user) + int(system)) / os.sysconf("SC_CLK_TCK")


def check_all_hear(buyers, lines):
    for buyer in buyers:
        assert [buyer.line() for _ in lines] == lines


_, most_files = resource.getrlimit(resource.RLIMIT_NOFILE)
resource.setrlimit(resource.RLIMIT_NOFILE, (4_096, most_files))

server = start_server("--agent-listen", f"127.0.0.1:{AGENT_PORT}")
try:
    agent, buyers = new_agent(AGENT_PORT), [Client() for _ in range(BUYERS)]
    for buyer in buyers:
        buyer.send("SUBSCRIBE beds>=5 min:price")
    check_all_hear(buyers, ["OK 0 0"])

    start = seconds()
    for first in range(0, CHANGES, 100):
        batch = range(first, first + 100)
        agent.send("\n".join(f"LIST {home(f'h{i}')}" for i in batch))
        assert [agent.line() for _ in batch] == [f"OK {i + 1}" for i in batch]
        assert seconds() - start <= 15, f"{batch.stop} changes took over 15 s"
    print(f"{seconds() - start:.1f} s")

    big = home("big", beds=5)
    assert agent.ask(f"LIST {big}") == "OK 10001"
    check_all_hear(buyers, ["NOTICE 10001 1", f"ARRIVED {big}"])

    start = seconds()
    assert agent.ask("SOLD big") == "OK 10002"
    check_all_hear(buyers, ["NOTICE 10002 1", "SOLD big"])
    assert seconds() - start <= 1, "the sale was slow to reach the buyers"
finally:
    server.kill()
