#!/usr/bin/env python3
"""Fills the built broker with buyers, when it may only have 1,024 open files."""
from broker import Client, allow_few_files, listing, new_agent, start_server

server = start_server(preexec_fn=allow_few_files)
try:
    agent, buyers = new_agent(), []
    while (reply := (buyer := Client()).ask("SUBSCRIBE min:price")) == "OK 0 0":
        buyers.append(buyer)
    assert reply == "BYE full", reply
    assert len(buyers) > 1024 / 2, f"only {len(buyers)} buyers fit"  # Each needs just its socket.

    # A full broker still saves changes, and serves the clients that it has.
    assert agent.ask(listing("a")) == "OK 1"
    assert all(buyer.line() == "NOTICE 1 1" for buyer in buyers)
finally:
    server.kill()
