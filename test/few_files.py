#!/usr/bin/env python3
"""Fills the built broker with buyers, when it may only have 1,024 open files."""
from broker import FEW_FILES, Broker, fill_with_buyers, listing, new_agent

with Broker(few_files=True):
    agent = new_agent()
    buyers = fill_with_buyers("OK 0 0")
    assert len(buyers) > FEW_FILES / 2, f"only {len(buyers)} buyers fit"  # Each needs just its socket.

    # A full broker still saves changes, and serves the clients that it has.
    assert agent.ask(listing("a")) == "OK 1"
    assert all(buyer.line() == "NOTICE 1 1" for buyer in buyers)
