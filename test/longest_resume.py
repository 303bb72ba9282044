#!/usr/bin/env python3
"""Resumes from a mark at which a full market was all on the list. --max-list doesn't limit that one."""
import time

from broker import Broker, Client, listing, new_agent, publish

HOMES = 99_999  # That leaves room for the one that displaces them.

SEARCHES = {
    "exact ties": "max:beds",
    "trade-offs": "min:price max:area " + " ".join(f"min:distance({north},0)" for north in range(6)),
}

with Broker():
    keys = {name: Client().ask(f"SAVE {terms}").removeprefix("OK 0 0 key=") for name, terms in SEARCHES.items()}
    publish([listing(f"m{i}", 1000 + i, 1000 + i) for i in range(HOMES)])
    assert new_agent().ask(listing("best", 1, 999_999, beds=4)) == f"OK {HOMES + 1}"

    for name, key in keys.items():
        buyer = Client()
        assert buyer.ask(f"RESUME {key}") == f"OK {HOMES + 1} 1 whole"
        assert buyer.line().startswith("HOME best ")
        assert buyer.ask(f"SEEN {HOMES}") == f"OK {HOMES}"

        start = time.monotonic()
        reply = buyer.ask(f"RESUME {key}")
        print(f"{name}: {time.monotonic() - start:.2f} s", flush=True)
        assert reply == f"OK {HOMES + 1} {HOMES + 1} changes", reply
        assert {buyer.line() for _ in range(HOMES)} == {f"DISPLACED m{i} by=best" for i in range(HOMES)}
        assert buyer.line().startswith("ARRIVED best ")
