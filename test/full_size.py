#!/usr/bin/env python3
"""Runs the built broker at its full size: 100,000 homes, hundreds of buyers and the longest lists."""
import os
import random
import time
from contextlib import contextmanager

from broker import Broker, Client, listing, new_agent, publish

BUYERS = int(os.environ.get("BUYERS", 200))
HOMES = 100_000


class Buyer(Client):
    def __init__(self):
        super().__init__()
        self.prices = {}  # The buyer's list, as the notices have it.

    def read_list(self):
        """Applies any notices that come first, and returns the lines of the list."""
        while True:
            word, lines = self.read_block()
            if word == "OK":
                return lines
            assert word == "NOTICE", word
            for line in lines:
                if line.split()[0] in ("ARRIVED", "REPRICED", "RESURFACED"):
                    self.prices.update(prices_in([line]))
                else:
                    del self.prices[line.split()[1]]


def prices_in(lines):
    return {words[1]: int(words[2].removeprefix("price=")) for words in map(str.split, lines)}


def random_listing(id, price, area, rng):
    return listing(
        id,
        price,
        area,
        beds=1 + area // 900 + rng.randrange(2),
        baths=rng.randint(1, 3),
        year=rng.randint(1900, 2026),
        at=f"{rng.uniform(47, 48):.6f},{rng.uniform(-123, -122):.6f}",
        address=f"{id:x<200}",
    )


def subscribe_all(buyers, searches):
    for buyer, search in zip(buyers, searches):
        buyer.send(f"SUBSCRIBE {search}")
    for buyer in buyers:
        buyer.prices = prices_in(buyer.read_list())


def show_all(buyers):
    for buyer in buyers:
        buyer.send("SHOW")
    lists = [buyer.read_list() for buyer in buyers]
    assert all(buyer.prices == prices_in(lines) for buyer, lines in zip(buyers, lists))
    return lists


def cheap_and_big(homes):
    """The frontier for `min:price max:area`, by one sweep in order of price."""
    unbeaten, best = {}, (0, 0)
    for id, (price, area) in sorted(homes.items(), key=lambda item: (item[1][0], -item[1][1])):
        if area > best[1] or (price, area) == best:
            unbeaten[id], best = price, (price, area)
    return unbeaten


@contextmanager
def timed(what):
    start = time.monotonic()
    yield
    print(f"{time.monotonic() - start:7.3f} s  {what}", flush=True)


rng = random.Random(1)
areas = [rng.randint(400, 5000) for _ in range(HOMES)]
homes = {f"m{i}": (area * rng.randint(250, 600), area) for i, area in enumerate(areas)}
searches = ["min:price max:area"] + [
    f"price<={rng.randint(500, 3000)}000 min:price max:area"
    f" min:distance({rng.uniform(47, 48):.3f},{rng.uniform(-123, -122):.3f})"
    for _ in range(BUYERS - 1)
]

with Broker():
    requests = [random_listing(id, price, area, rng) for id, (price, area) in homes.items()]
    with timed(f"list {HOMES} homes"):
        publish(requests)
    agent = new_agent()
    assert agent.ask(random_listing("one-more", 1, 1, rng)).startswith("ERR full ")

    buyers = [Buyer() for _ in searches]
    with timed(f"subscribe {BUYERS} buyers"):
        subscribe_all(buyers, searches)
    assert buyers[0].prices == cheap_and_big(homes)

    # The cheapest home is on every list, so each buyer has to look for what it hid.
    cheapest = min(buyers[0].prices, key=buyers[0].prices.get)
    with timed("sell a home that's on every list"):
        assert agent.ask(f"SOLD {cheapest}").startswith("OK ")
        del homes[cheapest]
        with timed("  meanwhile, sign in"):
            new_agent()
        show_all(buyers)

    requests = []
    for id in rng.sample(sorted(homes), 1000):
        price, area = homes.pop(id)
        if rng.random() < 0.5:
            requests.append(f"SOLD {id}")
        else:
            homes[id] = (round(price * rng.uniform(0.8, 1.2)), area)
            requests.append(f"PRICE {id} {homes[id][0]}")
    with timed("1000 sales and price changes"):
        publish(requests, connections=4)
        lists = show_all(buyers)
    assert buyers[0].prices == cheap_and_big(homes)

    with timed("rule out the 100 cheapest homes"):
        ruled_out = set(sorted(homes, key=homes.get)[:100])
        buyer = Buyer()
        subscribe_all([buyer], [searches[0] + "".join(f" not:{id}" for id in ruled_out)])
    assert buyer.prices == cheap_and_big({id: home for id, home in homes.items() if id not in ruled_out})

    # Any home between these eight places is unbeaten, as a step toward one is away from another.
    ring = [(46, -124), (46, -122.5), (46, -121), (47.5, -121), (49, -121), (49, -122.5), (49, -124), (47.5, -124)]
    near_all = " ".join(f"min:distance({north},{east})" for north, east in ring)
    limits = " ".join(f"distance({north},0)>=1" for north in range(15))
    with timed("refuse the widest search"):
        assert Client().ask(f"SUBSCRIBE {limits} price>=1 {near_all}").startswith("ERR too_broad ")
    budget = sorted(price for price, _ in homes.values())[5000] - 1
    with timed("send the longest list"):
        buyer = Buyer()
        buyer.send(f"SUBSCRIBE {limits} price<={budget} {near_all}")
        assert 4900 < len(buyer.read_list()) <= 5000

with timed("start again after a kill"):
    broker = Broker()
with broker:
    buyers = [Buyer() for _ in searches]
    for buyer, search in zip(buyers, searches):
        buyer.send(f"SUBSCRIBE {search}")
    assert [buyer.read_list() for buyer in buyers] == lists

    broker.terminate()
    assert broker.wait(20) == 0
    assert buyers[0].line() == "BYE draining"
