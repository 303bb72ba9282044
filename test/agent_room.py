#!/usr/bin/env python3
"""Checks that 64 agents still fit once buyers have filled a broker that may have 1,024 open files."""
from broker import AGENT_PORT, Broker, fill_with_buyers, home, new_agent

ELM = home("elm")

with Broker(two_ports=True, few_files=True):
    assert new_agent(AGENT_PORT).ask(f"LIST {ELM}") == "OK 1"

    buyers = fill_with_buyers("OK 1 1", ELM)
    assert len(buyers) >= 512, f"only {len(buyers)} buyers fit"

    agents = [new_agent(AGENT_PORT) for _ in range(64)]
    assert agents[-1].ask("SOLD elm") == "OK 2"
    assert all([buyer.line(), buyer.line()] == ["NOTICE 2 1", "SOLD elm"] for buyer in buyers)

    # No agent was dropped to make room for another.
    assert all(agent.ask("SOLD elm").startswith("ERR missing ") for agent in agents)
