#!/usr/bin/env python3
"""Checks that 64 agents still fit once buyers have filled a broker that may have 1,024 open files."""
from broker import AGENT_PORT, Client, allow_few_files, home, new_agent, start_server

ELM = home("elm")

server = start_server("--agent-listen", f"127.0.0.1:{AGENT_PORT}", preexec_fn=allow_few_files)
try:
    assert new_agent(AGENT_PORT).ask(f"LIST {ELM}") == "OK 1"

    buyers = []
    while (reply := (buyer := Client()).ask("SUBSCRIBE min:price")) == "OK 1 1":
        assert buyer.line() == f"HOME {ELM}"
        buyers.append(buyer)
    assert reply == "BYE full", reply
    assert len(buyers) >= 512, f"only {len(buyers)} buyers fit"

    agents = [new_agent(AGENT_PORT) for _ in range(64)]
    assert agents[-1].ask("SOLD elm") == "OK 2"
    assert all([buyer.line(), buyer.line()] == ["NOTICE 2 1", "SOLD elm"] for buyer in buyers)

    # No agent was dropped to make room for another.
    assert all(agent.ask("SOLD elm").startswith("ERR missing ") for agent in agents)
finally:
    server.kill()
