"""Starts the built broker and talks to it, for the scripts in this folder.

The test runner sets PROGRAM and PORT, and starts each script in an empty folder.
"""
import os
import resource
import socket
import subprocess
from concurrent.futures import ThreadPoolExecutor

PORT = int(os.environ["PORT"])
AGENT_PORT = PORT + 1
TOKEN = "0123456789abcdef0123456789abcdef"
FEW_FILES = 1_024


class Client:
    def __init__(self, address="127.0.0.1", port=PORT):
        self.socket = socket.create_connection(("127.0.0.1", port), timeout=120, source_address=(address, 0))
        self.input = self.socket.makefile(encoding="utf-8")

    def send(self, request):
        self.socket.sendall(request.encode() + b"\n")

    def line(self):
        return self.input.readline().rstrip("\n")

    def ask(self, request):
        self.send(request)
        return self.line()

    def read_block(self):
        """Reads a list or a notice, and returns its first word and the lines under it."""
        word, _, count = self.line().split()
        return word, [self.line() for _ in range(int(count))]


def home(id, price=300, area=100, beds=3, *, baths=1, year=1990, at="47.6,-122.3", address="1 Main St"):
    """A home's id and facts, as an agent lists them and a buyer is sent them."""
    return f"{id} price={price} area={area} beds={beds} baths={baths} year={year} at={at} address={address}"


def listing(*facts, **named_facts):
    return f"LIST {home(*facts, **named_facts)}"


def allow_open_files(count):
    """Sets this script's own limit, so that it can open that many connections."""
    _, most = resource.getrlimit(resource.RLIMIT_NOFILE)
    resource.setrlimit(resource.RLIMIT_NOFILE, (count, most))


def limit_to_few_files():
    resource.setrlimit(resource.RLIMIT_NOFILE, (FEW_FILES, FEW_FILES))


class Broker(subprocess.Popen):
    """A broker that has started listening. It's killed at the end of its `with` block."""

    def __init__(self, *flags, two_ports=False, few_files=False, **variables):
        command = [os.environ["PROGRAM"], "--listen", f"127.0.0.1:{PORT}", *flags]
        if two_ports:
            command += ["--agent-listen", f"127.0.0.1:{AGENT_PORT}"]
        super().__init__(
            command,
            env={**os.environ, "AGENTS": f"ann:{TOKEN}", **variables},
            stdout=subprocess.PIPE,
            preexec_fn=limit_to_few_files if few_files else None,
        )
        assert self.stdout.readline().startswith(b"listening")

    def __exit__(self, *failure):
        self.kill()
        super().__exit__(*failure)


def new_agent(port=PORT):
    agent = Client(port=port)
    reply = agent.ask(f"AGENT {TOKEN}")
    assert reply == "OK ann", reply
    return agent


def fill_with_buyers(first_line, *homes):
    """Subscribes buyers until one is turned away, and returns the rest. Each has to get that list."""
    buyers = []
    while (reply := (buyer := Client()).ask("SUBSCRIBE min:price")) == first_line:
        assert [buyer.line() for _ in homes] == [f"HOME {facts}" for facts in homes]
        buyers.append(buyer)
    assert reply == "BYE full", reply
    return buyers


def publish(requests, connections=50, port=PORT):
    def publish_share(first):
        agent, share = new_agent(port), requests[first::connections]
        for at in range(0, len(share), 100):
            batch = share[at : at + 100]
            agent.send("\n".join(batch))
            for _ in batch:
                reply = agent.line()
                assert reply.startswith("OK "), reply

    with ThreadPoolExecutor(connections) as pool:
        list(pool.map(publish_share, range(connections)))
