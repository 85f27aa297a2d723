#!/usr/bin/env python3
# Checks that `suggest` gives up after 30 s. How long a map takes depends on the machine, and work
# takes no time in a simulated test, so this pauses the built server in the middle of a search.
# The test runner sets PROGRAM and PORT.
import os
import random
import signal
import socket
import subprocess
import time
from concurrent.futures import ThreadPoolExecutor

TOKEN = "a-token-for-this-test"


class Client:
    def __init__(self, port):
        self.stream = socket.create_connection(("127.0.0.1", port), timeout=120).makefile("rw")
        assert self.ask(f"login {TOKEN}").startswith("ok")

    def send(self, command):
        self.stream.write(command + "\n")
        self.stream.flush()

    def summary(self):
        """Reads an answer, and returns its last line."""
        while (line := self.stream.readline()).startswith(" "):
            pass
        return line.strip()

    def ask(self, command):
        self.send(command)
        return self.summary()


def ladder():
    """Two long rows, side by side, which take about a second to search."""
    rng = random.Random(2)
    for i in range(2_500):
        yield f"district a{i} ann {rng.randrange(100_001)} " + f"a{i - 1}" * (i > 0)
        yield f"district b{i} bo {rng.randrange(90_001)} a{i} " + f"b{i - 1}" * (i > 0)


def answers_after_pause(port, seconds):
    """The answers to a `suggest` that's held up for this long, to `accept`, and to another try."""
    server = subprocess.Popen(
        [os.environ["PROGRAM"], "--listen", f"127.0.0.1:{port}", "--data", f"data{seconds}"],
        env={**os.environ, "MANAGERS": f"max:{TOKEN}"},
        stdout=subprocess.PIPE,
    )
    try:
        assert server.stdout.readline().startswith(b"listening on")
        client = Client(port)
        for command in ["\n".join(["load", *ladder(), "end"]), "draft d", "suggest"]:
            assert client.ask(command).startswith("ok")

        # By the time that another client has been served, the search has begun.
        client.send("suggest")
        assert Client(port).ask("drafts") == "ok 1 draft"
        server.send_signal(signal.SIGSTOP)
        time.sleep(seconds)
        server.send_signal(signal.SIGCONT)
        return client.summary(), client.ask("accept 1"), client.ask("suggest")
    finally:
        server.kill()
        server.wait()


first_port = int(os.environ["PORT"])
with ThreadPoolExecutor() as pool:
    in_time, too_late = pool.map(answers_after_pause, [first_port, first_port + 1], [20, 31])

found = "ok 20 suggestions; accept N takes the first N"
assert in_time[0] == found and in_time[1].startswith("ok moved"), in_time
assert too_late == (
    "error down: that took too long",
    "error conflict: ask for suggestions first, with: suggest",
    found,
), too_late
