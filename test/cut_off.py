#!/usr/bin/env python3
# Checks that `suggest` gives up after 30 s. How long a map takes depends on the machine, and work
# takes no time in a simulated test, so this pauses the built server in the middle of a search.
import random
import signal
import time
from concurrent.futures import ThreadPoolExecutor

from client import PORT, Client, Server


def ladder():
    """Two long rows, side by side, which take about a second to search."""
    rng = random.Random(2)
    for i in range(2_500):
        yield f"district a{i} ann {rng.randrange(100_001)} " + f"a{i - 1}" * (i > 0)
        yield f"district b{i} bo {rng.randrange(90_001)} a{i} " + f"b{i - 1}" * (i > 0)


def answers_after_pause(port, seconds):
    """The answers to a `suggest` that's held up for this long, to `accept`, and to another try."""
    with Server(f"data{seconds}", port) as server:
        client = Client(server)
        client.load(ladder())
        client.ask("draft d")
        client.ask("suggest")

        # By the time that another client has been served, the search has begun.
        client.send("suggest")
        Client(server).ask("drafts", "ok 1 draft\n")
        server.process.send_signal(signal.SIGSTOP)
        time.sleep(seconds)
        server.process.send_signal(signal.SIGCONT)
        answers = client.answer(""), client.ask("accept 1", ""), client.ask("suggest", "")
        return tuple(lines[-1].strip() for lines in answers)


with ThreadPoolExecutor() as pool:
    in_time, too_late = pool.map(answers_after_pause, [PORT, PORT + 1], [20, 31])

found = "ok 20 suggestions; accept N takes the first N"
assert in_time[0] == found and in_time[1].startswith("ok moved"), in_time
assert too_late == (
    "error down: that took too long",
    "error conflict: ask for suggestions first, with: suggest",
    found,
), too_late
