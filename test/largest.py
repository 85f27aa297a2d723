#!/usr/bin/env python3
# Runs each command of the built server on maps of the largest size, and checks how long it took.
import random
import time

from client import Client, Server

DISTRICTS, ACCOUNTS, CUSTOMERS = 10_000, 10_000, 100_000

# A change holds up every other manager. The slowest takes 1.5 s in the test runner's build, so this
# leaves room for a slow machine or disk. A search has a limit of its own.
MAX_SECONDS = 15


class TimedClient(Client):
    def ask(self, command, expected="ok"):
        start = time.monotonic()
        lines = super().ask(command, expected)
        seconds = time.monotonic() - start
        print(f"{seconds:6.2f}s {command.split()[0]:12} {lines[-1].strip()[:100]}")
        assert seconds < MAX_SECONDS or "suggest" in command, f"that took {seconds:.0f} s"
        return lines


def long(name):
    return name.ljust(64, "_")


def every_command():
    """1,000 territories on a grid, with the longest names and the largest amounts."""
    rng = random.Random(1)
    district = [long(f"d{i}") for i in range(DISTRICTS)]
    rep = [long(f"r{i}") for i in range(1_000)]
    edits = []
    for i in range(DISTRICTS):
        (y, x) = divmod(i, 100)
        neighbors = [district[i - 1]] * (x > 0) + [district[i - 100]] * (y > 0)
        owner = rep[y // 2 * 20 + x // 5]
        edits.append(f"district {district[i]} {owner} {rng.randrange(100_001)} {' '.join(neighbors)}")
    for i in range(CUSTOMERS):
        home = i % DISTRICTS
        edits.append(f"customer {long(f'c{i}')} {district[home]} 10000000000 {long(f'k{home}')}")

    with Server("grid") as server:
        client = TimedClient(server)
        client.load(edits)
        client.load(["#" + "x" * 8_000] * 4_200 + ["territories"], "error full")

        # The answer arrives although most of the file is still being sent.
        client.ask("\n".join(["LOAD", "remove customer " + long("c0"), *edits, "end"]), "error syntax")
        assert client.stream.readline() == ""
        client = TimedClient(server)

        client.ask(f"district extra {rep[0]} 1 {district[0]}", "error full")
        client.ask(f"customer extra {district[0]} 1", "error full")
        for command in [f"pin {long('c0')}", f"unpin {long('c0')}", "territories", "draft all"]:
            client.ask(command)
        client.ask("hire heir", "error full")
        client.ask(f"retire {rep[500]}")
        client.ask(f"suggest for {rep[500]}", "error conflict")
        client.ask(f"suggest for {rep[501]}", "ok 6 suggestions")
        client.ask("suggest", "ok 20 suggestions")
        for command in ["accept 20", "review", "confirm", "draft all", "hire heir"]:
            client.ask(command)

        # Every customer changes hands, with as many districts to a line as will fit.
        for at in range(0, DISTRICTS, 125):
            client.ask(f"move {' '.join(district[at:at + 125])} to heir")
        for kind, name in [("territory", "heir"), ("district", district[0]), ("chain", long("k0"))]:
            client.ask(f"show {kind} {name}")
        client.ask("review", "error broken: 999 problems")
        client.ask("handovers", "ok 999 handover lists")


def one_handover_of_everything():
    """The largest redraw is saved, and is there after a kill."""
    edits = [f"district {long('d0')} ann 100000"]
    edits += [f"district {long(f'd{i}')} ann 100000 {long(f'd{i - 1}')}" for i in range(1, DISTRICTS)]
    edits += [
        f"customer {long(f'c{i}')} {long(f'd{i % DISTRICTS}')} 10000000000 {long('k')}"
        for i in range(CUSTOMERS)
    ]
    with Server("row") as server:
        client = TimedClient(server)
        client.load(edits)
        for command in [f"show chain {long('k')}", "draft d", "hire bo", "retire ann to bo"]:
            client.ask(command)
        client.ask("review", "ok revenue 1,000,000,000,000,000.00 changes hands with 100,000")
        lists = client.ask("confirm")[:-1]
    with Server("row") as server:
        client = TimedClient(server)
        assert client.ask("handovers 1")[:-1] == lists and len(lists) == 3 + CUSTOMERS

        # A draft has room for four such steps, and not for a fifth.
        client.ask("draft e")
        for step, (leaver, heir) in enumerate([("bo", "ann"), ("ann", "bo")] * 2 + [("bo", "ann")]):
            client.ask(f"hire {heir}")
            client.ask(f"retire {leaver} to {heir}", "ok" if step < 4 else "error full")

        # Another redraw overrules every move, and the refused review lists each district's last.
        for command in ["draft f", "hire cy", "retire bo to cy", "review", "confirm", "draft e"]:
            client.ask(command)
        lines = client.ask("review", "error broken")
        assert lines[:DISTRICTS] == sorted(
            f"  skipped: {long(f'd{i}')} from ann to bo, since the map has changed\n"
            for i in range(DISTRICTS)
        )


def longest_border():
    """Two long rows, side by side. Most trades would cut one in two, and chains span the other."""
    rng = random.Random(2)
    half = DISTRICTS // 2
    edits = []
    for i in range(half):
        edits.append(f"district a{i} ann {rng.randrange(100_001)} " + f"a{i - 1}" * (i > 0))
        edits.append(f"district b{i} bo {rng.randrange(90_001)} a{i} " + f"b{i - 1}" * (i > 0))
    with Server("ladder") as server:
        client = TimedClient(server)
        client.load(edits)
        client.ask("draft d")

        # Another connection is served while the search runs.
        client.send("suggest")
        other = TimedClient(server)
        other.ask("draft d")
        other.ask("territories")
        other.ask("hire cy")
        client.answer("ok 20 suggestions")
        client.ask("accept 1", "error stale")
        client.ask("undo")
        client.ask("suggest for bo", "ok 20 suggestions")

        client.load(f"customer c{i} b{i} 1 k{min(i, half - 1 - i)}" for i in range(half))
        client.ask("retire bo")


def most_neighbors():
    """Each district has 50 neighbors, about half of them across the border."""
    rng = random.Random(3)
    edits = [
        f"district d{i} r{i % 2} {rng.randrange(100_001 - i % 2 * 10_000)} "
        + " ".join(f"d{other}" for other in range(max(i - 25, 0), i))
        for i in range(DISTRICTS)
    ]
    with Server("dense") as server:
        client = TimedClient(server)
        client.load(edits)
        client.ask("draft d")
        client.ask("suggest", "ok 20 suggestions")
        client.ask("suggest for r0", "ok 20 suggestions")
        client.ask("retire r0")


def chain_in_every_district():
    """One chain is in each of the leaver's 9,999 districts, which have 50 neighbors each."""
    edits = [
        f"district d{i:04} {'ann' if i < DISTRICTS - 1 else 'bo'} 5 "
        + " ".join(f"d{other:04}" for other in range(max(i - 25, 0), i))
        for i in range(DISTRICTS)
    ]
    edits += [f"customer c{i} d{i:04} 1 mart" for i in range(DISTRICTS - 1)]
    with Server("chain") as server:
        client = TimedClient(server)
        client.load(edits)
        client.ask("draft d")
        client.ask("retire ann", "ok retired ann and moved 9,999 districts")


def most_accounts():
    """One of 1,000 representatives has every key account, and so every customer."""
    rng = random.Random(4)
    rep = [long(f"r{i}") for i in range(1_000)]
    chain = [long(f"k{i}") for i in range(ACCOUNTS)]
    edits = []
    for i in range(DISTRICTS):
        (y, x) = divmod(i, 100)
        neighbors = [f"d{i - 1}"] * (x > 0) + [f"d{i - 100}"] * (y > 0)
        edits.append(f"district d{i} {rep[y // 2 * 20 + x // 5]} 100000 {' '.join(neighbors)}")
    edits += [
        f"customer {long(f'c{i}')} d{rng.randrange(DISTRICTS)} 10000000000 {chain[i % ACCOUNTS]}"
        for i in range(CUSTOMERS)
    ]
    edits += [f"account {name} {rep[999]} 100000" for name in chain]

    with Server("accounts") as server:
        client = TimedClient(server)
        client.load(edits)
        client.load(edits)
        client.ask(f"account extra {rep[0]} 1", "error full")
        client.ask(f"account {chain[0]} {rep[999]} 99999")
        client.ask(f"remove account {chain[0]}", "error conflict")
        assert len(client.ask("accounts")) == 2 + ACCOUNTS
        for command in [f"show territory {rep[999]}", "draft d", "suggest", "accept 1", "undo"]:
            client.ask(command)
        client.ask(f"suggest for {rep[999]}", "ok 9 suggestions")
        client.ask(f"assign {chain[0]} to {rep[0]}", "ok assigned 1 account")
        client.ask(f"retire {rep[999]} to {rep[998]}")
        client.ask("undo")
        client.ask(f"retire {rep[999]}")
        client.ask("review", "ok revenue 1,000,000,000,000,000.00 changes hands with 100,000")
        lists = client.ask("confirm")[:-1]
    with Server("accounts") as server:
        client = TimedClient(server)
        assert client.ask("handovers 1")[:-1] == lists


def most_work():
    """All of the work that a map can hold is one person's, and their neighbor has none."""
    edits = ["district d0 bo 0"]
    edits += [f"district d{i} ann 100000 d{i - 1}" for i in range(1, DISTRICTS)]
    edits += [f"account k{i} ann 100000" for i in range(ACCOUNTS)]
    with Server("work") as server:
        client = TimedClient(server)
        client.load(edits)
        client.ask("draft d")
        client.ask("suggest", "ok 20 suggestions")
        client.ask("suggest for bo", "ok 20 suggestions")

        # Assignments count toward a draft's size, so it has room for two such steps.
        for step, (leaver, heir) in enumerate([("ann", "cy"), ("cy", "dee"), ("dee", "eve")]):
            client.ask(f"hire {heir}")
            client.ask(f"retire {leaver} to {heir}", "ok" if step < 2 else "error full")


every_command()
one_handover_of_everything()
longest_border()
most_neighbors()
chain_in_every_district()
most_accounts()
most_work()
