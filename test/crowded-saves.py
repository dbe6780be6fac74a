#!/usr/bin/env python3
"""Makes datasets of every kind on a small server, from those that fit to those that can't.

Whatever the names' length, and however many researchers act at once, each request has to be saved
whole or refused for memory, and its connection has to go on working.
"""
from concurrent.futures import ThreadPoolExecutor
from itertools import product

from support.driver import FULL, RESEARCHERS, Client, running_server

THOUSANDS_OF_ROWS = [5, 50, 100, 150, 200, 250, 300]


def load(client, name, thousands):
    client.send("LOAD made old", f"{name} 0 5 {name} +\n".encode() * (1_000 * thousands))


def align(client, name, thousands):
    client.send("ALIGN made old new", f"{name} 0 5 {name} 0 5 +\n".encode() * (1_000 * thousands))


def chain(client, name, thousands):
    size = 1_000 * thousands
    header = f"chain 0 {name} {size} + 0 {size} {name} {size} + 0 {size}\n".encode()
    client.send("CHAIN made old new", header + b"1 0 0\n" * (size - 1) + b"1\n")


def save(client, name, thousands):
    client.send(f"SAVE {client.cursors[name, thousands]} made")


def pool(client, name, thousands):
    client.send("POOL made" + f" part{len(name)}" * thousands)


def load_parts(client, names):
    """Gives the client tracks of 1,000 rows, to be pooled."""
    for name in names:
        client.expect(f"LOAD part{len(name)} old", "OK 1000", f"{name} 0 5 {name} +\n".encode() * 1_000)


def open_cursors(client, names):
    """Gives the client a cursor for each size of result, on tracks that are small themselves."""
    client.cursors = {}
    for name in names:
        row = f"{name} 0 5 {name} +\n".encode()
        client.expect("LOAD thousand old", "OK 1000", row * 1_000)
        for thousands in THOUSANDS_OF_ROWS:
            client.expect("LOAD few old", f"OK {thousands}", row * thousands)
            client.send("OVERLAP thousand few")
            client.cursors[name, thousands] = client.receive()[1].removeprefix("OK ")
            client.expect("DROP few", "OK")
        client.expect("DROP thousand", "OK")


def is_saved(client, make, name, thousands):
    make(client, name, thousands)
    reply = client.receive()[1]
    assert reply in (f"OK {1_000 * thousands}", FULL), f"it gave {reply!r}"
    return reply != FULL


with running_server(STET_MEMORY="200M"):
    names = ["c", "c" * 100]
    clients = [Client(researcher) for researcher in RESEARCHERS]
    for client in clients:
        open_cursors(client, names)
        load_parts(client, names)

    ways = [load, align, chain, save, pool]
    for make, name, crowd, thousands in product(
        ways, names, [clients[:1], clients], THOUSANDS_OF_ROWS
    ):
        print(f"{len(crowd)} {make.__name__} {thousands},000 rows, names of {len(name)}", flush=True)
        with ThreadPoolExecutor(len(crowd)) as threads:
            saved = list(threads.map(lambda client: is_saved(client, make, name, thousands), crowd))

        assert all(saved) or len(crowd) * thousands > 50, "a size that fits was refused"
        for client, was_saved in zip(crowd, saved):
            client.expect("DROP made", "OK" if was_saved else "ERR missing there's nothing named made")
