#!/usr/bin/env python3
"""Makes datasets of every kind on a small server, while a colleague's cursors take its memory.

However much they take, and whenever they take it, each request has to be saved whole or refused
for memory, and its connection and cursor have to go on working.
"""
import time
from contextlib import redirect_stdout
from itertools import product

from support.driver import Client, running_server, spaced_blocks, spaced_features

ROWS = 130_000

# A cursor that has begun holds a chart of its alignment, at about 150 bytes for each block.
BLOCKS = {"large": 100_000, "medium": 10_000, "small": 1_000}

# How many cursors of each size Bob begins. FILL leaves no room for any more.
FILL = {"large": 20, "medium": 20, "small": 300}
CROWDS = [{"large": 4}, FILL]

header = f"chain 0 chr1 {2 * ROWS} + 0 {2 * ROWS - 1} chr1 {ROWS} + 0 {ROWS}\n".encode()
chain = header + b"1 1 0\n" * (ROWS - 1) + b"1\n"
long_named = spaced_features(ROWS // 2, "c" * 100, "p" * 100)
total = 100 * BLOCKS["large"]

# Each has the query that it needs, if any, the request, and the reply if it's saved.
REQUESTS = [
    (None, b"LOAD made old\n" + spaced_features(ROWS) + b"END\n", f"OK {ROWS}"),
    (None, b"LOAD made old\n" + long_named + b"END\n", f"OK {ROWS // 2}"),
    (None, b"ALIGN made old new\n" + spaced_blocks(ROWS) + b"END\n", f"OK {ROWS}"),
    (None, b"CHAIN made old new\n" + chain + b"END\n", f"OK {ROWS}"),
    (None, b"POOL made" + b" lab/part" * (ROWS // 1_000) + b"\n", f"OK {ROWS}"),
    (None, b"POOL made" + b" t" * 2_000 + b"\n", f"OK {ROWS}"),
    ("OVERLAP lab/part lab/stack", b"SAVE 2 made\n", f"OK {ROWS}"),
    ("LIFT lab/one lab/large 50", b"SAVE 2 made\n", "OK 1 lifted=1 rejected=0"),
    (
        "TRANSLATE lab/all lab/large",
        b"SAVE 2 made\n",
        f"OK {total // 100} mapped={total * 9 // 10} ambiguous=0 lost={total // 10}",
    ),
]


def share_data():
    cy = Client("cy")
    datasets = [("ALIGN", name, "old new", spaced_blocks(size)) for name, size in BLOCKS.items()]
    datasets += [
        ("LOAD", "one", "old", b"chr1 0 200\n"),
        ("LOAD", "all", "old", f"chr1 0 {total}\n".encode()),
        ("LOAD", "stack", "old", f"chr1 0 {total}\n".encode() * (ROWS // 1_000)),
        ("LOAD", "part", "old", spaced_features(1_000)),
    ]
    for command, name, genomes, rows in datasets:
        cy.expect(f"{command} {name} {genomes}", f"OK {len(rows.splitlines())}", rows)
        cy.expect(f"COMMIT {name} lab/{name}", "OK")
    Client("ann").expect("LOAD t old", f"OK {ROWS // 2_000}", spaced_features(ROWS // 2_000))


def begin_crowd(crowd):
    """Each cursor has its own connection, so the others stay if it's reset."""
    clients = []
    for size, count in crowd.items():
        for _ in range(count):
            clients.append(Client("bob"))
            if not clients[-1].begin_cursors(f"TRANSLATE lab/one lab/{size}", 1):
                break
    return clients


def is_saved_in_a_crowd(query, request, success, own, crowd, sent_before):
    """`own` is the size of Ann's cursor."""
    ann = Client("ann")
    assert ann.begin_cursors(f"TRANSLATE lab/one lab/{own}", 1), "the memory wasn't given back"
    if query:
        ann.expect(query, "OK 2")

    ann.socket.sendall(request[:sent_before])
    if 0 < sent_before < len(request):
        time.sleep(0.2)  # for the server to read that much
    bobs = begin_crowd(crowd)
    ann.socket.sendall(request[sent_before:])
    is_saved = ann.is_saved("made", success)
    for bob in bobs:
        bob.quit()

    time.sleep(0.05)  # The server's measure of its memory is a little behind.
    ann.expect("FETCH 1 1", "OK 1 more", last_row="chr1 0 200 . . 2/4 90 100 lost")
    if is_saved:
        ann.expect("DROP made", "OK")
    ann.quit()
    return is_saved


with running_server(STET_MEMORY="200M"):
    share_data()
    for query, request, success in REQUESTS:
        # Bob comes before the request, in the middle, just before its end, or as it's carried out.
        size = len(request)
        moments = [0, size // 2, size - 1, size] if request.endswith(b"END\n") else [0, size]
        cases = [*product(["large"], CROWDS, moments), ("medium", FILL, 0)]
        for own, crowd, sent_before in cases:
            print(f"{query or request[:20]}, {own} cursor, {crowd} after {sent_before} bytes", flush=True)
            with redirect_stdout(None):
                is_saved_in_a_crowd(query, request, success, own, crowd, sent_before)

        assert is_saved_in_a_crowd(query, request, success, "large", {}, 0), "it fits, but was refused"
