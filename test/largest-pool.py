#!/usr/bin/env python3
"""Runs the largest pools, of few tracks and of many, through the built server.

With --long-names, every name is as long as it may be.
"""
import sys

from support.driver import Client, running_server

ROWS = 2_000_000
PADDING = 100 if "--long-names" in sys.argv else 0
CHROMOSOME, NAME = (word.ljust(PADDING, "x") for word in ("chr1", "peak"))
too_large = f"ERR large that's more than {ROWS} rows"


def feature(number):
    return f"{CHROMOSOME} {10 * number} {10 * number + 6} {NAME} +"


def load(client, name, size):
    rows = "".join(f"{feature(number)}\n" for number in range(size))
    client.expect(f"LOAD {name} hg38", f"OK {size}", rows.encode())


with running_server():
    ann = Client("ann")
    load(ann, "big", ROWS // 2)
    load(ann, "rep1", 2)
    ann.expect("POOL full big big", f"OK {ROWS}")
    ann.expect("POOL x big big rep1", too_large)
    ann.expect("POOL x" + " big" * 1_000, too_large)
    ann.expect("LIST", "OK 3", last_row="rep1 track hg38 2 ann")

    # This is here for its time, which a pool's should be near.
    cursor = ann.query("SCAN full", ROWS, feature(ROWS // 2 - 1))
    ann.expect(f"SAVE {cursor} scanned", f"OK {ROWS}")
    ann.expect(f"CLOSE {cursor}", "OK")
    for name in ["big", "full", "scanned"]:
        ann.expect(f"DROP {name}", "OK")

    # That's about as many tracks as fit on a line.
    load(ann, "t", ROWS // 2_000)
    ann.expect("POOL many" + " t" * 2_000, f"OK {ROWS}")
    ann.query("SCAN many", ROWS, feature(ROWS // 2_000 - 1))
