#!/usr/bin/env python3
"""Runs the largest track and alignment through each command of the built server.

With --long-names, every name is as long as it may be.
"""
import sys

from support.driver import Client, running_server

ROWS = 2_000_000
PADDING = 100 if "--long-names" in sys.argv else 0
OLD, NEW, NAME = (word.ljust(PADDING, "x") for word in ("chr1", "chr2", "peak"))


def feature(start, end):
    return f"{OLD} {start} {end} {NAME} +"


# There's a peak of 6 positions every 10, and a block that reverses the first 3 of each. They're
# all on one chromosome, and are sent out of order.
starts = [10 * (n * 7_919 % ROWS) for n in range(ROWS)]
peaks = "".join(f"{OLD} {at} {at + 6} {NAME} +\n" for at in starts).encode()
blocks = "".join(f"{OLD} {at} {at + 3} {NEW} {at} {at + 3} -\n" for at in starts).encode()
end = 10 * ROWS
last_peak = feature(end - 10, end - 4)
whole = feature(0, end)
too_large = f"ERR large that's more than {ROWS} rows"


def run_every_command():
    ann = Client("ann")
    ann.expect("LOAD peaks old", too_large, peaks + b"chr1 0 1\n")
    ann.expect("LOAD peaks old", f"OK {ROWS}", peaks)
    ann.expect("ALIGN lift old new", f"OK {ROWS}", blocks)
    ann.expect("LOAD whole old", "OK 1", f"{whole}\n".encode())

    ann.query("OVERLAP peaks peaks", ROWS, f"{last_peak} {last_peak} 6")
    ann.query("SUBTRACT whole peaks", ROWS, f"{whole} {end - 4} {end}")
    ann.query("UPSTREAM peaks peaks", ROWS, f"{last_peak} nearest {feature(end - 20, end - 14)} 4")
    cursor = ann.query("TRANSLATE peaks lift", 2 * ROWS, f"{last_peak} 2/2 {end - 7} {end - 4} lost")

    # Others are served during a long request.
    ann.send(f"SAVE {cursor} lifted")
    for bob in [Client("bob") for _ in range(5)]:
        bob.expect("LIST", "OK 0")
    assert ann.receive()[1] == f"OK {ROWS} mapped={3 * ROWS} ambiguous=0 lost={3 * ROWS}"
    ann.expect("COMMIT lifted lab/lifted", "OK")
    for name in ["peaks", "lift", "whole", "lifted"]:
        ann.expect(f"DROP {name}", "OK")


def run_many_chromosomes():
    """A draft assembly has a great many, and each has to be quick."""
    bob = Client("bob")
    contigs = "".join(f"contig{n} 0 5\n" for n in range(ROWS)).encode()
    bob.expect("LOAD contigs draft", f"OK {ROWS}", contigs)
    bob.query("OVERLAP contigs contigs", ROWS, "contig999999 0 5 . . contig999999 0 5 . . 5")
    bob.expect("DROP contigs", "OK")


def check_what_was_kept():
    bob = Client("bob")
    bob.expect("LIST", "OK 1", last_row=f"lab/lifted track new {ROWS} ann")
    bob.query("SCAN lab/lifted", ROWS, f"{NEW} {end - 10} {end - 7} {NAME} -")


with running_server():
    run_every_command()
    run_many_chromosomes()

with running_server() as server:
    check_what_was_kept()
    server.terminate()
    assert server.wait(timeout=20) == 0, "the server didn't stop cleanly"
