#!/usr/bin/env python3
"""Runs the largest chain files and track through CHAIN, LIFT and SAVE on the built server.

With --long-names, every name is as long as it may be.
"""
import sys

from support.driver import Client, running_server

ROWS = 2_000_000
PADDING = 100 if "--long-names" in sys.argv else 0
OLD, NEW, NAME = (word.ljust(PADDING, "x") for word in ("chr1", "chr2", "gene"))
end = 10 * ROWS
whole = f"{OLD} 0 {end} {NAME} +"


def run_one_chain(ann):
    """It reverses the first 9 positions of every 10, and closes up the gaps."""
    header = f"chain 0 {OLD} {end} + 0 {end} {NEW} {9 * ROWS + 1} - 0 {9 * ROWS}\n".encode()
    steps = b"9 1 0\n" * ROWS
    one_more = b"chain 0 a 1 + 0 1 b 1 + 0 1\n1\n"
    too_large = f"ERR large that's more than {ROWS} rows"
    ann.expect("CHAIN over old new", too_large, header + steps + b"0\n" + one_more)
    ann.expect("CHAIN over old new", f"OK {ROWS}", header + steps + b"0\n")

    # Every other gene reaches into a gap.
    genes = "".join(f"{OLD} {10 * n} {10 * n + 9 + n % 2} {NAME} +\n" for n in range(ROWS))
    ann.expect("LOAD genes old", f"OK {ROWS}", genes.encode())
    last = f"{OLD} {end - 10} {end} {NAME} + 9 0 0 1"
    cursor = ann.query("LIFT genes over", ROWS, f"{last} partial")
    half = ROWS // 2
    ann.expect(f"SAVE {cursor} failed rejected", f"OK {half} lifted={half} rejected={half}")
    ann.expect(f"CLOSE {cursor}", "OK")
    ann.expect("DROP failed", "OK")

    cursor = ann.query("LIFT genes over 90", ROWS, f"{last} lifted {NEW} 1 10 {NAME} - reversed")
    ann.expect(f"SAVE {cursor} lifted", f"OK {ROWS} lifted={ROWS} rejected=0")
    ann.expect(f"CLOSE {cursor}", "OK")

    moved = f"{NEW} 1 {9 * ROWS + 1} {NAME} - reversed"
    ann.query("LIFT whole over 90", 1, f"{whole} {9 * ROWS} 0 0 {ROWS} lifted {moved}")
    for name in ["over", "genes", "lifted"]:
        ann.expect(f"DROP {name}", "OK")


def run_many_chains(ann):
    """Each goes to a chromosome of its own, so one feature has as many groups as there can be."""
    chains = "".join(
        f"chain 0 {OLD} {end} + {at} {at + 9} {str(at).ljust(PADDING, 'x')} 9 + 0 9\n9\n\n"
        for at in range(0, end, 10)
    )
    ann.expect("CHAIN scattered old new", f"OK {ROWS}", chains.encode())
    ann.query("LIFT whole scattered 90", 1, f"{whole} 9 {9 * ROWS - 9} 0 {ROWS} split")


with running_server():
    client = Client("ann")
    client.expect("LOAD whole old", "OK 1", f"{whole}\n".encode())
    run_one_chain(client)
    run_many_chains(client)
