#!/usr/bin/env python3
"""Fills a small server's memory, and checks that it refuses more and keeps on answering."""
from support.driver import Client, start_server

FULL = "ERR full the server doesn't have the memory for that"


def stacked(count):
    return b"chr1 0 5 peak +\n" * count


def long_named(count):
    return f"{'c' * 100} 0 5 {'p' * 100} +\n".encode() * count


server = start_server(STET_MEMORY="200M")
try:
    ann = Client("ann")
    ann.expect("LOAD huge hg38", FULL, stacked(2_000_000))
    ann.expect("LOAD wide hg38", FULL, long_named(250_000))
    ann.expect("LOAD stack hg38", "OK 1400", stacked(1_400))
    ann.expect("OVERLAP stack stack", "OK 1")
    ann.expect("SAVE 1 squared", FULL)

    for number in range(100):
        ann.send(f"LOAD t{number} hg38", stacked(50_000))
        if (reply := ann.receive()[1]) != "OK 50000":
            break
    assert number > 2 and reply == FULL, f"load {number} gave {reply!r}"

    ann.query("SCAN t0", 50_000, "chr1 0 5 peak +")
    for dropped in range(number):
        ann.expect(f"DROP t{dropped}", "OK")
    ann.expect("LOAD again hg38", "OK 50000", stacked(50_000))
finally:
    server.kill()
