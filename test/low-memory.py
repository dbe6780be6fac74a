#!/usr/bin/env python3
"""Fills a small server's memory, and checks that it refuses more and keeps on answering."""
from support.driver import FULL, Client, running_server


def stacked(count):
    return b"chr1 0 5 peak +\n" * count


def long_named(count):
    return f"{'c' * 100} 0 5 {'p' * 100} +\n".encode() * count


with running_server(STET_MEMORY="200M"):
    ann = Client("ann")
    ann.expect("LOAD huge hg38", FULL, stacked(2_000_000))
    ann.expect("LOAD wide hg38", FULL, long_named(250_000))
    ann.expect("LOAD stack hg38", "OK 1400", stacked(1_400))
    ann.expect("OVERLAP stack stack", "OK 1")
    ann.expect("SAVE 1 squared", FULL)

    for number in range(100):
        ann.send(f"LOAD t{number} hg38", stacked(50_000))
        if (reply := ann.receive()[1]) != "OK 50000":
            break
    assert number > 2 and reply == FULL, f"load {number} gave {reply!r}"

    ann.query("SCAN t0", 50_000, "chr1 0 5 peak +")
    for dropped in range(number):
        ann.expect(f"DROP t{dropped}", "OK")
    ann.expect("LOAD again hg38", "OK 50000", stacked(50_000))

    # Each cursor that has begun holds a chart of this alignment, which takes about 15 MB.
    bob = Client("bob")
    blocks = "".join(f"chr1 {at} {at + 3} chr2 {at} {at + 3} +\n" for at in range(0, 1_000_000, 10))
    bob.expect("ALIGN lift hg38 next", "OK 100000", blocks.encode())
    bob.expect("LOAD one hg38", "OK 1", stacked(1))
    for cursor in range(1, 8):
        bob.expect("TRANSLATE one lift", f"OK {cursor}")
        bob.expect(f"FETCH {cursor} 1", "OK 1 more")
    ann.expect("LOAD crowded hg38", FULL, stacked(180_000))
