#!/usr/bin/env python3
"""Makes the largest datasets on connections whose cursors take most of their 2 GiB."""
from support.driver import Client, fresh_server, spaced_blocks, spaced_features

ROWS = 2_000_000


def save_beside_seven_cursors():
    ann = Client("ann")
    ann.expect("ALIGN al hg19 hg38", f"OK {ROWS}", spaced_blocks(ROWS))
    ann.expect("LOAD big hg19", f"OK {ROWS // 2}", spaced_features(ROWS // 2))
    for cursor in range(1, 8):
        ann.expect("TRANSLATE big al", f"OK {cursor}")
        ann.expect(f"FETCH {cursor} 10", "OK 10 more")

    ann.expect("POOL p big big", f"OK {ROWS}")
    ann.expect("LOAD q hg19", f"OK {ROWS}", spaced_features(ROWS))
    row = "chr1 1000 1050 peak + 1/1 1000 1050 mapped chr1 1000 1050 peak + forward"
    ann.expect("FETCH 1 1", "OK 1 more", last_row=row)


def save_a_begun_cursor_with_the_longest_names():
    ann = Client("ann")
    chromosome = "c" * 100
    ann.expect("ALIGN al hg19 hg38", f"OK {ROWS}", spaced_blocks(ROWS, chromosome))
    ann.expect("LOAD one hg19", "OK 1", f"{chromosome} 0 200000000\n".encode())
    ann.expect("TRANSLATE one al", "OK 1")
    ann.expect("FETCH 1 10", "OK 10 more")
    ann.expect("SAVE 1 x", f"OK {ROWS} mapped=180000000 ambiguous=0 lost=20000000")


with fresh_server():
    save_beside_seven_cursors()
with fresh_server():
    save_a_begun_cursor_with_the_longest_names()
