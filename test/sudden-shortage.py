#!/usr/bin/env python3
"""Runs out of memory in ways that a save can't foresee. It has to get a reply all the same."""
import time

from support.driver import Client, fresh_server, spaced_blocks, spaced_features


def begin_cursors_during_a_load():
    ann, bob = Client("ann"), Client("bob")
    bob.expect("ALIGN al hg19 hg38", "OK 100000", spaced_blocks(100_000))
    bob.expect("LOAD one hg19", "OK 1", b"chr1 0 200\n")
    ann.socket.sendall(b"LOAD x hg19\n" + spaced_features(150_000))
    time.sleep(1)
    bob.begin_cursors("TRANSLATE one al", 6)
    ann.send("END")
    ann.is_saved("x", "OK 150000")


def save_a_lift_by_a_large_alignment():
    ann = Client("ann")
    ann.expect("ALIGN al hg19 hg38", "OK 1000000", spaced_blocks(1_000_000))
    ann.expect("LOAD one hg19", "OK 1", b"chr1 0 200\n")
    features = spaced_features(100_000)
    for number in range(45):
        ann.expect(f"LOAD f{number} hg19", "OK 100000", features)

    ann = Client("ann")
    ann.expect("LIFT one al 50", "OK 1")
    ann.send("SAVE 1 x")
    ann.is_saved("x", "OK 1 lifted=1 rejected=0")
    ann.expect("CLOSE 1", "OK")


def pause_beside_cursors(row_count):
    """The runtime may take memory back from work that has waited a second, and saved nothing."""
    ann = Client("ann")
    ann.expect("ALIGN al hg19 hg38", "OK 100000", spaced_blocks(100_000))
    ann.expect("ALIGN few hg19 hg38", "OK 5000", spaced_blocks(5_000))
    ann.expect("LOAD one hg19", "OK 1", b"chr1 0 200\n")
    for name in ["few", "one"]:
        ann.expect(f"COMMIT {name} lab/{name}", "OK")
    features = spaced_features(50_000)
    for number in range(7):
        ann.expect(f"LOAD f{number} hg19", "OK 50000", features)

    ann = Client("ann")
    assert ann.begin_cursors("TRANSLATE one al", 3) == 3

    request = b"LOAD x hg19\n" + spaced_features(row_count)
    ann.socket.sendall(request if row_count else b"")
    time.sleep(1.5)
    bobs, resets = [], 0
    while resets < 20:
        bobs.append(Client("bob"))
        resets += 1 - bobs[-1].begin_cursors("TRANSLATE lab/one lab/few", 1)
    time.sleep(0.2)

    ann.socket.sendall(b"END\n" if row_count else request + b"END\n")
    ann.is_saved("x", f"OK {row_count}")
    for bob in bobs:
        bob.quit()
    time.sleep(0.05)  # The server's measure of its memory is a little behind.
    ann.expect("FETCH 1 1", "OK 1 more", last_row="chr1 0 200 . . 2/4 90 100 lost")


# She pauses before her load, partway through it, and after it's been refused.
for rows in [0, 50_000, 500_000]:
    with fresh_server(STET_MEMORY="200M"):
        pause_beside_cursors(rows)
with fresh_server(STET_MEMORY="200M"):
    begin_cursors_during_a_load()
with fresh_server(STET_MEMORY="1G"):
    save_a_lift_by_a_large_alignment()
