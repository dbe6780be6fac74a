#!/usr/bin/env python3
"""Runs out of memory in ways that a save can't foresee. It has to get a reply all the same."""
import time

from support.driver import Client, fresh_server, spaced_blocks, spaced_features


def begin_cursors_during_a_load():
    ann, bob = Client("ann"), Client("bob")
    bob.expect("ALIGN al hg19 hg38", "OK 100000", spaced_blocks(100_000))
    bob.expect("LOAD one hg19", "OK 1", b"chr1 0 200\n")
    ann.socket.sendall(b"LOAD x hg19\n" + spaced_features(150_000))
    time.sleep(1)
    bob.begin_cursors("TRANSLATE one al", 6)
    ann.send("END")
    ann.is_saved("x", "OK 150000")


def save_a_lift_by_a_large_alignment():
    ann = Client("ann")
    ann.expect("ALIGN al hg19 hg38", "OK 1000000", spaced_blocks(1_000_000))
    ann.expect("LOAD one hg19", "OK 1", b"chr1 0 200\n")
    features = spaced_features(100_000)
    for number in range(45):
        ann.expect(f"LOAD f{number} hg19", "OK 100000", features)

    ann = Client("ann")
    ann.expect("LIFT one al 50", "OK 1")
    ann.send("SAVE 1 x")
    ann.is_saved("x", "OK 1 lifted=1 rejected=0")
    ann.expect("CLOSE 1", "OK")


with fresh_server(STET_MEMORY="200M"):
    begin_cursors_during_a_load()
with fresh_server(STET_MEMORY="1G"):
    save_a_lift_by_a_large_alignment()
