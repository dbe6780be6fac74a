#!/usr/bin/env python3
"""Fills a small server's connections with clients that have no token, and then signs in."""
import socket
import time

from support.driver import PORT, Client, running_server

MAX_FILES = 256


def connect_stranger(first_bytes):
    stranger = socket.create_connection(("127.0.0.1", PORT), timeout=120)
    stranger.sendall(first_bytes)
    time.sleep(0.005)
    return stranger


# Each stranger sends this much, and then waits.
for first_bytes in [b"", b"AUTH ", b"\n"]:
    with running_server(max_files=MAX_FILES):
        ann = Client("ann")
        strangers = [connect_stranger(first_bytes) for _ in range(MAX_FILES)]
        time.sleep(7)  # A new client's place is its own for 5 seconds.
        print(f"after strangers sent {first_bytes}", flush=True)
        Client("bob").expect("LIST", "OK 0")
        ann.expect("LIST", "OK 0")
