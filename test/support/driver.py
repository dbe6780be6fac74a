"""Starts the built server and talks to it. PROGRAM and PORT come from the environment."""
import os
import resource
import shutil
import socket
import subprocess
import time
from contextlib import contextmanager, suppress

PORT = int(os.environ["PORT"])
RESEARCHERS = ["ann", "bob", "cy", "di", "ed", "flo"]
FULL = "ERR full the server doesn't have the memory for that"


def token(researcher):
    return f"{researcher}-0123456789abcdef"


TOKENS = ",".join(f"{name}:{token(name)}" for name in RESEARCHERS)


@contextmanager
def running_server(max_files=None, **settings):
    """Kills the server afterwards, and waits for it, since a large one is slow to free its port."""

    def limit_files():
        if max_files is not None:
            resource.setrlimit(resource.RLIMIT_NOFILE, (max_files, max_files))

    server = subprocess.Popen(
        [os.environ["PROGRAM"], "--listen", f"127.0.0.1:{PORT}", "--data", "data"],
        env={**os.environ, **settings, "TOKENS": TOKENS},
        stdout=subprocess.PIPE,
        preexec_fn=limit_files,
    )
    try:
        assert server.stdout.readline().startswith(b"listening"), "the server didn't start"
        yield server
    finally:
        server.kill()
        server.wait()


def fresh_server(**settings):
    shutil.rmtree("data", ignore_errors=True)
    return running_server(**settings)


def spaced_blocks(count, chromosome="chr1"):
    starts = range(0, 100 * count, 100)
    return "".join(f"{chromosome} {at} {at + 90} {chromosome} {at} {at + 90} +\n" for at in starts).encode()


def spaced_features(count, chromosome="chr1", name="peak"):
    starts = range(0, 100 * count, 100)
    return "".join(f"{chromosome} {at} {at + 50} {name} +\n" for at in starts).encode()


class Client:
    def __init__(self, researcher):
        self.socket = socket.create_connection(("127.0.0.1", PORT), timeout=120)
        self.replies = self.socket.makefile("rb")
        self.expect(f"AUTH {token(researcher)}", "OK")

    def send(self, request, rows=None):
        body = b"" if rows is None else rows + b"END\n"
        self.socket.sendall(request.encode() + b"\n" + body)

    def receive(self):
        """Returns a reply's last row, and its last line."""
        last_row = b""
        while (line := self.replies.readline()).startswith(b"ROW"):
            last_row = line
        return last_row.decode().strip(), line.decode().strip()

    def expect(self, request, reply, rows=None, last_row=None):
        began = time.monotonic()
        self.send(request, rows)
        row, line = self.receive()
        print(f"{time.monotonic() - began:5.1f} s  {request[:80]}", flush=True)
        assert line == reply, f"{request} gave {line!r}"
        assert last_row is None or row == f"ROW {last_row}", f"{request} ended with {row!r}"

    def quit(self):
        """The server may have reset the connection already."""
        with suppress(ConnectionError):
            self.send("QUIT")
            self.replies.read()
        self.replies.close()
        self.socket.close()

    def is_saved(self, name, success):
        """Reads the reply to a save, which has to be made whole or refused for memory."""
        reply = self.receive()[1]
        assert reply in (success, FULL), f"saving {name} gave {reply!r}"
        assert (name in self.names()) == (reply == success), f"LIST disagrees with {reply!r}"
        return reply == success

    def begin_cursors(self, query, count):
        """Stops early if the connection runs out of memory, and returns how many it began."""
        for begun in range(count):
            try:
                self.send(query)
                self.send(f"FETCH {self.receive()[1].removeprefix('OK ')} 1")
                if self.receive()[1] != "OK 1 more":
                    return begun
            except ConnectionError:
                return begun
        return count

    def rows(self, request):
        """Returns all the rows of a reply, which has to end with OK."""
        self.send(request)
        rows = []
        while (line := self.replies.readline().decode().strip()).startswith("ROW "):
            rows.append(line.removeprefix("ROW "))
        assert line.startswith(f"OK {len(rows)}"), f"{request} gave {line!r}"
        return rows

    def names(self):
        return [row.split()[0] for row in self.rows("LIST")]

    def query(self, query, row_count, last_row):
        self.send(query)
        cursor = self.receive()[1].removeprefix("OK ")
        self.expect(f"FETCH {cursor}", f"OK {row_count} done", last_row=last_row)
        return cursor
