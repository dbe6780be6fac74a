#!/usr/bin/env python3
"""Starts, backs up and restores the built server with README.md's own commands."""
import itertools
import os
import re
import signal
import subprocess
import textwrap
import time
from concurrent.futures import ThreadPoolExecutor
from pathlib import Path

from support.driver import PORT, TOKENS, Client

README = (Path(__file__).parent.parent / "README.md").read_text()

# This stands in for cp. It takes its time over each file, as a copy to a slow disk does.
SLOW_CP = """
cp() {
  local from="${@: -2:1}" to="${@: -1}"
  mkdir "$to" || return
  for file in "$from"/*; do command cp -p "$file" "$to" && sleep 0.2 || return; done
}
"""


def commands_under(heading):
    """The first block of commands in a section, on this test's port."""
    section = re.search(rf"^#+ {heading}\n((?:[^#].*\n|\n)*)", README, re.MULTILINE)
    assert section, f"README.md has no section on {heading}"
    block = re.search(r"(^    .*\n)+", section[1], re.MULTILINE)[0]
    return textwrap.dedent(block).replace("7700", str(PORT))


class Operator:
    """One bash session, in which the server has been built and its tokens have been chosen."""

    def __init__(self):
        os.mkdir("tmp")
        os.symlink(os.environ["PROGRAM"], "tmp/main")
        self.shell = subprocess.Popen(
            ["bash"],
            env={**os.environ, "TOKENS": TOKENS},
            stdin=subprocess.PIPE,
            stdout=subprocess.PIPE,
            text=True,
            start_new_session=True,
        )

    def run(self, commands):
        """Returns what the commands print, up to when the server is listening."""
        self.shell.stdin.write(commands)
        self.shell.stdin.flush()
        signal.alarm(120)
        printed = []
        while not (line := self.shell.stdout.readline()).startswith("listening"):
            assert line, "bash ended"
            printed.append(line.strip())
        signal.alarm(0)
        return printed

    def start(self):
        commands = commands_under("Running it")
        self.run(commands[commands.index("tmp/main") :])

    def back_up(self):
        [line] = self.run(commands_under("Backing up"))
        assert line.startswith("saved "), line
        return line.removeprefix("saved ")

    def restore(self, backup):
        printed = self.run(f"BACKUP={backup}\n" + commands_under("Restoring"))
        assert printed == [f"restored {backup}"], printed

    def leave(self):
        os.killpg(self.shell.pid, signal.SIGKILL)


def undo_a_drop(operator):
    ann = Client("ann")
    rows = b"chr1 \t 10\t20\tg \t+\nchr1 30 40 gene -\nchr1 50 60\t\n"
    chain = b"chain 1 chr1 1000 + 0 110 chr1 1000 + 0 120 1\n50\t10 20\n50\n"
    ann.expect("LOAD a hg19", "OK 3", rows)
    ann.expect("ALIGN al hg19 hg38", "OK 1", b"chr1 0 100\tchr1 0 100\t+\n")
    ann.expect("CHAIN ch hg19 hg38", "OK 2", chain)
    ann.expect("COMMIT a lab/a", "OK")
    backup = operator.back_up()

    ann = Client("ann")
    ann.expect("DROP lab/a", "OK")
    ann.expect("LOAD b hg19", "OK 0", b"")
    operator.restore(backup)

    bob = Client("bob")
    assert Client("ann").names() == ["a", "al", "ch", "lab/a"]
    assert bob.names() == ["lab/a"]
    bob.expect("SCAN lab/a", "OK 1")
    assert bob.rows("FETCH 1") == ["chr1 10 20 g +", "chr1 30 40 gene -", "chr1 50 60 . ."]


def churn(researcher, prefix, kept):
    """Loads small tracks to keep and large ones to drop, until the server stops."""
    client = Client(researcher)
    large = f"{'c' * 100} 0 5 {'p' * 100} +\n".encode() * 50_000
    for name in (f"{prefix}-{number}" for number in itertools.count()):
        steps = [
            (f"LOAD {name} hg19", f"chr1 0 5 {name} +\n".encode()),
            (f"LOAD {name}-large hg19", large),
            (f"DROP {name}-large", None),
        ]
        for request, rows in steps:
            try:
                client.send(request, rows)
                reply = client.receive()[1]
            except ConnectionError:
                return
            if not reply.startswith("OK"):
                return
        kept.append((researcher, name))


def back_up_while_busy(operator):
    """Whatever the server is doing, a backup has all that was confirmed before it began."""
    operator.shell.stdin.write(SLOW_CP)
    confirmed = []
    for turn, delay in enumerate([0.3, 1.0, 2.0]):
        kept = []
        with ThreadPoolExecutor() as threads:
            churns = [threads.submit(churn, who, turn, kept) for who in ["cy", "di", "ed"]]
            while not kept and not any(each.done() for each in churns):
                time.sleep(0.05)
            time.sleep(delay)
            assert not any(each.done() for each in churns), "a load or a drop failed"
            confirmed += kept
            operator.restore(operator.back_up())

        for researcher, name in confirmed:
            Client(researcher).query(f"SCAN {name}", 1, f"chr1 0 5 {name} +")

        # What's saved after a restore has to last too.
        Client("flo").expect(f"LOAD t{turn} hg19", "OK 1", f"chr1 0 5 t{turn} +\n".encode())
        confirmed.append(("flo", f"t{turn}"))


def miss_the_server(operator):
    """If the commands don't stop the server, they mustn't copy or replace its data."""
    backup = operator.back_up()
    before = sorted(os.listdir())
    for heading in ["Backing up", "Restoring"]:
        Path("server.pid").write_text("")
        commands = f"BACKUP={backup}\n{commands_under(heading)}"
        assert operator.run(commands + "wait $!; echo listening as before\n") == []
        assert sorted(os.listdir()) == before


def time_out(*_):
    raise TimeoutError("the server didn't start")


signal.signal(signal.SIGALRM, time_out)
operator = Operator()
try:
    operator.start()
    undo_a_drop(operator)
    back_up_while_busy(operator)
    miss_the_server(operator)
finally:
    operator.leave()
