#!/usr/bin/env python3
"""Runs README.md's own commands on the built server: its first example, and those for real use.

The test runner sets PROGRAM and PORT.
"""
import contextlib
import os
import re
import shutil
import signal
import socket
import subprocess
import textwrap
from pathlib import Path

from noon import TODAY, ZONE

PORT = int(os.environ["PORT"])
HOME = Path("a home").resolve()
README = (Path(__file__).resolve().parent.parent / "README.md").read_text()


def blocks_under(heading):
    """Returns the indented blocks in one section of README.md."""
    section = README.split(f"\n## {heading}\n")[1].split("\n## ")[0]
    return [textwrap.dedent(block) for block in re.findall(r"(?:^    .*\n)+", section, re.M)]


TRIAL_START, CONNECT, *TRIAL_EXCHANGES = blocks_under("Try it")
FIRST_START, LATER_START = blocks_under("Running it in an office")
BACK_UP, RESTORE = blocks_under("Backing up and restoring")


@contextlib.contextmanager
def started(commands, folder):
    shell = subprocess.Popen(
        ["sh", "-ec", commands.replace("stet build", "").replace(":7000", f":{PORT}")],
        cwd=folder,
        env={
            "PATH": os.environ["PATH"],
            "HOME": str(HOME),
            "TMPDIR": str(HOME),
            "TZ": ZONE,
            "CLERKS": "ann:ann-example-token",
            "RECEPTION": "rita:rita-example-token",
        },
        stdin=subprocess.PIPE,
        stdout=subprocess.PIPE,
        start_new_session=True,
    )
    try:
        yield shell
    finally:
        if shell.poll() is None:
            os.killpg(shell.pid, signal.SIGTERM)
        shell.communicate(timeout=30)  # Its output ends when the server does.


def expect_reply(commands, folder, request, expected):
    """Starts the server, sends it one request from reception, and stops it."""
    with started(commands, folder) as server:
        assert server.stdout.readline().startswith(b"listening on")
        with socket.create_connection(("127.0.0.1", PORT), timeout=30) as desk:
            desk.sendall(f"AUTH reception rita-example-token\n{request}\n".encode())
            replies = desk.makefile()
            assert replies.readline() == "OK rita\n"
            reply = "\n".join(replies.readline().rstrip("\n") for _ in expected.splitlines())
            assert reply == expected, f"{request} got {reply}"


def expect_success(commands):
    with started(commands, HOME) as shell:
        assert shell.wait(30) == 0


def expect_refusal():
    with started(LATER_START, HOME) as server:
        assert server.wait(30) == 2


def folder_with_a_build(name):
    (HOME / name / "tmp").mkdir(parents=True)
    (HOME / name / "tmp/main").symlink_to(os.environ["PROGRAM"])
    return HOME / name


def follow_the_first_example():
    assert len(TRIAL_EXCHANGES) == 2
    with started(TRIAL_START, folder_with_a_build("trial")) as server:
        assert server.stdout.readline().startswith(b"listening on")
        for exchange in TRIAL_EXCHANGES:
            with started(CONNECT, HOME) as terminal:
                for line in exchange.encode().splitlines(keepends=True):
                    if line.startswith(b"> "):
                        terminal.stdin.write(line.removeprefix(b"> "))
                        terminal.stdin.flush()
                    else:
                        reply = terminal.stdout.readline()
                        assert reply == line, f"got {reply} in place of {line}"


def start_from_any_folder():
    expect_reply(FIRST_START, folder_with_a_build("first"), f"BOOK B2 {TODAY} 14:30 lost", "OK")
    expect_reply(LATER_START, folder_with_a_build("other"), "ARRIVE B2", "OK 1")

    # It needs nothing from the folder that it's started in, and doesn't use one that's called data.
    (data,) = [path for path in HOME.rglob("data") if path.is_dir()]
    (HOME / "decoy/data").mkdir(parents=True)
    for folder in ["/", HOME, data, HOME / "decoy"]:
        expect_reply(LATER_START, folder, "ARRIVE B2", "OK 1 already")

    data.rename(HOME / "moved")
    expect_refusal()
    data.mkdir(exist_ok=True)  # A disk that isn't mounted leaves an empty folder.
    expect_refusal()

    shutil.rmtree(data)
    (HOME / "moved").rename(data)
    expect_reply(LATER_START, HOME, "WALKIN lost", "OK 2")


def back_up_and_restore():
    expect_reply(FIRST_START, folder_with_a_build("first"), f"BOOK A {TODAY} 16:00 first", "OK")
    expect_reply(LATER_START, HOME, "WALKIN lost", "OK 1")
    expect_success(BACK_UP)
    expect_reply(LATER_START, HOME, "ARRIVE A", "OK 2")

    (backup,) = HOME.rglob("backup-*")
    expect_success(re.sub(r"backup-[-0-9]+", backup.name, RESTORE))
    expect_reply(LATER_START, HOME, "QUEUE", "OK 1\n1 waiting walk_in lost")
    expect_reply(LATER_START, HOME, "BOOKINGS", "OK 1\nA 16:00 expected first")
    expect_reply(LATER_START, HOME, "ARRIVE A", "OK 2")


for check in [follow_the_first_example, start_from_any_folder, back_up_and_restore]:
    HOME.mkdir()
    check()
    shutil.rmtree(HOME)
