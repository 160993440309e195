#!/usr/bin/env python3
"""Runs the built server on real sockets. The test runner sets PROGRAM and PORT."""
import os
import socket
import subprocess
from concurrent.futures import ThreadPoolExecutor

PORT = int(os.environ["PORT"])


def token_of(name):
    return f"a-token-for-tests-{name}"


def start_server():
    server = subprocess.Popen(
        [os.environ["PROGRAM"], "--listen", f"127.0.0.1:{PORT}"],
        env={
            **os.environ,
            "CLERKS": f"ann:{token_of('ann')}",
            "RECEPTION": f"rita:{token_of('rita')}",
        },
        stdout=subprocess.PIPE,
    )
    assert server.stdout.readline().startswith(b"listening on")
    return server


class Client:
    def __init__(self, role, name):
        self.stream = socket.create_connection(("127.0.0.1", PORT), timeout=30).makefile("rw")
        assert self.send(f"AUTH {role} {token_of(name)}") == f"OK {name}"

    def send(self, request):
        self.stream.write(request + "\n")
        self.stream.flush()
        return self.stream.readline().rstrip("\n")


def main():
    server = start_server()
    try:
        desks = [Client("reception", "rita") for _ in range(100)]
        with ThreadPoolExecutor(len(desks)) as pool:
            replies = set(pool.map(lambda desk: desk.send("WALKIN renewal"), desks))
        assert replies == {f"OK {number}" for number in range(1, 101)}

        server.terminate()
        assert server.wait(10) == 0
    finally:
        server.kill()


main()
