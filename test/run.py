#!/usr/bin/env python3
"""Takes the built server through its fullest day, on real sockets and with a kill in the middle.
Then it opens more connections than the server has room for, and last it sets the date back on a
full office.

The test runner sets PROGRAM and PORT.
"""
import os
import resource
import socket
import subprocess
import time
from concurrent.futures import ThreadPoolExecutor

PORT = int(os.environ["PORT"])
CLERKS = [f"clerk{counter}" for counter in range(1, 100)]
NUMBERS = list(range(1, 1001))
ALL_SERVICES = "first+renewal+child+lost+urgent+collection"
LARGEST_PARTY = " ".join([ALL_SERVICES] * 20)
LARGEST_PARTY_MINUTES = 20 * 73
MAX_FILES = 256

# Two zones, a day apart, in which it's about noon, so that the day can't end during the test.
STARTED = time.time()
HOURS_SINCE_NOON = (time.gmtime(STARTED).tm_hour - 12) % 24
ZONE = f"TEST{HOURS_SINCE_NOON - 24}"
YESTERDAYS_ZONE = f"TEST{HOURS_SINCE_NOON}"
YESTERDAY = time.strftime("%Y-%m-%d", time.gmtime(STARTED - HOURS_SINCE_NOON * 3600))


def token_of(name):
    return f"a-token-for-tests-{name}"


def start_server(max_files=None, zone=ZONE):
    def limit_files():
        resource.setrlimit(resource.RLIMIT_NOFILE, (max_files, max_files))

    server = subprocess.Popen(
        [os.environ["PROGRAM"], "--listen", f"127.0.0.1:{PORT}", "--late-grace", "2h"],
        env={
            **os.environ,
            "CLERKS": ",".join(f"{name}:{token_of(name)}" for name in CLERKS),
            "RECEPTION": f"rita:{token_of('rita')}",
            "TZ": zone,
        },
        stdout=subprocess.PIPE,
        preexec_fn=limit_files if max_files else None,
    )
    assert server.stdout.readline().startswith(b"listening on")
    return server


class Overloaded(Exception):
    pass


class Client:
    def __init__(self, role, name):
        self.stream = socket.create_connection(("127.0.0.1", PORT), timeout=30).makefile("rw")
        reply = self.send(f"AUTH {role} {token_of(name)}")
        if reply == "ERR overloaded":
            raise Overloaded
        assert reply == f"OK {name}"

    def send(self, request):
        self.stream.write(request + "\n")
        self.stream.flush()
        return self.stream.readline().rstrip("\n")

    def listing(self, request):
        count = int(self.send(request).removeprefix("OK "))
        return [self.stream.readline().rstrip("\n") for _ in range(count)]


def together(work, items):
    with ThreadPoolExecutor(len(items)) as pool:
        return [result for results in pool.map(work, items) for result in results]


def fill_the_room():
    def check_in(desk):
        return [desk.send(f"WALKIN {LARGEST_PARTY}") for _ in range(10)]

    desks = [Client("reception", "rita") for _ in range(100)]
    assert set(together(check_in, desks)) == {f"OK {number}" for number in NUMBERS}
    assert desks[0].send("WALKIN lost") == "ERR full"


def ask_about_the_last_party():
    desk = Client("reception", "rita")
    assert desk.listing("QUEUE") == [f"{n} waiting walk_in {LARGEST_PARTY}" for n in NUMBERS]
    assert desk.listing("WHY 1000")[0] == "Position 1000 of 1000."

    for counter, name in enumerate(CLERKS, 1):
        assert Client("clerk", name).send(f"SIGNIN {counter} {ALL_SERVICES}") == "OK free"
    assert desk.send("WAIT 1000") == f"OK {10 * LARGEST_PARTY_MINUTES}"


def serve_everyone():
    def work(clerk):
        served = []
        while (reply := clerk.send("CALL")) != "OK none":
            number = int(reply.split()[1])
            assert clerk.send(f"SERVE {number}") == "OK"
            assert clerk.send(f"DONE {number}") == "OK"
            served.append(number)
        return served

    assert sorted(together(work, [Client("clerk", name) for name in CLERKS])) == NUMBERS


def check_the_zone_and_the_grace_period():
    desk = Client("reception", "rita")
    assert desk.send("APPOINTMENT 09:00 lost") == "OK 1001 late"
    assert desk.send("APPOINTMENT 11:30 lost") == "OK 1002"
    assert desk.send("APPOINTMENT 14:00 lost") == "OK 1003"
    assert desk.listing("QUEUE") == [
        "1002 waiting due lost",
        "1001 waiting walk_in lost",
        "1003 waiting early lost",
    ]


def connect_until_overloaded():
    desks = []
    try:
        while len(desks) < MAX_FILES:
            desks.append(Client("reception", "rita"))
    except Overloaded:
        # None of the staff who were already connected has been dropped to make room.
        assert {desk.send("WAIT 1002") for desk in desks} == {"OK 0"}
    else:
        raise AssertionError("no connection was refused")


def fill_the_room_again():
    desk = Client("reception", "rita")
    for _ in range(len(NUMBERS) - len(desk.listing("QUEUE"))):
        assert desk.send(f"WALKIN {LARGEST_PARTY}").startswith("OK")


def begin_a_new_day():
    desk, clerk = Client("reception", "rita"), Client("clerk", CLERKS[0])
    assert clerk.send("CALL") == "ERR date"
    assert len(desk.listing("QUEUE")) == len(NUMBERS)
    assert desk.send(f"NEWDAY {YESTERDAY}") == "OK"
    assert clerk.send("CALL") == "ERR closed"
    assert desk.send("WALKIN lost") == "OK 1"
    assert desk.listing("QUEUE") == ["1 waiting walk_in lost"]


def main():
    server = start_server()
    try:
        fill_the_room()
        server.kill()
        server.wait()

        server = start_server()
        ask_about_the_last_party()
        serve_everyone()
        check_the_zone_and_the_grace_period()

        server.terminate()
        assert server.wait(10) == 0

        server = start_server(MAX_FILES)
        connect_until_overloaded()
        server.kill()
        server.wait()

        server = start_server()
        fill_the_room_again()
        server.kill()
        server.wait()

        server = start_server(zone=YESTERDAYS_ZONE)
        begin_a_new_day()
    finally:
        server.kill()


main()
