#!/usr/bin/env python3
"""Takes the built server through its fullest day, on real sockets and with a kill in the middle.
Then it opens more connections than the server has room for, and sets the date back on a full
office. Last, it fills the book and works from it on the next day, calling by number.

The test runner sets PROGRAM and PORT.
"""
import contextlib
import datetime
import os
import resource
import socket
import subprocess
from concurrent.futures import ThreadPoolExecutor
from pathlib import Path

from noon import YESTERDAY, YESTERDAYS_ZONE, ZONE

PORT = int(os.environ["PORT"])
CLERKS = [f"clerk{counter}" for counter in range(1, 100)]
NUMBERS = list(range(1, 1001))
ALL_SERVICES = "first+renewal+child+lost+urgent+collection"
LARGEST_PARTY = " ".join([ALL_SERVICES] * 20)
LARGEST_PARTY_MINUTES = 20 * 73
MAX_FILES = 256


def token_of(name):
    return f"a-token-for-tests-{name}"


@contextlib.contextmanager
def running_server(max_files=None, zone=ZONE, log=None):
    """Starts the server on the data that the last one left, and kills it when the block ends."""

    def limit_files():
        resource.setrlimit(resource.RLIMIT_NOFILE, (max_files, max_files))

    server = subprocess.Popen(
        [os.environ["PROGRAM"], "--listen", f"127.0.0.1:{PORT}", "--late-grace", "2h"],
        env={
            **os.environ,
            "CLERKS": ",".join(f"{name}:{token_of(name)}" for name in CLERKS),
            "RECEPTION": f"rita:{token_of('rita')}",
            "TZ": zone,
        },
        stdout=subprocess.PIPE,
        stderr=log,
        preexec_fn=limit_files if max_files else None,
    )
    try:
        assert server.stdout.readline().startswith(b"listening on")
        yield server
    finally:
        server.kill()
        server.wait()


class Overloaded(Exception):
    pass


class Client:
    def __init__(self, role, name):
        self.stream = socket.create_connection(("127.0.0.1", PORT), timeout=30).makefile("rw")
        reply = self.send(f"AUTH {role} {token_of(name)}")
        if reply == "ERR overloaded":
            raise Overloaded
        assert reply == f"OK {name}"

    def send(self, request):
        self.stream.write(request + "\n")
        self.stream.flush()
        return self.stream.readline().rstrip("\n")

    def listing(self, request):
        count = int(self.send(request).removeprefix("OK "))
        return [self.stream.readline().rstrip("\n") for _ in range(count)]


def together(work, items):
    with ThreadPoolExecutor(len(items)) as pool:
        return [result for results in pool.map(work, items) for result in results]


def fill_the_room():
    def check_in(desk):
        return [desk.send(f"WALKIN {LARGEST_PARTY}") for _ in range(10)]

    desks = [Client("reception", "rita") for _ in range(100)]
    assert set(together(check_in, desks)) == {f"OK {number}" for number in NUMBERS}
    assert desks[0].send("WALKIN lost") == "ERR full"


def ask_about_the_last_party():
    desk = Client("reception", "rita")
    assert desk.listing("QUEUE") == [f"{n} waiting walk_in {LARGEST_PARTY}" for n in NUMBERS]
    assert desk.listing("WHY 1000")[0] == "Position 1000 of 1000."

    for counter, name in enumerate(CLERKS, 1):
        assert Client("clerk", name).send(f"SIGNIN {counter} {ALL_SERVICES}") == "OK free"
    assert desk.send("WAIT 1000") == f"OK {10 * LARGEST_PARTY_MINUTES}"


def serve_everyone():
    def work(clerk):
        served = []
        while (reply := clerk.send("CALL")) != "OK none":
            number = int(reply.split()[1])
            assert clerk.send(f"SERVE {number}") == "OK"
            assert clerk.send(f"DONE {number}") == "OK"
            served.append(number)
        return served

    assert sorted(together(work, [Client("clerk", name) for name in CLERKS])) == NUMBERS


def check_the_zone_and_the_grace_period():
    desk = Client("reception", "rita")
    assert desk.send("APPOINTMENT 09:00 lost") == "OK 1001 late"
    assert desk.send("APPOINTMENT 11:30 lost") == "OK 1002"
    assert desk.send("APPOINTMENT 14:00 lost") == "OK 1003"
    assert desk.listing("QUEUE") == [
        "1002 waiting due lost",
        "1001 waiting walk_in lost",
        "1003 waiting early lost",
    ]


def connect_until_overloaded():
    desks = []
    try:
        while len(desks) < MAX_FILES:
            desks.append(Client("reception", "rita"))
    except Overloaded:
        # None of the staff who were already connected has been dropped to make room.
        assert {desk.send("WAIT 1002") for desk in desks} == {"OK 0"}
    else:
        raise AssertionError("no connection was refused")


def fill_the_room_again():
    desk = Client("reception", "rita")
    for _ in range(len(NUMBERS) - len(desk.listing("QUEUE"))):
        assert desk.send(f"WALKIN {LARGEST_PARTY}").startswith("OK")


def begin_a_new_day():
    desk, clerk = Client("reception", "rita"), Client("clerk", CLERKS[0])
    assert clerk.send("CALL") == "ERR date"
    assert len(desk.listing("QUEUE")) == len(NUMBERS)
    assert desk.send(f"NEWDAY {YESTERDAY}") == "OK"
    assert clerk.send("CALL") == "ERR closed"
    assert desk.send("WALKIN lost") == "OK 1"
    assert desk.listing("QUEUE") == ["1 waiting walk_in lost"]


def check_who_was_removed(log):
    removed = [line for line in log.read_text().splitlines() if line.startswith("removed party")]
    assert [line.split()[2] for line in removed] == [f"{1000 + number}," for number in NUMBERS]
    assert removed[1] == "removed party 1002, lost, with an appointment at 11:30"
    assert all(f'"{LARGEST_PARTY}", a walk-in from ' in line for line in removed[3:])


def date_after(days):
    return YESTERDAY + datetime.timedelta(days)


def reference(i):
    return f"R{i:019}"


def booked_time(i):
    """Each date's 500 bookings are a minute apart, from 14:00."""
    return f"{14 + i % 500 // 60}:{i % 500 % 60:02}"


def book_request(i):
    return f"BOOK {reference(i)} {date_after(i // 500)} {booked_time(i)} {LARGEST_PARTY}"


def booking_line(i, state):
    return f"{reference(i)} {booked_time(i)} {state} {LARGEST_PARTY}"


def fill_the_book():
    def book(first):
        desk = Client("reception", "rita")
        return [desk.send(book_request(i)) for i in range(first, 20_000, 100)]

    assert together(book, range(100)) == ["OK"] * 20_000
    assert Client("reception", "rita").send(f"BOOK X {date_after(40)} 10:00 lost") == "ERR full"


def make_room_in_the_book():
    desk = Client("reception", "rita")
    assert desk.send(f"BOOK X {date_after(2)} 10:00 lost") == "ERR full"
    missed = [booking_line(i, "missed") for i in range(500)]
    assert desk.listing(f"BOOKINGS {YESTERDAY}") == missed
    assert desk.send(f"BOOK X {date_after(40)} 10:00 lost") == "OK"
    assert desk.listing(f"BOOKINGS {YESTERDAY}") == missed[1:]


def work_from_the_book():
    fill_the_room()
    for counter, name in enumerate(CLERKS, 1):
        assert Client("clerk", name).send(f"SIGNIN {counter} {ALL_SERVICES}") == "OK free"

    # The last party is called after 999 others and today's 500 bookings, 99 at a time.
    desk = Client("reception", "rita")
    assert desk.send("WAIT 1000") == f"OK {1499 // 99 * LARGEST_PARTY_MINUTES}"

    todays = range(500, 1000)
    for i in todays:
        assert desk.send(f"LEAVE {i}") == "OK"
        assert desk.send(f"ARRIVE {reference(i)}") == f"OK {i + 501}"
    assert desk.listing("BOOKINGS") == [booking_line(i, f"here {i + 501}") for i in todays]
    assert desk.send(f"CANCEL {reference(999)}") == "ERR used"
    assert desk.send(f"CANCEL {reference(1000)}") == "OK"


def call_by_number():
    """The room is full, and parties 1001 to 1500 are early."""
    desk = Client("reception", "rita")
    first, second, *others = [Client("clerk", name) for name in CLERKS]
    assert desk.send("LEAVE 1") == "OK"
    assert desk.send(f"APPOINTMENT 11:30 {LARGEST_PARTY}") == "OK 1501"
    before = desk.listing("QUEUE")

    assert first.send("CALL 1500") == "ERR cannot_call"
    assert first.send("CALL 1000") == f"OK 1000 {LARGEST_PARTY}"
    assert second.send("CALL") == f"OK 1501 {LARGEST_PARTY}"
    early = range(1501 - len(others), 1501)
    replies = together(lambda i: [others[i].send(f"CALL {early[i]}")], range(len(others)))
    assert replies == [f"OK {number} {LARGEST_PARTY}" for number in early]

    waiting = [line for line in before if int(line.split()[0]) not in {1000, 1501, *early}]
    assert desk.listing("QUEUE")[len(CLERKS):] == waiting


def main():
    with running_server():
        fill_the_room()

    with running_server() as server:
        ask_about_the_last_party()
        serve_everyone()
        check_the_zone_and_the_grace_period()
        server.terminate()
        assert server.wait(10) == 0

    with running_server(MAX_FILES):
        connect_until_overloaded()

    with running_server():
        fill_the_room_again()

    log = Path("server.log")
    with running_server(zone=YESTERDAYS_ZONE, log=log.open("w")):
        begin_a_new_day()
        check_who_was_removed(log)
        fill_the_book()

    with running_server():
        make_room_in_the_book()
        work_from_the_book()
        call_by_number()


main()
