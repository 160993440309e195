#!/usr/bin/env python3
"""Takes the built server through its fullest day, on real sockets and with a kill in the middle.
Then it opens more connections than the server has room for, and sets the date back on a full
office. Last, it fills the book and works from it on the next day, calling by number.

Each step says what it starts from. One that needs a party's number is given it by `main`.

The test runner sets PROGRAM and PORT.
"""
import contextlib
import datetime
import os
import resource
import socket
import subprocess
from concurrent.futures import ThreadPoolExecutor
from pathlib import Path

from noon import YESTERDAY, YESTERDAYS_ZONE, ZONE

PORT = int(os.environ["PORT"])
CLERKS = [f"clerk{counter}" for counter in range(1, 100)]
MAX_PARTIES = 1_000
MAX_BOOKINGS = 20_000
MAX_PER_DATE = 500
BOOKED_DATES = MAX_BOOKINGS // MAX_PER_DATE
NUMBERS = list(range(1, MAX_PARTIES + 1))
ALL_SERVICES = "first+renewal+child+lost+urgent+collection"
LARGEST_PARTY = " ".join([ALL_SERVICES] * 20)
LARGEST_PARTY_MINUTES = 20 * 73
MAX_FILES = 256


def token_of(name):
    return f"a-token-for-tests-{name}"


@contextlib.contextmanager
def running_server(max_files=None, zone=ZONE, log=None):
    """Starts the server on the data that the last one left, and kills it when the block ends."""

    def limit_files():
        resource.setrlimit(resource.RLIMIT_NOFILE, (max_files, max_files))

    server = subprocess.Popen(
        [os.environ["PROGRAM"], "--listen", f"127.0.0.1:{PORT}", "--late-grace", "2h"],
        env={
            **os.environ,
            "CLERKS": ",".join(f"{name}:{token_of(name)}" for name in CLERKS),
            "RECEPTION": f"rita:{token_of('rita')}",
            "TZ": zone,
        },
        stdout=subprocess.PIPE,
        stderr=log,
        preexec_fn=limit_files if max_files else None,
    )
    try:
        assert server.stdout.readline().startswith(b"listening on")
        yield server
    finally:
        server.kill()
        server.wait()


class Overloaded(Exception):
    pass


class Client:
    def __init__(self, role, name):
        self.stream = socket.create_connection(("127.0.0.1", PORT), timeout=30).makefile("rw")
        reply = self.send(f"AUTH {role} {token_of(name)}")
        if reply == "ERR overloaded":
            raise Overloaded
        assert reply == f"OK {name}"

    def send(self, request):
        self.stream.write(request + "\n")
        self.stream.flush()
        return self.stream.readline().rstrip("\n")

    def listing(self, request):
        count = int(self.send(request).removeprefix("OK "))
        return [self.stream.readline().rstrip("\n") for _ in range(count)]


def together(work, items):
    with ThreadPoolExecutor(len(items)) as pool:
        return [result for results in pool.map(work, items) for result in results]


def fill_the_room():
    """Starts before the day's first number, and leaves a walk-in waiting under each of NUMBERS."""

    def check_in(desk):
        return [desk.send(f"WALKIN {LARGEST_PARTY}") for _ in range(MAX_PARTIES // 100)]

    desks = [Client("reception", "rita") for _ in range(100)]
    assert set(together(check_in, desks)) == {f"OK {number}" for number in NUMBERS}
    assert desks[0].send("WALKIN lost") == "ERR full"


def open_every_counter():
    """Starts with every counter closed."""
    for counter, name in enumerate(CLERKS, 1):
        assert Client("clerk", name).send(f"SIGNIN {counter} {ALL_SERVICES}") == "OK free"


def wait_behind(count):
    """Returns WAIT's reply for a party that has this many of the largest ahead of it."""
    return f"OK {count // len(CLERKS) * LARGEST_PARTY_MINUTES}"


def ask_about_the_last_party():
    """Starts from a full room and closed counters, and opens them."""
    desk, last = Client("reception", "rita"), NUMBERS[-1]
    assert desk.listing("QUEUE") == [f"{n} waiting walk_in {LARGEST_PARTY}" for n in NUMBERS]
    assert desk.listing(f"WHY {last}")[0] == f"Position {MAX_PARTIES} of {MAX_PARTIES}."

    open_every_counter()
    assert desk.send(f"WAIT {last}") == wait_behind(MAX_PARTIES - 1)


def serve_everyone():
    """Starts from a full room and free counters, and leaves the room empty."""

    def work(clerk):
        served = []
        while (reply := clerk.send("CALL")) != "OK none":
            number = int(reply.split()[1])
            assert clerk.send(f"SERVE {number}") == "OK"
            assert clerk.send(f"DONE {number}") == "OK"
            served.append(number)
        return served

    assert sorted(together(work, [Client("clerk", name) for name in CLERKS])) == NUMBERS


def check_the_zone_and_the_grace_period(first_number):
    """Starts from an empty room, and leaves three parties. Returns the one that's due."""
    desk = Client("reception", "rita")
    late, due, early = range(first_number, first_number + 3)
    assert desk.send("APPOINTMENT 09:00 lost") == f"OK {late} late"
    assert desk.send("APPOINTMENT 11:30 lost") == f"OK {due}"
    assert desk.send("APPOINTMENT 14:00 lost") == f"OK {early}"
    assert desk.listing("QUEUE") == [
        f"{due} waiting due lost",
        f"{late} waiting walk_in lost",
        f"{early} waiting early lost",
    ]
    return due


def connect_until_overloaded(due):
    """Starts with free counters, and party `due` first in the queue. It changes nothing."""
    desks = []
    try:
        while len(desks) < MAX_FILES:
            desks.append(Client("reception", "rita"))
    except Overloaded:
        # None of the staff who were already connected has been dropped to make room.
        assert {desk.send(f"WAIT {due}") for desk in desks} == {"OK 0"}
    else:
        raise AssertionError("no connection was refused")


def fill_the_room_again():
    """Adds walk-ins to whoever is there, until the room is full."""
    desk = Client("reception", "rita")
    for _ in range(MAX_PARTIES - len(desk.listing("QUEUE"))):
        assert desk.send(f"WALKIN {LARGEST_PARTY}").startswith("OK")


def begin_a_new_day():
    """Starts from today's full room, on a machine that says it's yesterday. Leaves one walk-in."""
    desk, clerk = Client("reception", "rita"), Client("clerk", CLERKS[0])
    assert clerk.send("CALL") == "ERR date"
    assert len(desk.listing("QUEUE")) == MAX_PARTIES
    assert desk.send(f"NEWDAY {YESTERDAY}") == "OK"
    assert clerk.send("CALL") == "ERR closed"
    assert desk.send("WALKIN lost") == "OK 1"
    assert desk.listing("QUEUE") == ["1 waiting walk_in lost"]


def check_who_was_removed(log, first_number, due):
    """The room had three appointments from `first_number` on, and was then filled with walk-ins."""
    removed = [line for line in log.read_text().splitlines() if line.startswith("removed party")]
    numbers = range(first_number, first_number + MAX_PARTIES)
    assert [line.split()[2] for line in removed] == [f"{number}," for number in numbers]
    assert removed[numbers.index(due)] == f"removed party {due}, lost, with an appointment at 11:30"
    assert all(f'"{LARGEST_PARTY}", a walk-in from ' in line for line in removed[3:])


def date_after(days):
    return YESTERDAY + datetime.timedelta(days)


def bookings_after(days):
    """Returns the indexes of a date's bookings. The book begins with yesterday's."""
    return range(days * MAX_PER_DATE, (days + 1) * MAX_PER_DATE)


def reference(i):
    return f"R{i:019}"


def booked_time(i):
    """Each date's bookings are a minute apart, from 14:00."""
    hours, minutes = divmod(i % MAX_PER_DATE, 60)
    return f"{14 + hours}:{minutes:02}"


def book_request(i):
    return f"BOOK {reference(i)} {date_after(i // MAX_PER_DATE)} {booked_time(i)} {LARGEST_PARTY}"


def booking_line(i, state):
    return f"{reference(i)} {booked_time(i)} {state} {LARGEST_PARTY}"


def fill_the_book():
    """Starts from an empty book, on a machine that says it's yesterday."""

    def book(first):
        desk = Client("reception", "rita")
        return [desk.send(book_request(i)) for i in range(first, MAX_BOOKINGS, 100)]

    assert together(book, range(100)) == ["OK"] * MAX_BOOKINGS
    desk = Client("reception", "rita")
    assert desk.send(f"BOOK X {date_after(BOOKED_DATES)} 10:00 lost") == "ERR full"


def make_room_in_the_book():
    """Starts from a full book whose first date is now past, and begins today with nobody."""
    desk = Client("reception", "rita")
    assert desk.send(f"BOOK X {date_after(2)} 10:00 lost") == "ERR full"
    missed = [booking_line(i, "missed") for i in bookings_after(0)]
    assert desk.listing(f"BOOKINGS {YESTERDAY}") == missed
    assert desk.send(f"BOOK X {date_after(BOOKED_DATES)} 10:00 lost") == "OK"
    assert desk.listing(f"BOOKINGS {YESTERDAY}") == missed[1:]


def work_from_the_book():
    """Starts from a full room, free counters and a full date in the book, which is today.

    Each booking takes the seat of a walk-in, though not the first one's or the last one's. Returns
    the bookings' numbers.
    """
    desk = Client("reception", "rita")
    assert desk.send(f"WAIT {NUMBERS[-1]}") == wait_behind(MAX_PARTIES - 1 + MAX_PER_DATE)

    todays, tomorrows = bookings_after(1), bookings_after(2)
    leavers = NUMBERS[-1 - MAX_PER_DATE:-1]
    arrivals = range(NUMBERS[-1] + 1, NUMBERS[-1] + 1 + MAX_PER_DATE)
    for i, leaver, number in zip(todays, leavers, arrivals):
        assert desk.send(f"LEAVE {leaver}") == "OK"
        assert desk.send(f"ARRIVE {reference(i)}") == f"OK {number}"

    here = [booking_line(i, f"here {number}") for i, number in zip(todays, arrivals)]
    assert desk.listing("BOOKINGS") == here
    assert desk.send(f"CANCEL {reference(todays[-1])}") == "ERR used"
    assert desk.send(f"CANCEL {reference(tomorrows[0])}") == "OK"
    return arrivals


def call_by_number(early):
    """Starts from free counters, and a full room of walk-ins and then these early arrivals."""
    desk = Client("reception", "rita")
    first, second, *others = [Client("clerk", name) for name in CLERKS]
    walk_in, due = NUMBERS[-1], early[-1] + 1
    assert desk.send(f"LEAVE {NUMBERS[0]}") == "OK"
    assert desk.send(f"APPOINTMENT 11:30 {LARGEST_PARTY}") == f"OK {due}"
    before = desk.listing("QUEUE")

    assert first.send(f"CALL {early[-1]}") == "ERR cannot_call"
    assert first.send(f"CALL {walk_in}") == f"OK {walk_in} {LARGEST_PARTY}"
    assert second.send("CALL") == f"OK {due} {LARGEST_PARTY}"
    called = early[-len(others):]
    replies = together(lambda i: [others[i].send(f"CALL {called[i]}")], range(len(others)))
    assert replies == [f"OK {number} {LARGEST_PARTY}" for number in called]

    waiting = [line for line in before if int(line.split()[0]) not in {walk_in, due, *called}]
    assert desk.listing("QUEUE")[len(CLERKS):] == waiting


def main():
    with running_server():
        fill_the_room()

    next_number = NUMBERS[-1] + 1
    with running_server() as server:
        ask_about_the_last_party()
        serve_everyone()
        due = check_the_zone_and_the_grace_period(next_number)
        server.terminate()
        assert server.wait(10) == 0

    with running_server(MAX_FILES):
        connect_until_overloaded(due)

    with running_server():
        fill_the_room_again()

    log = Path("server.log")
    with running_server(zone=YESTERDAYS_ZONE, log=log.open("w")):
        begin_a_new_day()
        check_who_was_removed(log, next_number, due)
        fill_the_book()

    with running_server():
        make_room_in_the_book()
        fill_the_room()
        open_every_counter()
        early = work_from_the_book()
        call_by_number(early)


main()
