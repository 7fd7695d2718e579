#!/usr/bin/env python3
"""Drives the built broker with 10,000 parcels and 10,000 documents in review."""
import socket
from itertools import product

from run import MAX_LINE, PORT, Client, broker, run_checks, same, token


def place(number):
    return f"Sec {number % 36 + 1} T{number // 36 % 20 + 1}N R{number // 720 + 1}W"


def many_in_review(clerk, count=10_000):
    """Half of the parcels are watched before their documents go to review, and half after."""
    reviewer = Client("reviewer", "ann")

    def watch(number):
        reviewer.expect(f"WATCH p{number:05} {place(number)}", f"OK 1/1 {place(number)}")

    def expect_alert(number):
        same(reviewer.receive(),
             f"ALERT {number + 1} d{number} p{number:05} unknown_word Lot 1 of {place(number)}")

    for number in range(count // 2):
        watch(number)
    for number in range(count):
        clerk.expect(f"PUBLISH d{number} Lot 1 of {place(number)}", "OK in_review unknown_word")
        if number < count // 2:
            expect_alert(number)
    for number in range(count // 2, count):
        watch(number)
        expect_alert(number)

    reviewer.send("PENDING")
    for number in range(count):
        same(reviewer.receive(), f"OPEN d{number} p{number:05}")
    same(reviewer.receive(), f"OK {count}")


def longest_in_review(clerk):
    """Fills a line with each kind of list and run. None points at what `many_in_review` watches."""
    fillers = [", 1", " to 2", " to Sec 3", "-44", " (5", "(", "-", " T", " R 99 W", " ninety-", "½",
               " 1-99S-99E,", ", 1 and 2-99S-99E", " \u2014", " No.",
               ")", ",1)", " (x) 2", " (2 x)", "(2)", " (Sec 2 x) to Sec 3", ", both inclusive, 2",
               " R 98, 99 W x"]
    for number, filler in enumerate(fillers):
        start = f"PUBLISH long{number} Lot 1, T99S, Sec 1"
        line = start + filler * ((MAX_LINE - len(start)) // len(filler.encode()))
        clerk.expect(line, "OK in_review unknown_word")

    for number, (opening, closing) in enumerate([("(", ")"), ("(Sec 2", ")"), ("(Sec 2", ")3"), ("(2,", "x)")]):
        start = f"PUBLISH nested{number} Lot 1, T99S, Sec 1"
        depth = (MAX_LINE - len(start)) // len(opening + closing)
        clerk.expect(start + opening * depth + closing * depth, "OK in_review unknown_word")

    numbers = ",".join(str(number) for number in range(1_000, 7_400))
    clerk.expect(f"PUBLISH far Lot 1, Townships {numbers} Ranges {numbers}", "OK in_review unknown_word")
    reviewer = Client("reviewer", "bo")
    townships = ";".join(f"Sec 1 T{tier}S R{tier}E" for tier in range(100, 3_200))
    assert reviewer.ask(f"WATCH wide {townships}").startswith("OK 3100/1 ")
    assert reviewer.receive().startswith("ALERT 1 far wide unknown_word Lot 1, Townships 1000,")


def everywhere_in_review(clerk, count=10_000):
    """One parcel meets every document that `many_in_review` left, and one document every parcel."""
    reviewer = Client("reviewer", "r0")
    sections = ",".join(str(number) for number in range(1, 37))
    county = ";".join(f"Secs {sections} T{tier}N R{west}W" for tier, west in product(range(1, 21), repeat=2))
    assert reviewer.ask(f"WATCH county {county}").startswith("OK 14400/1 ")
    for number in range(count):
        assert reviewer.receive().startswith(f"ALERT {number + 1} d{number} county ")
    reviewer.expect("UNWATCH county", "OK")
    reviewer.expect("PENDING", "OK 0")

    clerk.expect("PUBLISH all Minerals in Townships 1 to 20 North" + " x" * 32_000, "OK in_review unknown_word")
    clerk.expect("LOCATE all Sec 1 T1N R1W", "OK located")


def pending_behind_backlog(clerk, parcels=500, documents=400):
    """A client with small buffers acknowledges lines as it reads them, while PENDING's reply waits."""
    place = "Sec 1 T50N R50E"
    watcher = Client("reviewer", "r2")
    for number in range(parcels):
        watcher.expect(f"WATCH p{number:03} {place}", f"OK 1/1 {place}")
    watcher.socket.shutdown(socket.SHUT_RDWR)
    for number in range(documents):
        clerk.expect(f"PUBLISH lot{number} Lot 1 of {place}, {'x' * 100}", "OK in_review unknown_word")

    with socket.socket() as connection:
        connection.setsockopt(socket.SOL_SOCKET, socket.SO_SNDBUF, 4_096)
        connection.settimeout(30)
        connection.connect(("127.0.0.1", PORT))
        connection.sendall(f"AUTH reviewer {token('r2')}\nPENDING\n".encode())
        lines = connection.makefile(encoding="utf-8")
        same(next(lines), "OK r2\n")
        alerts = [f"lot{document} p{parcel:03}" for document in range(documents) for parcel in range(parcels)]
        for number, alert in enumerate(alerts, 1):
            assert next(lines).startswith(f"ALERT {number} {alert} ")
            if number % 100 == 0:
                connection.sendall("".join(f"ACK {number - back}\n" for back in range(100)).encode())
        for alert in alerts:
            same(next(lines), f"OPEN {alert}\n")
        same(next(lines), f"OK {len(alerts)}\n")
        same(next(lines), "OK\n")


with broker():
    run_checks([many_in_review, longest_in_review, everywhere_in_review, pending_behind_backlog])

# That broker was killed. The next one has the open alerts, and alerts a new watch to what's left.
with broker():
    reviewer = Client("reviewer", "r1")
    reviewer.expect(f"WATCH late {place(7)}", f"OK 1/1 {place(7)}")
    same(reviewer.receive(), f"ALERT 1 d7 late unknown_word Lot 1 of {place(7)}")
    reviewer.expect("PENDING", "OPEN d7 late")
    same(reviewer.receive(), "OK 1")
