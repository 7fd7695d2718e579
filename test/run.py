#!/usr/bin/env python3
"""Drives the built broker over real sockets, with the largest requests that its limits allow."""
import os
import random
import socket
import subprocess
import time
from contextlib import contextmanager
from itertools import product

PORT = int(os.environ["PORT"])
MAX_LINE = 64 << 10
CROWD = [f"r{number}" for number in range(200)]
FAR = 10**18


def token(name):
    return f"the-test-token-of-{name}"


@contextmanager
def broker():
    reviewers = ",".join(f"{name}:{token(name)}" for name in ["ann", "bo"] + CROWD)
    environment = dict(os.environ, CLERK_TOKENS=f"cy:{token('cy')}", REVIEWER_TOKENS=reviewers)
    command = [os.environ["PROGRAM"], "--listen", f"127.0.0.1:{PORT}"]
    with subprocess.Popen(command, env=environment, stdout=subprocess.PIPE) as process:
        try:
            assert process.stdout.readline().startswith(b"listening on")
            yield process
        finally:
            process.kill()


class Client:
    def __init__(self, role, name):
        self.socket = socket.create_connection(("127.0.0.1", PORT), timeout=60)
        self.lines = self.socket.makefile(encoding="utf-8")
        self.expect(f"AUTH {role} {token(name)}", f"OK {name}")

    def send(self, line):
        self.socket.sendall(line.encode() + b"\n")

    def receive(self):
        line = self.lines.readline()
        assert line.endswith("\n"), "the broker closed the connection"
        return line[:-1]

    def receive_all(self):
        """A waiting line is sent before each reply, so a reply that comes alone ends the feed."""
        lines, marker = [], "OK 1/1 Sec 36 T9N R9E"
        while True:
            self.send("\n".join(["CHECK Sec 36 T9N R9E"] * 2))
            lines.extend(iter(self.receive, marker))
            between = list(iter(self.receive, marker))
            if not between:
                return lines
            lines.extend(between)

    def ask(self, line):
        self.send(line)
        return self.receive()

    def expect(self, line, expected):
        same(self.ask(line), expected)


def same(found, expected):
    assert found == expected, f"got {found[:200]!r}, expected {expected[:200]!r}"


def piped(role, name, requests):
    """Returns all that a client is sent if it stops sending at once, as `printf … | nc -N` does."""
    with socket.create_connection(("127.0.0.1", PORT), timeout=60) as connection:
        connection.sendall(f"AUTH {role} {token(name)}\n{requests}".encode())
        connection.shutdown(socket.SHUT_WR)
        return connection.makefile(encoding="utf-8").read().splitlines()


def crowd(clerk):
    reviewers = [Client("reviewer", name) for name in CROWD]
    for reviewer in reviewers:
        reviewer.expect("WATCH farm N½ SE¼ Sec 12 T3N R4W", "OK 1/8 N1/2 SE1/4 Sec 12 T3N R4W")

    clerk.expect("PUBLISH deed E2 E2 Sec 12 T3N R4W", "OK published")
    for reviewer in reviewers:
        same(reviewer.receive(), "NOTICE 1 deed farm 1/16 NE1/4 SE1/4 Sec 12 T3N R4W")


def longest_lines(clerk):
    clerk.expect("PUBLISH long " + "NE4 and " * 4_999 + "SE4 Sec 1 T1N R1E", "OK published")
    townships = ";".join(f"Sec 1 T{tier}S R1E" for tier in range(1, 3_800))
    clerk.expect(f"PUBLISH wide {townships}", "OK published")
    assert clerk.ask(f"CHECK {townships}").startswith("OK 3799/1 ")

    brackets = "(" * (MAX_LINE - len("PUBLISH deep "))
    clerk.expect(f"PUBLISH deep {brackets}", "OK in_review too_complex")
    follower = Client("clerk", "cy")
    follower.expect("REVIEWS", "OK")
    same(follower.receive(), f"REVIEW deep too_complex {brackets}")
    follower.expect(f"PUBLISH over {brackets}(", "ERR too_long")


def longest_deeds(clerk):
    """Fills a line with each wording whose meaning depends on the words around it."""
    def check(repeated, ending, expected):
        count = (MAX_LINE - len(f"CHECK {ending}")) // len(repeated)
        clerk.expect(f"CHECK {repeated * count}{ending}", expected)

    section, ambiguous = "OK 1/1 Sec 4 T1N R1E", "ERR unreadable ambiguous"
    pair = "the north half and the NE4 of the SE4 and "
    check(pair, "S2 Sec 4 T1N R1E", section)
    check(pair, "N2 and the S2 of the SE4 Sec 4 T1N R1E", ambiguous)
    check("N2 and ", "S2 all in the SE4 Sec 4 T1N R1E", ambiguous)
    check("Sec 4 T1N R1E. ", "", section)
    check("Sec 4 T1N R1E. And ", "Sec 4", section)
    check("Sec 4 T1N R1E. And ", "Sec 4 except N2", ambiguous)
    check("Sec 4 T1N R1E. In Adams County, and ", "Sec 4", section)
    check("Sec 4 T1N R1E. In Adams County, and ", "Sec 4 except N2", ambiguous)
    check("all and ", "N2 except NE4 Sec 4 T1N R1E", "OK 3/4 NW1/4 and S1/2 Sec 4 T1N R1E")
    check("Sec 4; all and ", "N2 T1N R1E except NE4 Sec 4", "ERR unreadable no_section")
    check("N2(less NE4 Sec4)&S2 Secs 5,6&", "Sec 4 and Secs 4, 5 T1N R1E", ambiguous)
    check("Sec 4 T1N R1E. And less N2; ", "Sec 4", section)
    check("Sec 4 less N2; less SW4 thereof; ", "Sec 4 T1N R1E", section)
    check("Sec 4 less N2; less SW4 thereof; ", "Sec 4 less N2 less SW4 thereof T1N R1E", ambiguous)
    check("Sec 4 and ", "all of Sec 4, N2 and S2 Sec 4 T1N R1E", section)
    check("Sec 4 and ", "Sec 4, N2 and S2 Sec 4 T1N R1E", ambiguous)
    excepted = "Sec 4 except the N2 of the NE4 and all of the NW4; "
    check(excepted, "Sec 4 T1N R1E", section)
    check(excepted, "Sec 4 except the N2 of the NE4 and the NW4 T1N R1E", ambiguous)


def longest_counties(clerk):
    """Fills the line of each request that has a description with counties."""
    def filled(request, repeated):
        return f"{request} {repeated * ((MAX_LINE - len(request) - 1) // len(repeated))}"

    tract = "Sec 6 T1N R1E in the County of Prince George's, State of Wyoming. "
    section = "1/1 Sec 6 T1N R1E"
    reviewer = Client("reviewer", "r199")
    assert reviewer.receive().startswith("NOTICE 1 ")
    reviewer.expect(filled("CHECK", tract), f"OK {section}")
    reviewer.expect(filled("WATCH ranch", tract), f"OK {section}")
    clerk.expect(filled("PUBLISH counties", tract), "OK published")
    same(reviewer.receive(), f"NOTICE 2 counties ranch {section}")

    for request, status in [("CORRECT", "corrected"), ("LOCATE", "located")]:
        clerk.expect(filled(f"PUBLISH {status}", "O'B County "), "OK in_review unknown_word")
        clerk.expect(filled(f"{request} {status}", tract), f"OK {status}")
    same(reviewer.receive(), f"NOTICE 3 corrected ranch {section}")
    same(reviewer.receive(), f"POSSIBLE 4 located ranch {section}")


def finest_overlap(clerk):
    """Crosses as many of the thinnest strips as a description can have."""
    def strips(directions):
        chosen = random.Random(1).sample(list(product(directions, repeat=8)), 26)
        parts = [" ".join(f"{letter}2" for letter in strip) for strip in chosen]
        return " and ".join(parts) + " Sec 2 T1N R1E"

    reviewer = Client("reviewer", "ann")
    assert reviewer.ask(f"WATCH rows {strips('NS')}").startswith("OK 13/128 ")
    clerk.expect(f"PUBLISH columns {strips('EW')}", "OK published")
    notice = reviewer.receive()
    assert notice.startswith("NOTICE 1 columns rows 169/16384 ")
    description = notice.split(" ", 5)[5]
    reviewer.expect(f"CHECK {description}", f"OK 169/16384 {description}")


def backlog(clerk, count=int(os.environ.get("PARCELS", 2_000))):
    """One document meets many parcels, whose reviewer acknowledges each notice as it arrives."""
    reviewer = Client("reviewer", "bo")
    for number in range(1, count + 1):
        reviewer.expect(f"WATCH p{number:06} Sec 3 T1N R1E", "OK 1/1 Sec 3 T1N R1E")

    clerk.expect("PUBLISH blanket N2 Sec 3 T1N R1E", "OK published")
    seen = 0
    for _ in range(2 * count):
        line = reviewer.receive()
        if line != "OK":
            seen += 1
            same(line, f"NOTICE {seen} blanket p{seen:06} 1/2 N1/2 Sec 3 T1N R1E")
            reviewer.send(f"ACK {seen}")

    reviewer.send("PARCELS")
    for number in range(1, count + 1):
        same(reviewer.receive(), f"PARCEL p{number:06} 1/1 Sec 3 T1N R1E")
    same(reviewer.receive(), f"OK {count}")


def intricate_over_many(clerk):
    """A document's detail mustn't be multiplied by the parcels that `backlog` left in its section."""
    strips = " and ".join(f"{'N2 ' * 4}{'2 '.join(halves)}2" for halves in product("NS", repeat=4))
    clerk.expect(f"PUBLISH stripes {strips} Sec 3 T1N R1E", "OK published")
    assert " stripes p000001 1/16 " in Client("reviewer", "bo").receive()


def polling(clerk):
    clerk.expect("DISMISS deep", "OK dismissed")
    for number in range(3):
        clerk.expect(f"PUBLISH lot{number} Lot {number}", "OK in_review unknown_word")

    reviews = [f"REVIEW lot{number} unknown_word Lot {number}" for number in range(3)]
    same(piped("clerk", "cy", "REVIEWS\n"), ["OK cy", "OK"] + reviews)


def polling_any_backlog(clerk):
    """Whatever it asks, a client that stops sending gets all that one who stays connected does."""
    # These are more than a socket holds, so the broker has to wait for the client to read.
    for number in range(200):
        clerk.expect(f"PUBLISH text{number} {'x' * 60_000}", "OK in_review unknown_word")

    behind = Client("reviewer", "r100")
    assert behind.receive().startswith("NOTICE 1 ")
    behind.expect("WATCH field Sec 5 T1N R1E", "OK 1/1 Sec 5 T1N R1E")
    for number in range(200):
        clerk.expect(f"PUBLISH deed{number} Sec 5 T1N R1E", "OK published")

    clients = [("clerk", "cy"), ("reviewer", "ann"), ("reviewer", "r100")]
    requests = ["", "REVIEWS\n", "REVIEWS\nCHECK Lot 4\nPARCELS\n"]
    for (role, name), sent in product(clients, requests):
        staying = Client(role, name)
        staying.socket.sendall(sent.encode())
        expected = sorted([f"OK {name}"] + staying.receive_all())
        for unfinished in ["", "ACK 1"]:
            found = sorted(piped(role, name, sent + unfinished))
            assert found == expected, f"{name} got {len(found)} of {len(expected)} lines for {sent!r}"


def slowest_to_describe(clerk):
    rng = random.Random(2)
    squares = [" ".join(rng.choices(["NE4", "NW4", "SE4", "SW4"], k=8)) for _ in range(800)]
    tracts = [f"{square} Sec 1 T{tier}S R2E" for tier, square in enumerate(squares, 1)]
    assert clerk.ask(f"CHECK {';'.join(tracts)}").startswith("OK 25/2048 ")


def many_full_quotas(clerk):
    """One small document's notices take over 64 MiB to save. Long numbers get there sooner."""
    sections = ",".join(str(number) for number in range(1, 37))
    parcel = ";".join(f"Secs {sections} T{FAR + tier}N R{FAR}E" for tier in range(400))
    for name in CROWD[1:41]:
        reviewer = Client("reviewer", name)
        assert reviewer.receive().startswith("NOTICE 1 ")
        reviewer.expect("ACK 1", "OK")
        for number in range(6):
            assert reviewer.ask(f"WATCH p{number} {parcel}").startswith("OK 14400/1 ")

    clerk.expect(f"PUBLISH small NE4 Sec 1 T{FAR}N R{FAR}E", "OK published")


def run_checks(checks):
    for check in checks:
        started = time.monotonic()
        check(Client("clerk", "cy"))
        print(f"{check.__name__}: {time.monotonic() - started:.2f} s", flush=True)


if __name__ == "__main__":
    with broker():
        run_checks([crowd, longest_lines, longest_deeds, longest_counties, finest_overlap,
                    backlog, intricate_over_many, polling, polling_any_backlog,
                    slowest_to_describe, many_full_quotas])

    # That broker was killed, and the next one still has the notices that weren't acknowledged.
    with broker() as restarted:
        notice = Client("reviewer", "r0").receive()
        same(notice, "NOTICE 1 deed farm 1/16 NE1/4 SE1/4 Sec 12 T3N R4W")
        notice = Client("reviewer", "r40").receive()
        same(notice, f"NOTICE 2 small p0 1/4 NE1/4 Sec 1 T{FAR}N R{FAR}E")
        restarted.terminate()
        assert restarted.wait(10) == 0
