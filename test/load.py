#!/usr/bin/env python3
"""Runs the built server at its largest sizes, and while other hosts keep it busy.

- On a million stars with a crowded cluster, it serves ordinary picks, the cluster, many consoles and
  the largest request, ties a token to its address, and isn't held up by one host's flood.
- It answers the hardest picks: the thinnest arm's, the largest reply and a row of doubles.
- It answers a console in time while other hosts want all the memory or the cores.

These are one script so that they run in turn, since each would upset the others' times. Pass a number
of stars to try a larger catalog.
"""
import json
import random
import sys
import time
from math import asin, degrees

from support import busy, server
from support.server import THINNEST_ARM, circle

SKY_STARS = int(sys.argv[1]) if len(sys.argv) > 1 else 1_000_000
CLUSTER_STARS = 100_000
THIN_ARM_STARS = 770_000  # in a square, so that over 600,000 are in the field
DOUBLES = 300_000
CLUSTER = dict(ra=201.7, dec=-47.5)


def timed(what, work):
    start = time.monotonic()
    result = work()
    print(f"{what}: {time.monotonic() - start:.3f} s")
    return result


# ---- A large catalog ----

def make_stars(rng):
    # The fastest star that's allowed widens every search.
    yield "fastest", 10, 0, 15_000, 15_000, 10
    for i in range(SKY_STARS):
        dec = degrees(asin(rng.uniform(-1, 1)))
        yield 4_000_000_000_000_000_000 + i, rng.uniform(0, 360), dec, 5, -5, rng.uniform(8, 16)
    for i in range(CLUSTER_STARS):
        ra, dec = CLUSTER["ra"] + rng.uniform(-0.1, 0.1), CLUSTER["dec"] + rng.uniform(-0.07, 0.07)
        yield f"cluster-{i}", ra, dec, -3, -7, rng.uniform(13, 15)


def check_ordinary_picks(console, picks):
    answers = timed("1,000 picks", lambda: [console.ask(pick) for pick in picks])
    assert any(answer["candidates"] for answer in answers)


def check_cluster(console):
    """No star here is usable, so every one of them has to be tried."""
    for rotation in [180, 360]:
        pick = dict(CLUSTER, angle=0, rotation=rotation, date="2100-12-31", limit=20)
        answer = timed(f"the cluster, through {rotation} degrees", lambda: console.ask(pick))
        assert not answer["candidates"] and sum(answer["rejected"].values()) > 70_000


def check_many_consoles(picks):
    """Consoles that ask at once each get the answer that they would alone."""
    consoles = [server.Console() for _ in picks]
    alone = [consoles[0].ask(pick) for pick in picks]
    for console, pick in zip(consoles, picks):
        console.send(pick)
    assert [console.receive()["answer"] for console in consoles] == alone


def check_largest_request(console, pick):
    """A pick that's padded to fill a datagram gets the same answer."""
    due = console.ask(pick)
    console.send(pick, size=65_507)
    assert console.receive()["answer"] == due


def check_borrowed_token(console, pick):
    """One address's token is no good from another."""
    stranger = server.Console("127.0.0.2")
    stranger.token = console.token
    stranger.send(pick)
    assert "answer" not in stranger.receive()


def check_flood(picks, sockets, offsets=None):
    """A quick pick doesn't wait in line behind another host's slow ones."""
    load = busy.Load(hosts=1, picks=picks, sockets=sockets, pause=0.0002)
    with server.running():
        console = server.Console()
        flooders = busy.send_slow_picks(load, dict(CLUSTER, angle=0, rotation=360, offsets=offsets))
        busy.arrived_answers(flooders)
        timed("a pick in a flood", lambda: console.ask(dict(ra=0, dec=0, angle=0, rotation=0)))
        ahead = len(busy.arrived_answers(flooders))
        assert ahead < 50, f"it waited for {ahead} of the other host's picks"


def check_large_catalog(rng):
    server.write_files(make_stars(rng), server.sample_instrument())
    picks = [dict(ra=rng.uniform(0, 360), dec=rng.uniform(-90, 30), angle=0, rotation=30,
                  date="2027-01-07") for _ in range(1000)]
    start = time.monotonic()
    with server.running():
        print(f"loading: {time.monotonic() - start:.3f} s")
        console = server.Console()
        check_ordinary_picks(console, picks)
        check_cluster(console)
        check_many_consoles(picks[:100])
        check_largest_request(console, picks[0])
        check_borrowed_token(console, picks[0])

    # Each flood has a new server, on the same files.
    for count, sockets in [(200, 1), (200, 200), (3000, 50)]:
        check_flood(count, sockets)
    check_flood(200, 1, circle(20))


# ---- The hardest picks ----

def check_thinnest_arm(rng):
    """The arm reaches every star, so each has to be followed through tens of thousands of angles."""
    stars = ((i, 10 + rng.uniform(-1, 1), rng.uniform(-1, 1), 0, 0, rng.uniform(8, 9))
             for i in range(THIN_ARM_STARS))
    server.write_files(stars, THINNEST_ARM)
    with server.running():
        console = server.Console()
        for rotation, angles in [(180, 22_621), (360, 45_240)]:
            # Trying every angle would take minutes, and the console gives up after 30 s.
            pick = dict(ra=10, dec=0, angle=0, rotation=rotation, date="2027-01-07")
            answer = timed(f"the thinnest arm, through {rotation} degrees", lambda: console.ask(pick))
            assert answer["checked_angles"] == angles
            assert not answer["candidates"] and sum(answer["rejected"].values()) > 600_000

        # This is the most offsets at the most angles. No star is in the field at all of them.
        pick = dict(ra=10, dec=0, angle=0, rotation=360, offsets=circle(3599.9999))
        answer = timed("the thinnest arm, at 16 offsets", lambda: console.ask(pick))
        assert answer["checked_angles"] == 90_479
        assert answer["rejected"]["out_of_reach"] == THIN_ARM_STARS
        assert answer["blocked"] == [THIN_ARM_STARS] * 16


def check_largest_reply():
    """Every number has as many digits as it can, and nearly all of each id has to be escaped."""
    stars = (("\\" * 38 + f"{i:02}", 199.15, -10.35 - i / 2000, 0, 0, -20) for i in range(20))
    server.write_files(stars, dict(THINNEST_ARM, pivot_y=9000, max_extension=20_000, neighbor_radius=1))
    with server.running():
        console = server.Console()
        pick = dict(ra=200, dec=-10, angle=0, rotation=1, limit=20, offsets=circle(20))
        for current, kept in [(None, None), ("\\" * 38 + "19", True), ("unknown", False)]:
            console.send(dict(pick, current=current), id="a" * 98)
            reply = console.socket.recv(65535)
            print(f"the largest reply: {len(reply)} bytes")
            assert 57_500 < len(reply) < 58_000
            answer = json.loads(reply)["answer"]
            assert [len(c["poses"]) for c in answer["candidates"]] == [16] * 20
            assert answer.get("kept") == kept


def check_row_of_doubles(east, north):
    """Every star has a twin, which has to be found without looking along the whole row."""
    stars = ((i, 9.5 + east * (i // 2) / DOUBLES, -0.5 + north * (i // 2) / DOUBLES, 0, 0, 9)
             for i in range(2 * DOUBLES))
    server.write_files(stars, dict(THINNEST_ARM, neighbor_radius=0.05))
    with server.running():
        console, pick = server.Console(), dict(ra=10, dec=0, angle=0, rotation=0)
        answer = timed("a row of doubles", lambda: console.ask(pick))
        assert answer["rejected"]["crowded"] == 2 * DOUBLES


# ---- Busy hosts ----

def check_busy_hosts(rng):
    """A token and a quick pick come in time, though slow picks want all the memory or the cores."""
    server.write_files(busy.stars_around(rng, 10, 600_000), THINNEST_ARM)
    busy.check_not_shut_out(busy.Load(hosts=1, picks=100, megabytes=1024))

    server.write_files([*busy.ring(rng, 100_000), *busy.stars_around(rng, 200, 100_000)], THINNEST_ARM)
    for load in [busy.Load(hosts=0, own=1), busy.Load(hosts=2), busy.Load(hosts=3),
                 busy.Load(hosts=1, cores=2)]:
        busy.check_not_shut_out(load)


def main():
    rng = random.Random(1)
    check_large_catalog(rng)
    check_thinnest_arm(rng)
    check_largest_reply()
    for east, north in [(1, 0), (0, 1)]:
        check_row_of_doubles(east, north)
    check_busy_hosts(rng)


main()
