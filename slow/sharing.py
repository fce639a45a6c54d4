#!/usr/bin/env python3
"""Draws catalogs, machines and busy hosts, and checks that the server is shared as README.md says.

It takes about five minutes. Run `stet build` first, and pass a seed to draw other cases.
"""
import os
import random
import sys
import tempfile

PROJECT = os.path.dirname(os.path.dirname(os.path.abspath(__file__)))
os.environ.setdefault("PROGRAM", os.path.join(PROJECT, "tmp/main"))
os.environ.setdefault("PORT", "7401")
sys.path.insert(0, os.path.join(PROJECT, "test"))

from support import busy, server


def write_catalog(rng, disc, ring):
    stars = [*busy.stars_around(rng, 10, disc), *busy.ring(rng, ring),
             *busy.stars_around(rng, 200, rng.choice([0, 1000, 100_000]))]
    width = rng.choice([1, 19, 40])
    server.write_files(((id.zfill(width), *rest) for id, *rest in stars), server.THINNEST_ARM)
    print(f"{len(stars)} stars, {disc} in a disc and {ring} in a ring, with ids padded to {width}")
    return len(stars)


def megabytes_needed(catalog_stars, field_stars):
    """README.md's rule for three busy hosts."""
    return max(1024, round(1.5 * (catalog_stars * 250e-6 + 8 * (8 + field_stars * 350e-6))))


def check_within_limits(rng):
    disc, ring = rng.choice([0, 140_000, 530_000, 1_000_000]), rng.choice([20_000, 100_000])
    megabytes = megabytes_needed(write_catalog(rng, disc, ring), disc + ring)
    for _ in range(4):
        busy.check_not_shut_out(busy.Load(
            hosts=rng.choice([1, 2, 3, 3]), picks=rng.choice([2, 8, 100, 400]), own=rng.choice([0, 1]),
            cores=rng.choice([2, 4]), megabytes=rng.choice([None, megabytes, megabytes]),
            size=rng.choice([0, 0, 20_000])))


def check_short_of_memory(rng):
    """Picks that don't all fit at once are still answered, each as it would be alone."""
    write_catalog(rng, rng.choice([270_000, 530_000]), 0)
    load = busy.Load(hosts=rng.choice([1, 3, 8]), picks=4, megabytes=rng.choice([500, 700, 1024]))
    print(load, flush=True)
    with server.running(megabytes=load.megabytes):
        pick = dict(busy.SLOW_PICK, offsets=None)
        alone = server.Console().ask(pick)
        for sender in busy.send_slow_picks(load, pick):
            sender.socket.settimeout(120)
            assert all(sender.receive()["answer"] == alone for _ in range(load.picks))


def check_while_picks_go_on(rng):
    """With 1 GB, the console is still answered as one host's picks end and its next ones begin."""
    write_catalog(rng, 600_000, 0)
    with server.running():
        alone = server.Console(timeout=120).ask(busy.SLOW_PICK)
    load = busy.Load(hosts=1, picks=100, own=1, megabytes=1024)
    assert all(answer == alone for answer in busy.check_not_shut_out(load, slow_answers=12))


def main():
    rng = random.Random(int(sys.argv[1]) if len(sys.argv) > 1 else 1)
    with tempfile.TemporaryDirectory() as folder:
        os.chdir(folder)
        for _ in range(6):
            check_short_of_memory(rng)
            check_within_limits(rng)
        check_while_picks_go_on(rng)


main()
