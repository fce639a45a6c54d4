"""Keeps the server busy with slow picks, and times a console's quick one."""
import collections
import select
import time
from math import cos, pi, sin, sqrt

from . import server

PATIENCE = 2  # the seconds that README.md's console waits for a reply
QUICK_PICK = dict(ra=200, dec=0, angle=0, rotation=0, date="2027-01-07")
SLOW_PICK = dict(QUICK_PICK, ra=10, rotation=360, offsets=server.circle(3))

# Each of the other hosts sends `picks` slow picks, padded to `size`, from `sockets` sockets, and the
# console sends `own`. The `pause` after each is so that the server's socket doesn't drop the next.
Load = collections.namedtuple("Load", "hosts picks own cores megabytes size sockets pause",
                              defaults=[8, 0, 4, None, 0, 1, 0.002])


def stars_around(rng, ra, count, inner=0, outer=3564):
    """Spreads stars evenly between two distances, in arcseconds, from a place on the equator."""
    for i in range(count):
        distance, turn = sqrt(rng.uniform(inner ** 2, outer ** 2)) / 3600, rng.uniform(0, 2 * pi)
        yield (f"{ra}-{inner}-{i}", ra + distance * cos(turn), distance * sin(turn), 0, 0,
               rng.uniform(8, 9))


def ring(rng, count):
    """These stars stay near the field's edge, so a slow pick of them takes minutes."""
    return stars_around(rng, 10, count, 3590, 3596)


def send_slow_picks(load, pick=SLOW_PICK):
    """Returns the consoles that sent them. A host's sockets each ask for a different angle."""
    counts = [load.own] + [load.picks] * load.hosts
    hosts = [([server.Console(f"127.0.0.{i + 1}") for _ in range(load.sockets)], count)
             for i, count in enumerate(counts) if count]
    for senders, count in hosts:
        for i in range(count):
            at = i % load.sockets
            senders[at].send(dict(pick, angle=pick["angle"] + at), id=i, size=load.size)
            time.sleep(load.pause)
    return [sender for senders, _ in hosts for sender in senders]


def arrived_answers(consoles):
    """Reads the answers that have already arrived."""
    answers = []
    for console in consoles:
        while select.select([console.socket], [], [], 0)[0]:
            answers.append(console.receive()["answer"])
    return answers


def time_quick_pick(due):
    """Asks for a token and then the pick, and times out if either is late."""
    start = time.monotonic()
    assert server.Console(timeout=PATIENCE).ask(QUICK_PICK) == due
    return time.monotonic() - start


def check_not_shut_out(load, slow_answers=0):
    """Keeps asking until that many slow picks have been answered, and returns their answers."""
    print(load, flush=True)
    with server.running(cores=load.cores, megabytes=load.megabytes):
        alone = server.Console().ask(QUICK_PICK)
        senders, waits, answers = send_slow_picks(load), [], []
        time.sleep(3)
        while len(waits) < 3 or len(answers) < slow_answers:
            waits.append(time_quick_pick(alone))
            answers += arrived_answers(senders)
            assert len(waits) < 600 * (len(answers) + 1), "the slow picks aren't being answered"
            time.sleep(0.2)
    print(f"  the longest wait: {max(waits):.3f} s")
    return answers
