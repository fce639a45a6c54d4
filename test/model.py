#!/usr/bin/env python3
"""Compares the server's answers with a slow model that scans the whole catalog.

The model shares no method with the server: it uses spherical trigonometry and polar coordinates,
in floats, where the server uses vectors of integers.
"""
import collections
import datetime
import random
from math import atan, atan2, ceil, cos, degrees, dist, hypot, radians, sin, tan

from support import server

TARGETS = [(0, -30), (360, 0), (359.99, 55), (0.02, -72), (266.4, -29),
           (0, -90), (123, -90), (200, -89.97), (77, 90), (310, 89.99)]
TOLERANCE = 0.004  # arcseconds
OFFSET_FLAWS = ["too_faint", "out_of_reach", "shadows_target"]

# `arm` is what differs from the sample instrument, and `rounds` is the picks for each target.
Setup = collections.namedtuple("Setup", "name epoch rotations rounds arm")
SETUPS = [
    Setup("sample", 2016, [0, 15, 60, 360], 10, {}),
    Setup("slanted", 2016, [0, 15, 60, 360], 10,
          dict(pivot_x=310, pivot_y=220, max_swing=25, neighbor_radius=8)),
    Setup("small field, large head", 2000, [0, 15, 60, 360], 4,
          dict(field_radius=90, pivot_x=-130, pivot_y=15, min_extension=60, max_extension=200,
               max_swing=35, arm_width=3, head_radius=21, clearance=7, faintest=14,
               neighbor_radius=3, neighbor_contrast=0.5)),
    Setup("wide arm, small head", 2032.5, [0, 15, 60, 360], 4,
          dict(field_radius=1000, pivot_x=-800, pivot_y=-900, min_extension=350, max_extension=2000,
               max_swing=50, arm_width=130, head_radius=20, clearance=45, faintest=16,
               neighbor_radius=30, neighbor_contrast=3.5)),
    Setup("thin arm", 1991.25, [0, 15, 360, 360], 4,
          dict(field_radius=600, pivot_x=0, pivot_y=700, min_extension=150, max_extension=1250,
               max_swing=55, arm_width=4, head_radius=3, clearance=0.5, neighbor_radius=12)),
    Setup("thinnest arm, widest field", 2015.5, [0, 15, 60, 360], 6,
          dict(field_radius=3600, pivot_x=4000, pivot_y=0, min_extension=900, max_extension=7000,
               max_swing=55, arm_width=1, head_radius=1, clearance=0, neighbor_radius=75)),
    Setup("no contrast", 2016, [0, 15, 60, 360], 6, dict(neighbor_radius=50, neighbor_contrast=0)),
]


def travel(ra, dec, bearing, arcseconds):
    """Returns where a great circle leads. The bearing is in radians east of north."""
    d, dec = radians(arcseconds / 3600), radians(dec)
    x = cos(dec) * cos(d) - sin(dec) * sin(d) * cos(bearing)
    y = sin(d) * sin(bearing)
    z = sin(dec) * cos(d) + cos(dec) * sin(d) * cos(bearing)
    return (ra + degrees(atan2(y, x))) % 360, degrees(atan2(z, hypot(x, y)))


def course(start, end):
    """Returns the bearing and the distance, both in radians."""
    ra, a, b = radians(end[0] - start[0]), radians(start[1]), radians(end[1])
    east, north = cos(b) * sin(ra), cos(a) * sin(b) - sin(a) * cos(b) * cos(ra)
    return atan2(east, north), atan2(hypot(east, north), sin(a) * sin(b) + cos(a) * cos(b) * cos(ra))


def separation(start, end):
    return degrees(course(start, end)[1]) * 3600


def make_stars(rng, arm, count, radius):
    stars, scale = [], arm["field_radius"] / 240
    for ra, dec in TARGETS:
        for _ in range(count):
            place = travel(ra, dec, rng.uniform(0, 7), radius * scale * rng.random() ** 0.5)
            speed = rng.choice([20, 20, 500, 10000])
            motion = rng.uniform(-speed, speed), rng.uniform(-speed, speed)
            stars.append((f"s{len(stars)}", *place, *motion, rng.randrange(80, 170) / 10))
            if rng.random() < 0.3:
                place = travel(*place, rng.uniform(0, 7), rng.uniform(0, 9 * scale))
                stars.append((f"s{len(stars)}", *place, *motion, rng.randrange(80, 190) / 10))
    return stars


def swept(mas):
    """Returns the arcseconds that a star seems to move, as it goes this far in a straight line."""
    return degrees(atan(radians(mas / 3_600_000))) * 3600


def drifted(stars, epoch, date):
    years = ((date - datetime.date(2000, 1, 1)).days - round((epoch - 2000) * 365.25)) / 365.25
    return [(mag, id, travel(ra, dec, atan2(east, north), swept(hypot(east, north) * years)))
            for id, ra, dec, east, north, mag in stars]


def polar(pick, place):
    """Returns a place's bearing from the target, and its distance in the focal plane."""
    bearing, distance = course((pick["ra"], pick["dec"]), place)
    return bearing, degrees(tan(distance)) * 3600 if distance < 1 else float("inf")


def offsets(pick):
    return [(offset["x"], offset["y"]) for offset in pick.get("offsets", [dict(x=0, y=0)])]


def tip_at(bearing, radius, angle, offset=(0, 0)):
    turned = bearing - radians(angle)
    return radius * sin(turned) + offset[0], radius * cos(turned) + offset[1]


def home_heading(arm):
    return atan2(-arm["pivot_y"], -arm["pivot_x"])


def pose_at(arm, tip):
    x, y = tip[0] - arm["pivot_x"], tip[1] - arm["pivot_y"]
    return (degrees(atan2(y, x) - home_heading(arm)) + 180) % 360 - 180, hypot(x, y)


def reaches(arm, tip):
    swing, extension = pose_at(arm, tip)
    return (hypot(*tip) <= arm["field_radius"] and abs(swing) <= arm["max_swing"]
            and arm["min_extension"] <= extension <= arm["max_extension"])


def room(arm, tip, offset):
    """Returns how far the nearest edge of the arm or its head is from the target's center."""
    swing, extension = pose_at(arm, tip)
    target_swing, pivot = pose_at(arm, offset)
    apart, head = radians(swing - target_swing), dist(tip, offset)
    along = pivot * cos(apart)
    shaft = pivot if along < 0 else pivot * abs(sin(apart)) if along < extension else head
    return min(shaft - arm["arm_width"] / 2, head - arm["head_radius"])


def count_steps(arm, pick):
    farthest = ceil(max(hypot(*offset) for offset in offsets(pick)) * 1000 - 1e-6) / 1000
    path = radians(abs(pick["rotation"])) * (arm["field_radius"] + farthest)
    gap = arm["arm_width"] / 2 + arm["clearance"] + pick["target_radius"]
    return ceil(max(abs(pick["rotation"]), path / gap))


def tips_along(pick, place, steps, offset):
    bearing, radius = polar(pick, place)
    return (tip_at(bearing, radius, pick["angle"] + pick["rotation"] * i / max(steps, 1), offset)
            for i in range(steps + 1))


def focal_distance(pick, a, b):
    (ax, ay), (bx, by) = tip_at(*polar(pick, a), 0), tip_at(*polar(pick, b), 0)
    return hypot(ax - bx, ay - by)


def flaw_at(arm, pick, star, offset):
    mag, _, place = star
    steps, clear_radius = count_steps(arm, pick), arm["clearance"] + pick["target_radius"]
    if mag > min(pick["faintest"], arm["faintest"]):
        return "too_faint"
    if not all(reaches(arm, tip) for tip in tips_along(pick, place, steps, offset)):
        return "out_of_reach"
    if any(room(arm, tip, offset) < clear_radius for tip in tips_along(pick, place, steps, offset)):
        return "shadows_target"


def is_crowded(arm, pick, star, sky):
    mag, id, place = star
    return any(other_id != id
               and (other_mag == mag or round(other_mag - mag, 3) < arm["neighbor_contrast"])
               and focal_distance(pick, place, other_place) <= arm["neighbor_radius"]
               for other_mag, other_id, other_place in sky)


def is_usable(arm, pick, star, sky):
    return not (any(flaw_at(arm, pick, star, offset) for offset in offsets(pick))
                or is_crowded(arm, pick, star, sky))


def expected(arm, pick, sky):
    rejected, blocked = collections.Counter(), [0] * len(offsets(pick))
    sky = [star for star in sky if polar(pick, star[2])[1] < 3 * arm["field_radius"]]
    chosen = [star for star in sky if star[1] == pick.get("current") and is_usable(arm, pick, star, sky)]
    for star in sorted(set(sky) - set(chosen)):
        starts = [tip_at(*polar(pick, star[2]), pick["angle"], offset) for offset in offsets(pick)]
        if all(hypot(*tip) > arm["field_radius"] for tip in starts):
            continue
        if len(chosen) == pick["limit"]:
            break
        flaws = [flaw_at(arm, pick, star, offset) for offset in offsets(pick)]
        if reason := next((reason for reason in OFFSET_FLAWS if reason in flaws), None):
            rejected[reason] += 1
        elif is_crowded(arm, pick, star, sky):
            rejected["crowded"] += 1
        else:
            chosen.append(star)
        for i, found in enumerate(flaws):
            blocked[i] += found in ["out_of_reach", "shadows_target"]
    return chosen, rejected, blocked


def check_candidate(arm, pick, candidate, star):
    mag, _, place = star
    assert candidate["mag"] == mag
    assert separation((candidate["ra"], candidate["dec"]), place) < TOLERANCE
    assert ("poses" in candidate) == ("offsets" in pick)
    own = dict(start=candidate["start"], end=candidate["end"])
    poses = candidate.get("poses", [own])
    assert poses[0] == own and len(poses) == len(offsets(pick))
    for track, offset in zip(poses, offsets(pick)):
        check_track(arm, pick, track, place, offset)


def check_track(arm, pick, track, place, offset):
    # Drive the arm to each pose, and see that its head is on the star.
    for pose, tip in zip([track["start"], track["end"]], tips_along(pick, place, 1, offset)):
        heading = home_heading(arm) + radians(pose["swing"])
        x = arm["pivot_x"] + pose["extension"] * cos(heading)
        y = arm["pivot_y"] + pose["extension"] * sin(heading)
        assert hypot(x - tip[0], y - tip[1]) < TOLERANCE
        assert hypot(pose["x"] - tip[0], pose["y"] - tip[1]) < TOLERANCE

    # The target is clear between the checked angles too.
    for tip in tips_along(pick, place, 3 * count_steps(arm, pick) + 1, offset):
        assert room(arm, tip, offset) > arm["clearance"] + pick["target_radius"] - TOLERANCE


def random_pick(rng, rotations, ra, dec):
    return dict(ra=ra, dec=dec, angle=rng.uniform(-360, 360),
                rotation=rng.choice(rotations) * rng.uniform(-1, 1),
                date=f"{rng.randrange(1990, 2050)}-06-15", target_radius=rng.choice([0, 3, 40]),
                faintest=rng.choice([11, 15, 20]), limit=rng.choice([1, 5, 20, 20]))


def random_offsets(rng, arm):
    """Returns a pattern of any size, anywhere in the field, whose offsets may repeat."""
    size = arm["field_radius"] * rng.choice([0.02, 0.1, 0.1, 0.5])
    center = tip_at(rng.uniform(0, 7), rng.choice([0, 0.5, 0.999]) * (arm["field_radius"] - size), 0)
    places = [tip_at(rng.uniform(0, 7), rng.uniform(0, size), 0, center) for _ in range(16)]
    return [dict(x=round(x, 3), y=round(y, 3))
            for x, y in rng.choices(places, k=rng.choice([1, 2, 2, 3, 4, 16]))]


def check_reversed(console, pick, answer):
    other = console.ask(dict(pick, offsets=pick["offsets"][::-1]))
    assert other["rejected"] == answer["rejected"] and other["blocked"] == answer["blocked"][::-1]
    assert ([(c["star"], c["poses"]) for c in other["candidates"]]
            == [(c["star"], c["poses"][::-1]) for c in answer["candidates"]])


def check_pick(console, arm, pick, sky):
    """Returns the stars that were chosen, and the counts of those that were rejected."""
    answer, has_offsets = console.ask(pick), "offsets" in pick
    chosen, rejected, blocked = expected(arm, pick, sky)
    ids = [star[1] for star in chosen]
    assert answer["checked_angles"] == count_steps(arm, pick) + 1, pick
    assert [c["star"] for c in answer["candidates"]] == ids, pick
    assert +collections.Counter(answer["rejected"]) == rejected, pick
    assert answer.get("blocked") == (blocked if has_offsets else None), pick
    assert answer.get("kept") == (ids[:1] == [pick["current"]] if "current" in pick else None), pick
    if has_offsets:
        check_reversed(console, pick, answer)
    for candidate, star in zip(answer["candidates"], chosen):
        check_candidate(arm, pick, candidate, star)
    return chosen, rejected


def check_current(console, rng, arm, pick, sky, offered):
    """Asks again with a current star, and returns what became of it."""
    near = [star for star in sky if polar(pick, star[2])[1] < 1.1 * arm["field_radius"]]
    current = rng.choice(rng.choices([offered or near, near, sky], weights=[3, 6, 1])[0])
    limit = rng.choice([1, 1, 2, 2, 3, 3, 5, 20])
    chosen, _ = check_pick(console, arm, dict(pick, current=current[1], limit=limit), sky)
    if current not in chosen:
        return "not kept"
    return "listed anyway" if current in offered[:limit] else "brought in"


def check_setup(setup, has_offsets):
    """Returns how often each outcome was seen, and what became of the current stars."""
    rng, arm = random.Random(1), server.sample_instrument() | setup.arm
    stars = make_stars(rng, arm, 160, 520) if has_offsets else make_stars(rng, arm, 120, 400)
    seen, fates, current_rng = collections.Counter(), collections.Counter(), random.Random(2)
    server.write_files(stars, arm)
    with server.running(setup.epoch):
        console = server.Console()
        for target in TARGETS * setup.rounds:
            pick = random_pick(rng, setup.rotations, *target)
            if has_offsets:
                pick["offsets"] = random_offsets(rng, arm)
                # The model tries every angle at every offset, so it can't afford the most of both.
                while count_steps(arm, pick) * len(pick["offsets"]) > 4000:
                    pick["rotation"] /= 2
            sky = drifted(stars, setup.epoch, datetime.date.fromisoformat(pick["date"]))
            chosen, rejected = check_pick(console, arm, pick, sky)
            seen.update(rejected, chosen=len(chosen))
            fates[check_current(console, current_rng, arm, pick, sky, chosen)] += 1
    return seen, fates


def check_setups(has_offsets):
    total, all_fates = collections.Counter(), collections.Counter()
    for setup in SETUPS:
        seen, fates = check_setup(setup, has_offsets)
        print(setup.name, "with offsets" if has_offsets else "without", dict(seen), dict(fates))
        assert len(seen) == 5 and min(seen.values()) >= 10, "some outcome was hardly tried"
        total += seen
        all_fates += fates
    assert min(total.values()) > 300, f"some outcome was hardly tried: {total}"
    assert len(all_fates) == 3 and min(all_fates.values()) >= 30, f"hardly tried: {all_fates}"


check_setups(has_offsets=False)
check_setups(has_offsets=True)
