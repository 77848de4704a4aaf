#!/usr/bin/env python3
"""Audits the built program, $PROGRAM, on small random airports in which no two things are alike.

Strips, runways and periods each have their own limits, hours and penalties, and the columns and
rows are shuffled, so a value that's taken from the wrong one shows in the report. Each is
audited as it is, and again with exits, bans or both, and both times with a minimum move too. The
optional arguments are the first seed and the one after the last.
"""
import csv
import math
import os
import random
import subprocess
import sys
from collections import Counter

from audit import SLACK_DB, audit, totals
from model import Study, place_of, without_exits

FIRST_SEED, END_SEED = map(int, sys.argv[1:] or [0, 100])


def write(name, header, rows, keeps_order=False):
    columns = rng.sample(header.split(), len(header.split()))
    with open(f"{name}.csv", "w", newline="", encoding="utf-8") as file:
        writer = csv.DictWriter(file, columns)
        writer.writeheader()
        for row in rows if keeps_order else rng.sample(rows, len(rows)):
            writer.writerow(dict(zip(header.split(), row)))


def interleaved(groups):
    """Mixes the groups' rows, and keeps each group's in order."""
    turns = [i for i, group in enumerate(groups) for _ in group]
    rng.shuffle(turns)
    return [groups[i].pop(0) for i in turns]


def near(origin, radius):
    return [axis + rng.uniform(-radius, radius) for axis in origin]


def write_airport(origin):
    runways, tracks = [], []
    for strip in range(rng.randint(1, 4)):
        direction, rate = rng.uniform(0, 360), round(rng.uniform(3, 30), 4)
        for heading in [direction, (direction + 180) % 360][:2 if strip == 0 else rng.randint(1, 2)]:
            name, (x, y) = f"runway {len(runways)}", near(origin, 1500)
            runways.append([name, f"strip {strip}", x, y, heading, rng.uniform(0, 10), rate])
            for _ in range(rng.randint(1 if strip == 0 else 0, 2)):
                tracks.append([[f"track {len(tracks)}", name, *at] for at in route(x, y, heading)])
    write("runways", "runway strip x_m y_m heading_deg max_tailwind_kt departures_per_hour", runways)
    write("tracks", "track runway x_m y_m", interleaved(tracks), keeps_order=True)


def route(x, y, heading):
    heading += rng.uniform(-19, 19)
    for _ in range(rng.randint(1, 4)):
        length = rng.uniform(500, 5000)
        x += length * math.sin(math.radians(heading))
        y += length * math.cos(math.radians(heading))
        heading += rng.uniform(-120, 120)
        yield x, y


def write_fleet():
    profiles, noise = [], []
    for aircraft in [f"type {i}" for i in range(rng.randint(1, 3))]:
        thrusts = rng.sample([60, 75, 100], rng.randint(1, 3))
        distance, height, points = 0, 0, []
        for i in range(rng.randint(2, 5)):
            speed = rng.uniform(110, 280) if i > 0 else rng.choice([0, 20])
            thrust = rng.uniform(50, 110) if len(thrusts) > 1 else thrusts[0]
            points.append([aircraft, distance, height, speed, thrust])
            distance += rng.uniform(1000, 6000)
            height += rng.uniform(100, 700) if i > 0 else rng.choice([0, 0, 50])
        profiles.append(points)
        loudness = rng.uniform(110, 135)
        for thrust in thrusts:
            for meters in rng.sample([60, 300, 1200, 3000, 7600], rng.randint(2, 4)):
                sel = loudness + thrust / 5 - 20 * math.log10(meters) + rng.uniform(-1, 1)
                noise.append([aircraft, thrust, meters, sel])
    write("profiles", "aircraft distance_m height_m speed_kt thrust", interleaved(profiles),
          keeps_order=True)
    write("noise", "aircraft thrust distance_m sel_db", noise)


def write_surroundings(origin):
    write("periods", "period hours wind_from_deg wind_kt penalty_db",
          [[f"period {i}", round(10 ** rng.uniform(0, 3.5), 4), rng.uniform(0, 360),
            rng.uniform(0, 15), rng.uniform(0, 12)] for i in range(rng.randint(1, 4))])
    write("neighborhoods", "neighborhood x_m y_m population",
          [[f"Île {i}, north", *near(origin, 9000), rng.choice([0, 50, rng.randrange(40_000)])]
           for i in range(rng.choice([1, 3, 8, 40]))])
    levels = sorted(rng.sample(range(25, 80), rng.randint(2, 5)))
    percents = sorted(rng.choice([0, 30, 100, rng.uniform(0, 100)]) for _ in levels)
    write("annoyance", "level_db percent_annoyed", list(zip(levels, percents)), keeps_order=True)


def write_traffic():
    """Fills some strips to the last flight, and leaves some periods and types without any."""
    write("traffic", "period aircraft track flights", [])
    study, today, loads = Study("."), Counter(), Counter()
    for i, period in enumerate(study.periods):
        flights = [key for key in study.flights if study.is_open(period, key[1])]
        for aircraft, track in rng.choices(flights, k=rng.randint(1 if i == 0 else 0, 6)):
            use = period, study.runway_of[track]["strip"]
            room = study.capacity(*use) - loads[use]
            count = min(room, rng.choice([1, room, 1 + rng.randint(0, room)]))
            today[period, aircraft, track] += count
            loads[use] += count
    write("traffic", "period aircraft track flights", [[*key, n] for key, n in today.items()])


def write_exits(study):
    """Gives each track one or two exits, and splits its flights between them."""
    names = [f"exit {i}" for i in range(rng.randint(2, 5))]
    served = {track: rng.sample(names, rng.randint(1, 2)) for track in study.runway_of}
    write("exits", "exit track", [[exit, track] for track in served for exit in served[track]])
    rows = []
    for (period, aircraft, track), count in study.today.items():
        first = rng.randint(0, count) if len(served[track]) == 2 else count
        rows += [[period, aircraft, exit, track, part]
                 for exit, part in zip(served[track], [first, count - first])]
    write("traffic", "period aircraft exit track flights", rows)


def write_bans(study):
    """Draws bans with any cells blank, and keeps those that today's traffic doesn't break."""
    header, bans = "period aircraft runway track", []
    for _ in range(rng.randint(0, 8)):
        aircraft, track = rng.choice(list(study.flights))
        cells = rng.choice(list(study.periods)), aircraft, study.runway_of[track]["runway"], track
        ban = [rng.choice(["", cell]) for cell in cells]
        study.bans = [dict(zip(header.split(), ban))]
        if any(ban[2:]) and ban not in bans and not any(study.is_banned(*k) for k in study.today):
            bans.append(ban)
    write("bans", header, bans)


def expect_no_easy_gain(study, cap, findings):
    """Tries moving each single flight. None may help, and none may go back to its track for free.

    A program that never moved a flight would pass the audit, but not this.
    """
    moves = {}
    for left in findings.shares:
        for target in study.tracks_for(*left[:3]):
            taken = (*left[:3], target)
            moved = without_exits(findings.shares + Counter([taken]) - Counter([left]))
            loads = totals(moved, lambda p, a, t: (p, study.runway_of[t]["strip"]))
            fits = all(load <= study.capacity(*use) for use, load in loads.items())
            if taken != left and fits:
                moves[left, taken] = moved

    places = map(place_of, study.neighborhoods.values())
    today, *outcomes = zip(*study.levels(places, [study.today, *moves.values()]))
    for (left, taken), levels in zip(moves, outcomes):
        if all(after - before < cap - SLACK_DB for before, after in zip(today, levels)):
            annoyed = sum(map(study.annoyed, study.neighborhoods, levels))
            assert annoyed >= findings.annoyed_as_proposed * (1 - 1e-9), f"{left} to {taken} helps"
            if left in findings.shares - study.shares and taken in study.shares - findings.shares:
                assert annoyed > findings.annoyed_as_proposed, f"{left} can go back to {taken}"


def audit_with_and_without_minimum(study, cap, cell_step):
    """The minimum is one of the usual proposal's changes, or one more than that."""
    usual = audit(".", cap, cell_step)
    expect_no_easy_gain(study, cap, usual)
    changes = sorted(((usual.shares - study.shares) + (study.shares - usual.shares)).values()) or [2]
    min_move = min(changes[seed // 2 % len(changes)] + seed % 2, 1_000_000)
    findings = audit(".", cap, cell_step=2300, min_move=min_move)

    # If the usual proposal has no small change, the minimum shouldn't cost anything. The two searches
    # may fit their last few flights under the cap differently, and a tenth of a person is printed.
    if min_move <= changes[0]:
        slack = 0.1 + 0.001 * (usual.annoyed_today - usual.annoyed_as_proposed)
        assert findings.annoyed_as_proposed <= usual.annoyed_as_proposed + slack, "a gain is lost"


def write_study(origin):
    """Draws until no runways face each other on different strips. Any such study must be refused."""
    while True:
        write_airport(origin)
        write_fleet()
        write_surroundings(origin)
        write_traffic()
        if all(a["strip"] == b["strip"] for a, b in Study(".").facing_pairs()):
            return
        run = subprocess.run([os.environ["PROGRAM"], ".", "--cap", "3"], capture_output=True, text=True)
        assert (run.returncode, run.stdout) == (1, "") and "face each other" in run.stderr, run


for seed in range(FIRST_SEED, END_SEED):
    rng = random.Random(seed)
    center, cap_db = near([0, 0], 1e6), rng.choice([0, 0.01, 0.75, 3, 100])
    try:
        write_study(center)
        audit_with_and_without_minimum(Study("."), cap_db, cell_step=23)
        for restrict in rng.choice([[write_exits], [write_bans], [write_exits, write_bans]]):
            restrict(Study("."))
        audit_with_and_without_minimum(Study("."), cap_db, cell_step=230)
    except Exception:
        print(f"seed {seed} failed")
        raise
    for name in {"exits.csv", "bans.csv"} & set(os.listdir()):
        os.remove(name)
