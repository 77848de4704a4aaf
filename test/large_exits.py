#!/usr/bin/env python3
"""Audits the built program, $PROGRAM, on large.py's airport with eight exits of nine tracks each.

Given large.py's arguments, it also checks that the exits don't make it take over twice as long.
"""
import os
import random
import subprocess
import sys
import time

from large import CAP, TRACKS, audit_airport, write, write_airport, write_fleet, write_traffic


def write_exits(today):
    """Gives each track an exit, fills the exits up at random, and splits each track's flights."""
    rng, exits = random.Random(2), [list(range(exit, TRACKS, 8)) for exit in range(8)]
    for tracks in exits:
        tracks += rng.sample([t for t in range(TRACKS) if t not in tracks], 9 - len(tracks))
    write("exits", "exit track", [[exit, track] for exit in range(8) for track in exits[exit]])
    rows = []
    for (period, aircraft, track), count in today.items():
        served = [exit for exit in range(8) if track in exits[exit]]
        rows += [[period, aircraft, exit, track, (count + i) // len(served)]
                 for i, exit in enumerate(served)]
    write("traffic", "period aircraft exit track flights", rows)


def seconds_to_run(*options):
    start = time.monotonic()
    subprocess.check_output([os.environ["PROGRAM"], ".", "--cap", str(CAP), *options])
    return time.monotonic() - start


if __name__ == "__main__":
    write_airport()
    write_fleet()
    traffic = write_traffic()
    if sys.argv[1:]:
        plain = seconds_to_run()
        write_exits(traffic)
        with_exits = seconds_to_run()
        print(f"It takes {plain:.0f} s without exits, and {with_exits:.0f} s with them")
        assert with_exits <= 2 * plain
    else:
        write_exits(traffic)
    audit_airport()
