#!/usr/bin/env python3
"""Runs the built program, $PROGRAM, on a large made-up airport, and audits what it prints.

The optional arguments are the numbers of periods, aircraft types, tracks and neighborhoods.
"""
import csv
import math
import random
import sys
from collections import Counter

from audit import audit

PERIODS, TYPES, TRACKS, PLACES = map(int, sys.argv[1:] or [12, 12, 24, 400])
HOURS, PER_HOUR, MAX_TAILWIND, CAP = 365, 20, 5, 1
uniform = random.Random(1).uniform


def write(name, header, rows):
    with open(f"{name}.csv", "w", newline="") as file:
        csv.writer(file).writerows([header.split()] + rows)


# Three strips, each with a runway in both directions. Track t uses runway t % 6.
headings = [(90 + 50 * (r // 2) + 180 * (r % 2)) % 360 for r in range(6)]
winds = [(uniform(0, 360), uniform(0, 14)) for _ in range(PERIODS)]


def strip_of(track):
    return track % 6 // 2


def is_open(period, track):
    source, knots = winds[period]
    return knots * math.cos(math.radians(source + 180 - headings[track % 6])) <= MAX_TAILWIND


def write_airport():
    write("runways", "runway strip x_m y_m heading_deg max_tailwind_kt departures_per_hour",
          [[r, r // 2, 0, r // 2 * 1000, headings[r], MAX_TAILWIND, PER_HOUR] for r in range(6)])
    points = []
    for track in range(TRACKS):
        x, y, turn = 0, strip_of(track) * 1000, uniform(-30, 30)
        for leg in range(4):
            heading = math.radians(headings[track % 6] + leg * turn)
            x, y = x + 3500 * math.sin(heading), y + 3500 * math.cos(heading)
            points.append([track, track % 6, x, y])
    write("tracks", "track runway x_m y_m", points)
    write("periods", "period hours wind_from_deg wind_kt penalty_db",
          [[p, HOURS, *winds[p], p % 3 * 5] for p in range(PERIODS)])
    write("neighborhoods", "neighborhood x_m y_m population",
          [[n, uniform(-14e3, 14e3), uniform(-14e3, 14e3), int(10 ** uniform(2, 4))]
           for n in range(PLACES)])
    write("annoyance", "level_db percent_annoyed", [[40, 1], [55, 27], [70, 56]])


def write_fleet():
    profiles, noise = [], []
    for aircraft in range(TYPES):
        climb, loudness = uniform(0.7, 1.3), uniform(-8, 6)
        for distance, height, speed, thrust in [
                (0, 0, 0, 100), (1800, 0, 155, 100), (5000, 470, 170, 80), (30000, 2900, 280, 80)]:
            profiles.append([aircraft, distance, height * climb, speed, thrust])
        for thrust in [70, 100]:
            for distance, sel in [(60, 86), (300, 75.5), (1200, 63.5), (7600, 41)]:
                noise.append([aircraft, thrust, distance, sel + loudness + thrust / 5])
    write("profiles", "aircraft distance_m height_m speed_kt thrust", profiles)
    write("noise", "aircraft thrust distance_m sel_db", noise)


def write_traffic():
    """Nearly fills the strips by day."""
    today = Counter()
    for period in range(PERIODS):
        tracks = [track for track in range(TRACKS) if is_open(period, track)]
        room = [HOURS * PER_HOUR] * 3
        for aircraft in list(range(TYPES)) * 3:
            track = tracks[int(uniform(0, len(tracks)))]
            wanted = int(uniform(0, 2) * HOURS * [55, 35, 6][period % 3] / TYPES / 3)
            flights = min(wanted, room[strip_of(track)])
            room[strip_of(track)] -= flights
            today[period, aircraft, track] += flights
    write("traffic", "period aircraft track flights", [[*key, n] for key, n in today.items()])
    return today


def audit_airport(min_move=None):
    _, before, after, largest_rise = audit(".", CAP, cell_step=7, min_move=min_move)
    print(f"{before:.1f} people are annoyed today, and {after:.1f} as proposed")
    assert round(largest_rise, 2) == CAP
    assert after < 0.95 * before


if __name__ == "__main__":
    write_airport()
    write_fleet()
    write_traffic()
    audit_airport()
