"""A slow, plain model of a study, which works out its limits and levels from the CSV files.

It shares no code with the program, and keeps things by name where the program numbers them. An
allocation is a Counter of flights by (period, aircraft, track), and its shares are the same
flights by (period, aircraft, exit, track). Without exits.csv, every flight's exit is None.
"""
import csv
import math
import os
from collections import Counter, namedtuple
from fractions import Fraction
from itertools import combinations

NAME_COLUMNS = {"runway", "strip", "track", "aircraft", "neighborhood", "period", "exit"}
EXACT_COLUMNS = {"hours": Fraction, "departures_per_hour": Fraction, "flights": int, "population": int}

State = namedtuple("State", "flown height speed thrust")


def read_rows(folder, name):
    def value(column, cell):
        return cell if column in NAME_COLUMNS else EXACT_COLUMNS.get(column, float)(cell)

    with open(f"{folder}/{name}.csv", newline="", encoding="utf-8") as file:
        # Each line is parsed alone, so a cell that holds a line break is an error.
        header, *rows = (next(csv.reader([line], strict=True)) for line in file)
    return [{column: value(column, cell) for column, cell in zip(header, row)} for row in rows]


def grouped(rows, column):
    groups = {}
    for row in rows:
        groups.setdefault(row[column], []).append(row)
    return groups


def without_exits(shares):
    allocation = Counter()
    for (period, aircraft, _, track), count in shares.items():
        allocation[period, aircraft, track] += count
    return allocation


def place_of(row):
    return row["x_m"], row["y_m"]


def on_line(points, x):
    """Interpolates between sorted (x, y) points, and keeps the slope beyond the ends."""
    if len(points) == 1:
        return points[0][1]
    for (x0, y0), (x1, y1) in zip(points, points[1:]):
        if x < x1:
            break
    return y0 + (y1 - y0) * (x - x0) / (x1 - x0)


def flyover_integral(side, start, end):
    """Integrates 1 / (side² + s²)² over s, by way of the angle at which the path is seen."""
    if end < 0:
        start, end = -end, -start
    wide, narrow = 2 * math.atan2(side, start), 2 * math.atan2(side, end)
    return ((wide - math.sin(wide)) - (narrow - math.sin(narrow))) / (4 * side ** 3)


def ground_loss_db(distance_m, height_m):
    """The lateral attenuation of SAE AIR 5662, without its term for the engines' mounting."""
    ground_m = math.sqrt(max(distance_m ** 2 - height_m ** 2, 0))
    angle = math.degrees(math.atan2(height_m, ground_m))
    far_loss = 1.137 - 0.0229 * angle + 9.72 * math.exp(-0.142 * angle) if angle <= 50 else 0
    return far_loss * (1.089 * (1 - math.exp(-0.00274 * ground_m)) if ground_m <= 914 else 1)


class Flight:
    """One aircraft type on one route. The top of src/flight.stet says how it's heard."""

    def __init__(self, profile, noise, route):
        self.noise = sorted(
            (thrust, sorted((math.log10(row["distance_m"]), row["sel_db"]) for row in rows))
            for thrust, rows in grouped(noise, "thrust").items())
        thrusts = [Fraction(repr(thrust)) for thrust, _ in self.noise]
        assert all(min(thrusts) / 2 <= Fraction(repr(row["thrust"])) <= max(thrusts) * 3 / 2
                   for row in profile), "a thrust is too far outside its noise table"
        corners = [0]
        for leg in zip(route, route[1:]):
            corners.append(corners[-1] + math.dist(*leg))

        climb = [[(row["distance_m"], row[column] ** power) for row in profile]
                 for column, power in [("height_m", 1), ("speed_kt", 2), ("thrust", 1)]]
        marks = [row["distance_m"] for row in profile]

        def state(flown):
            height, speed_squared, thrust = (on_line(line, min(flown, marks[-1])) for line in climb)
            return State(flown, height, math.sqrt(speed_squared), thrust)

        def segment(flown0, flown1):
            start, end = ([on_line(list(zip(corners, axis)), flown) for axis in zip(*route)]
                          + [state(flown).height] for flown in [flown0, flown1])
            length = math.dist(start, end)
            direction = [(b - a) / length for a, b in zip(start, end)]
            return *start, *direction, length, flown0, (flown1 - flown0) / length

        def steps(first, last):
            """Halves a part of the climb until little changes in each step."""
            slow, fast = sorted([first.speed, last.speed])
            low, high = sorted([first.height + 20, last.height + 20])
            if last.flown - first.flown > 1 and (fast > 1.5 * slow or high > 1.5 * low):
                middle = state((first.flown + last.flown) / 2)
                return steps(first, middle) + steps(middle, last)
            turns = [flown for flown in corners[1:-1] if first.flown < flown < last.flown]
            cuts = [first.flown, *turns, last.flown]
            return [(first, last, list(map(segment, cuts, cuts[1:])))]

        states = [state(flown) for flown in marks + [corners[-1] + 1e7]]
        self.steps = [step for stage in zip(states, states[1:]) for step in steps(*stage)]

    def energy_at(self, place):
        """Returns 10^(SEL / 10)."""
        nearest, passes = math.inf, []
        for first, last, segments in self.steps:
            integral = moment = 0
            for x, y, z, dx, dy, dz, length, flown, flown_per_meter in segments:
                x, y = x - place[0], y - place[1]
                foot = -(x * dx + y * dy + z * dz)
                side = max(math.hypot(x + foot * dx, y + foot * dy, z + foot * dz), 30)
                along = min(max(foot, 0), length)
                nearest = min(nearest, math.hypot(x + along * dx, y + along * dy, z + along * dz))
                weight = flyover_integral(side, -foot, length - foot)
                lever = (1 / (side ** 2 + foot ** 2) - 1 / (side ** 2 + (length - foot) ** 2)) / 2
                integral += weight
                moment += weight * flown + (weight * foot + lever) * flown_per_meter

            # A step is heard at the center of its sound, which rounding can push past its ends.
            part = min(max((moment / integral - first.flown) / (last.flown - first.flown), 0), 1)
            speed = ((first.speed + last.speed) / 2 if first.speed < 1
                     else math.sqrt(first.speed ** 2 + (last.speed ** 2 - first.speed ** 2) * part))
            passes.append((integral * 160 / speed, first.thrust + (last.thrust - first.thrust) * part,
                           first.height + (last.height - first.height) * part))

        distance = max(nearest, 30)
        sels = [(thrust, on_line(curve, math.log10(distance))) for thrust, curve in self.noise]
        heard = sum(integral * 10 ** ((on_line(sels, thrust) - ground_loss_db(nearest, height)) / 10)
                    for integral, thrust, height in passes)
        endless_flyover = math.pi / (2 * distance ** 3)
        return heard / endless_flyover


class Study:
    def __init__(self, folder):
        def by_name(file, column):
            return {row[column]: row for row in read_rows(folder, file)}

        self.runways = by_name("runways", "runway")
        self.periods = by_name("periods", "period")
        self.neighborhoods = by_name("neighborhoods", "neighborhood")
        self.hours = sum(period["hours"] for period in self.periods.values())
        self.curve = [(row["level_db"], row["percent_annoyed"])
                      for row in read_rows(folder, "annoyance")]
        self.shares = +Counter({
            (row["period"], row["aircraft"], row.get("exit"), row["track"]): row["flights"]
            for row in read_rows(folder, "traffic")})
        self.today = without_exits(self.shares)
        profiles = grouped(read_rows(folder, "profiles"), "aircraft")
        noise = grouped(read_rows(folder, "noise"), "aircraft")
        self.runway_of, self.flights = {}, {}
        for track, rows in grouped(read_rows(folder, "tracks"), "track").items():
            self.runway_of[track] = self.runways[rows[0]["runway"]]
            route = [place_of(row) for row in [self.runway_of[track]] + rows]
            for aircraft, profile in profiles.items():
                self.flights[aircraft, track] = Flight(profile, noise[aircraft], route)

        self.has_exits, has_bans = (os.path.exists(f"{folder}/{n}.csv") for n in ["exits", "bans"])
        self.is_restricted = self.has_exits or has_bans
        self.bans = read_rows(folder, "bans") if has_bans else []
        self.exits = {None: list(self.runway_of)}
        if self.has_exits:
            self.exits = {name: [row["track"] for row in rows]
                          for name, rows in grouped(read_rows(folder, "exits"), "exit").items()}
        self.types = list(profiles)

    def is_banned(self, period, aircraft, track):
        flight = {"period": period, "aircraft": aircraft, "track": track,
                  "runway": self.runway_of[track]["runway"]}
        return any(all(cell in ["", flight[column]] for column, cell in ban.items())
                   for ban in self.bans)

    def tracks_for(self, period, aircraft, exit):
        """Returns the tracks that such a flight may take."""
        return [track for track in self.exits[exit]
                if self.is_open(period, track) and not self.is_banned(period, aircraft, track)]

    def capacity(self, period, strip):
        rate = grouped(self.runways.values(), "strip")[strip][0]["departures_per_hour"]
        return math.floor(rate * self.periods[period]["hours"])

    def facing_pairs(self):
        """Returns the pairs of runways that face each other, whatever strips they name."""
        def looks_at(runway, other):
            east, north = other["x_m"] - runway["x_m"], other["y_m"] - runway["y_m"]
            off = math.atan2(east, north) - math.radians(runway["heading_deg"])
            meters = math.hypot(east, north)
            return meters * math.cos(off) > 1e-6 and meters * abs(math.sin(off)) <= 60 + 1e-6

        return [(a, b) for a, b in combinations(self.runways.values(), 2)
                if 160 - 1e-9 <= (a["heading_deg"] - b["heading_deg"]) % 360 <= 200 + 1e-9
                and looks_at(a, b) and looks_at(b, a)]

    def is_open(self, period, track):
        """Projects the air's velocity on the runway's direction."""
        wind, runway = self.periods[period], self.runway_of[track]
        toward, heading = math.radians(wind["wind_from_deg"] + 180), math.radians(runway["heading_deg"])
        along = math.sin(toward) * math.sin(heading) + math.cos(toward) * math.cos(heading)
        return wind["wind_kt"] * along <= runway["max_tailwind_kt"] + 1e-9

    def levels(self, places, allocations):
        """Returns, for each place, its level under each of the allocations."""
        rates = {}
        for i, allocation in enumerate(allocations):
            for (period, aircraft, track), count in allocation.items():
                weighted = count * 10 ** (self.periods[period]["penalty_db"] / 10)
                per_second = rates.setdefault((aircraft, track), [0] * len(allocations))
                per_second[i] += weighted / float(3600 * self.hours)

        def levels_at(place):
            heard = [(self.flights[key].energy_at(place), rate) for key, rate in rates.items()]
            return [10 * math.log10(sum(energy * rate[i] for energy, rate in heard))
                    for i in range(len(allocations))]

        return [levels_at(place) for place in places]

    def annoyed(self, neighborhood, level):
        percent = min(max(on_line(self.curve, level), 0), 100)
        return self.neighborhoods[neighborhood]["population"] * percent / 100
