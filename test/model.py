"""A slow, plain model of a study, which works out its limits and levels from the CSV files.

It shares no code with the program, and keeps things by name where the program numbers them. An
allocation is a Counter of flights by (period, aircraft, track).
"""
import csv
import math
from collections import Counter
from fractions import Fraction

NAME_COLUMNS = {"runway", "strip", "track", "aircraft", "neighborhood", "period"}
EXACT_COLUMNS = {"hours": Fraction, "departures_per_hour": Fraction, "flights": int, "population": int}


def read_rows(folder, name):
    def value(column, cell):
        return cell if column in NAME_COLUMNS else EXACT_COLUMNS.get(column, float)(cell)

    with open(f"{folder}/{name}.csv", newline="", encoding="utf-8") as file:
        return [{column: value(column, cell) for column, cell in row.items()}
                for row in csv.DictReader(file)]


def grouped(rows, column):
    groups = {}
    for row in rows:
        groups.setdefault(row[column], []).append(row)
    return groups


def place_of(row):
    return row["x_m"], row["y_m"]


def on_line(points, x):
    """Interpolates between sorted (x, y) points, and keeps the slope beyond the ends."""
    if len(points) == 1:
        return points[0][1]
    for (x0, y0), (x1, y1) in zip(points, points[1:]):
        if x < x1:
            break
    return y0 + (y1 - y0) * (x - x0) / (x1 - x0)


def flyover_integral(side, start, end):
    """Integrates 1 / (side² + s²)² over s, by way of the angle at which the path is seen."""
    if end < 0:
        start, end = -end, -start
    wide, narrow = 2 * math.atan2(side, start), 2 * math.atan2(side, end)
    return ((wide - math.sin(wide)) - (narrow - math.sin(narrow))) / (4 * side ** 3)


def ground_loss_db(ground_m, height_m):
    """The lateral attenuation of SAE AIR 5662, without its term for the engines' mounting."""
    angle = math.degrees(math.atan2(height_m, ground_m))
    far_loss = 1.137 - 0.0229 * angle + 9.72 * math.exp(-0.142 * angle) if angle <= 50 else 0
    return far_loss * (1.089 * (1 - math.exp(-0.00274 * ground_m)) if ground_m <= 914 else 1)


class Flight:
    """One aircraft type on one route. The top of src/flight.stet says how it's heard."""

    def __init__(self, profile, noise, route):
        self.noise = sorted(
            (thrust, sorted((math.log10(row["distance_m"]), row["sel_db"]) for row in rows))
            for thrust, rows in grouped(noise, "thrust").items())
        corners = [0]
        for leg in zip(route, route[1:]):
            corners.append(corners[-1] + math.dist(*leg))

        def state(flown):
            x, y = (on_line(list(zip(corners, axis)), flown) for axis in zip(*route))
            held = min(flown, profile[-1]["distance_m"])
            height, speed, thrust = (
                on_line([(row["distance_m"], row[column]) for row in profile], held)
                for column in ["height_m", "speed_kt", "thrust"])
            return (x, y, height), speed, thrust

        cuts = {*corners[:-1], *(row["distance_m"] for row in profile), corners[-1] + 1e7}
        states = [state(flown) for flown in sorted(cuts)]
        self.segments = list(zip(states, states[1:]))

    def energy_at(self, place):
        """Returns 10^(SEL / 10)."""
        nearest, passes = (math.inf,), []
        for (start, speed0, thrust0), (end, speed1, thrust1) in self.segments:
            length = math.dist(start, end)
            dx, dy, dz = end[0] - start[0], end[1] - start[1], end[2] - start[2]
            x, y, z = start[0] - place[0], start[1] - place[1], start[2]
            foot = -(x * dx + y * dy + z * dz) / length ** 2
            side = max(math.hypot(x + foot * dx, y + foot * dy, z + foot * dz), 30)
            part = min(max(foot, 0), 1)
            ground, height = math.hypot(x + part * dx, y + part * dy), z + part * dz
            nearest = min(nearest, (math.hypot(ground, height), ground, height))
            is_rolling = speed0 == 0 or start[2] == end[2] == 0
            speed = speed0 + (speed1 - speed0) * (0.5 if is_rolling else part)
            integral = flyover_integral(side, -foot * length, (1 - foot) * length)
            passes.append((integral * 160 / speed, thrust0 + (thrust1 - thrust0) * part))

        distance = max(nearest[0], 30)
        sels = [(thrust, on_line(curve, math.log10(distance))) for thrust, curve in self.noise]
        heard = sum(integral * 10 ** (on_line(sels, thrust) / 10) for integral, thrust in passes)
        endless_flyover = math.pi / (2 * distance ** 3)
        return heard / endless_flyover / 10 ** (ground_loss_db(*nearest[1:]) / 10)


class Study:
    def __init__(self, folder):
        def by_name(file, column):
            return {row[column]: row for row in read_rows(folder, file)}

        self.runways = by_name("runways", "runway")
        self.periods = by_name("periods", "period")
        self.neighborhoods = by_name("neighborhoods", "neighborhood")
        self.hours = sum(period["hours"] for period in self.periods.values())
        self.curve = [(row["level_db"], row["percent_annoyed"])
                      for row in read_rows(folder, "annoyance")]
        self.today = +Counter({(row["period"], row["aircraft"], row["track"]): row["flights"]
                               for row in read_rows(folder, "traffic")})
        profiles = grouped(read_rows(folder, "profiles"), "aircraft")
        noise = grouped(read_rows(folder, "noise"), "aircraft")
        self.runway_of, self.flights = {}, {}
        for track, rows in grouped(read_rows(folder, "tracks"), "track").items():
            self.runway_of[track] = self.runways[rows[0]["runway"]]
            route = [place_of(row) for row in [self.runway_of[track]] + rows]
            for aircraft, profile in profiles.items():
                self.flights[aircraft, track] = Flight(profile, noise[aircraft], route)

    def capacity(self, period, strip):
        rate = grouped(self.runways.values(), "strip")[strip][0]["departures_per_hour"]
        return math.floor(rate * self.periods[period]["hours"])

    def is_open(self, period, track):
        """Projects the air's velocity on the runway's direction."""
        wind, runway = self.periods[period], self.runway_of[track]
        toward, heading = math.radians(wind["wind_from_deg"] + 180), math.radians(runway["heading_deg"])
        along = math.sin(toward) * math.sin(heading) + math.cos(toward) * math.cos(heading)
        return wind["wind_kt"] * along <= runway["max_tailwind_kt"] + 1e-9

    def levels(self, places, allocations):
        """Returns, for each place, its level under each of the allocations."""
        rates = {}
        for i, allocation in enumerate(allocations):
            for (period, aircraft, track), count in allocation.items():
                weighted = count * 10 ** (self.periods[period]["penalty_db"] / 10)
                per_second = rates.setdefault((aircraft, track), [0] * len(allocations))
                per_second[i] += weighted / float(3600 * self.hours)

        def levels_at(place):
            heard = [(self.flights[key].energy_at(place), rate) for key, rate in rates.items()]
            return [10 * math.log10(sum(energy * rate[i] for energy, rate in heard))
                    for i in range(len(allocations))]

        return [levels_at(place) for place in places]

    def annoyed(self, neighborhood, level):
        percent = min(max(on_line(self.curve, level), 0), 100)
        return self.neighborhoods[neighborhood]["population"] * percent / 100
