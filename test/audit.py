"""Runs the built program, $PROGRAM, and audits its report against the study's files.

Only the proposed allocation is taken from the report. Every other figure is worked out again by
model.py, and the rules in NOTES.md are judged on the model's figures.
"""
import math
import os
import re
import subprocess
from collections import Counter, namedtuple

from model import Study, place_of, without_exits

# The program approximates a far segment to about a millionth of its energy, and the model doesn't.
SLACK_DB = 1e-5

Findings = namedtuple("Findings", "shares annoyed_today annoyed_as_proposed largest_rise")


def number(text):
    return float(text.replace(",", ""))


def expect_equal(printed, expected, what):
    assert printed == expected, f"{what}: expected {expected}, but got {printed}"


def expect_rounded(text, exact, places, slack, what):
    assert abs(number(text) - exact) <= 0.5 * 10 ** -places + slack, f"{what}: {text} isn't {exact}"


def totals(flights, key):
    sums = Counter()
    for names, count in flights.items():
        sums[key(*names)] += count
    return sums


def take_table(sections, title, header):
    """Removes a section, and returns its rows below the header."""
    first, *rows = [re.split("  +", line) for line in sections.pop(title)]
    expect_equal(first, header, title)
    return rows


def audit_allocation(study, sections):
    """Checks rules 1, 3, 10 and 11, and returns the proposed shares."""
    header = ["Period", "Aircraft", *["Exit"] * study.has_exits, "Runway", "Track", "Today", "Proposed"]
    today, proposed = Counter(), Counter()
    for row in take_table(sections, "Allocation", header):
        exit = row.pop(2) if study.has_exits else None
        period, aircraft, runway, track, *counts = row
        key = period, aircraft, exit, track
        assert key not in proposed, f"{key} is listed twice"
        today[key], proposed[key] = (int(count.replace(",", "")) for count in counts)
        assert min(today[key], proposed[key]) >= 0 and today[key] + proposed[key] > 0, key
        expect_equal(runway, study.runway_of[track]["runway"], f"the runway of {key}")
        assert study.is_open(period, track), f"{key} has too much tailwind"
        assert track in study.exits[exit], f"{key} doesn't serve its exit"
        assert not study.is_banned(period, aircraft, track), f"{key} is banned"

    orders = [list(names) for names in [study.periods, study.types, study.exits, study.runway_of]]
    in_order = sorted(proposed, key=lambda key: [names.index(n) for names, n in zip(orders, key)])
    expect_equal(list(proposed), in_order, "the order of the allocation")
    expect_equal(+today, study.shares, "today's traffic")
    expect_equal(totals(proposed, lambda p, a, e, t: (p, a, e)),
                 totals(study.shares, lambda p, a, e, t: (p, a, e)),
                 "the flights of each type, period and exit")
    return +proposed


def audit_moves(study, shares):
    """Checks rule 12: no ring of flights can take each other's places and leave fewer moved.

    Such a ring is a cycle of negative cost, which the Bellman-Ford method finds.
    """
    steps = {}
    for period, aircraft, exit, source in shares:
        left = period, aircraft, exit, source
        for target in study.tracks_for(period, aircraft, exit):
            taken = period, aircraft, exit, target
            cost = (shares[left] <= study.shares[left]) - (shares[taken] < study.shares[taken])
            if target != source:
                steps.setdefault((period, aircraft), []).append((source, target, cost))

    for group, edges in steps.items():
        lowest = Counter()
        for _ in study.runway_of:
            for source, target, cost in edges:
                lowest[target] = min(lowest[target], lowest[source] + cost)
        assert all(lowest[b] <= lowest[a] + cost for a, b, cost in edges), f"{group} trades places"


def audit_min_move(study, shares, min_move):
    """Checks rule 15."""
    for key in shares | study.shares:
        assert abs(shares[key] - study.shares[key]) not in range(1, min_move), f"{key} changes too little"


def audit_runway_use(study, proposed, sections):
    """Checks rules 2 and 9."""
    before, after = (totals(flights, lambda p, a, t: (p, study.runway_of[t]["strip"]))
                     for flights in [study.today, proposed])
    assert all(load <= study.capacity(*key) for key, load in after.items()), "a strip is overfull"
    by_runway = totals(proposed, lambda p, a, t: (p, study.runway_of[t]["runway"]))
    for pair in study.facing_pairs():
        for period in study.periods:
            load = sum(by_runway[period, runway["runway"]] for runway in pair)
            assert all(load <= study.capacity(period, runway["strip"]) for runway in pair), (
                f"{pair} face each other, and are overfull")
    expected = [[*key, *(f"{count:,}" for count in [before[key], after[key], study.capacity(*key)])]
                for key in before | after]
    rows = take_table(sections, "Runway use", ["Period", "Strip", "Today", "Proposed", "Capacity"])
    expect_equal(sorted(rows), sorted(expected), "runway use")


def slack_in_people(study, names):
    """Returns how many of these neighborhoods' people SLACK_DB could annoy, before and after."""
    steepest = max((y1 - y0) / (x1 - x0) for (x0, y0), (x1, y1) in zip(study.curve, study.curve[1:]))
    return 2 * SLACK_DB * steepest / 100 * sum(study.neighborhoods[n]["population"] for n in names)


def audit_neighborhoods(study, levels, sections):
    header = ["Name", "People", "Today dB", "Proposed dB", "Change dB", "Annoyed +/-"]
    listed = []
    for ending, sign in [("that gain", "-"), ("that lose", "+"), ("with no change", "0")]:
        title = f"Neighborhoods {ending}"
        rows = take_table(sections, title, header) if title in sections else []
        sizes = [abs(number(row[4])) for row in rows]
        expect_equal(sizes, sorted(sizes, reverse=True), f"the order of {title}")
        for name, people, today_db, proposed_db, change_db, annoyed in rows:
            listed.append(name)
            before, after = levels[name]
            expect_equal(people, f"{study.neighborhoods[name]['population']:,}", f"people in {name}")
            expect_rounded(today_db, before, 2, SLACK_DB, f"today's level in {name}")
            expect_rounded(proposed_db, after, 2, SLACK_DB, f"the proposed level in {name}")
            expect_rounded(change_db, after - before, 2, SLACK_DB, f"the change in {name}")
            assert change_db[0] == sign and (number(change_db) == 0) == (sign == "0"), (title, name)
            expect_rounded(annoyed, study.annoyed(name, after) - study.annoyed(name, before), 1,
                           slack_in_people(study, [name]), f"the people annoyed in {name}")

    expect_equal(sorted(listed), sorted(study.neighborhoods), "the neighborhoods")


def audit_summary(study, shares, levels, cap, min_move, sections):
    """Checks rules 4 and 5."""
    before, after = (sum(study.annoyed(name, pair[i]) for name, pair in levels.items())
                     for i in range(2))
    rise = max(0, *(proposed_db - today_db for today_db, proposed_db in levels.values()))
    slack = slack_in_people(study, levels)
    assert rise <= cap + SLACK_DB, f"a level rises by {rise} dB"
    assert after <= before + slack, f"{after} people would be annoyed, and only {before} are today"

    departures, annoyed, largest_rise, *rest = sections.pop("Summary")
    exits, bans = (f"{count:,} {noun}{'s' * (count != 1)}" for count, noun in [
        (len(study.exits) * study.has_exits, "exit"), (len(study.bans), "ban")])
    last_lines = [f"Restrictions    {exits}, {bans}"] * study.is_restricted
    if min_move:
        last_lines.append(f"Minimum move    {min_move:,} flight{'s' * (min_move != 1)}")
    expect_equal(rest, last_lines, "the restrictions and the minimum move")
    flights, moved = sum(study.today.values()), sum((study.shares - shares).values())
    hours = f"{float(study.hours):,.4f}".rstrip("0").rstrip(".")
    expect_equal(departures, f"Departures      {flights:,} in {hours} hours, with {moved:,} moved",
                 "the summary")

    today_text, proposed_text, outcome = re.fullmatch(
        r"Highly annoyed  (\S+) people today, (\S+) as proposed \((.*)\)", annoyed).groups()
    expect_rounded(today_text, before, 1, slack, "the people annoyed today")
    expect_rounded(proposed_text, after, 1, slack, "the people annoyed as proposed")
    if moved == 0:
        expect_equal(outcome, "nothing kinder than today was found", "the outcome")
    else:
        expect_rounded(outcome[:-1], 100 * (after / before - 1), 1, 100 * slack / before, "the gain")

    rise_text, cap_text = re.fullmatch(
        r"Largest rise    (\S+) dB, with a cap of (\S+) dB", largest_rise).groups()
    expect_rounded(rise_text, rise, 2, SLACK_DB, "the largest rise")
    expect_equal(cap_text, f"{cap:.2f}", "the cap")
    return Findings(shares, before, after, rise)


def level_symbol(level):
    return " ·:░▒▓█"[sum(level >= start for start in [40, 45, 50, 55, 60, 65])]


def change_symbol(before, after):
    if max(before, after) < 40:
        return " "
    return "=-·+#"[sum(after - before > edge for edge in [-2, -0.2, 0.2, 2])]


def take_map(sections, title, legend):
    """Removes a section, and returns the rows inside its frame."""
    top, *rows, _, printed_legend = sections.pop(title)
    assert len(top) <= 80 and all(len(row) == len(top) for row in rows), f"{title} is out of shape"
    expect_equal(printed_legend, legend, title)
    return [row[1:-1] for row in rows]


def audit_maps(study, proposed, sections, cell_step):
    level_legend = "· 40+  : 45+  ░ 50+  ▒ 55+  ▓ 60+  █ 65+ dB"
    change_legend = "Quieter by  - 0.2+  = 2+ dB    Louder by  + 0.2+  # 2+ dB    · about the same"
    maps = [take_map(sections, "Map of today's levels", level_legend),
            take_map(sections, "Map of the proposed levels", level_legend),
            take_map(sections, "Map of the change", change_legend)]
    row_count, column_count = len(maps[0]), len(maps[0][0])
    corner, scale, *key = sections.pop("Key to the maps")
    width, height = map(float, re.search(r"is (\S+) m wide and (\S+) m tall", scale).groups())

    # The key rounds the corner to a meter. The maps are centered on the landmarks, which fixes it.
    xs, ys = zip(*map(place_of, [*study.runways.values(), *study.neighborhoods.values()]))
    left = (min(xs) + max(xs) - width * column_count) / 2
    top = (min(ys) + max(ys) + height * row_count) / 2
    for text, exact in zip(re.search(r"x = (\S+) m, y = (\S+) m", corner).groups(), [left, top]):
        expect_rounded(text, exact, 0, 1e-6, "the maps' corner")

    def cell_of(landmark):
        x, y = place_of(landmark)
        row, column = math.floor((top - y) / height), math.floor((x - left) / width)
        assert 0 <= row < row_count and 0 <= column < column_count, f"{landmark} is off the maps"
        return row, column

    largest_in_cell = {}
    for name, place in sorted(study.neighborhoods.items(), key=lambda item: -item[1]["population"]):
        largest_in_cell.setdefault(cell_of(place), name)
    letters = dict(zip(largest_in_cell, "ABCDEFGHIJKLMNOPQRSTUVWXYZ"))
    expect_equal([entry for line in key for entry in re.split("  +", line)],
                 [f"{letter} {largest_in_cell[cell]}" for cell, letter in letters.items()], "the key")
    marks = {cell_of(runway): "@" for runway in study.runways.values()} | letters
    for (row, column), mark in marks.items():
        expect_equal([rows[row][column] for rows in maps], [mark] * 3, f"the mark at {row, column}")

    cells = [divmod(i, column_count) for i in range(0, row_count * column_count, cell_step)]
    sample = [cell for cell in cells if cell not in marks]
    centers = [(left + (column + 0.5) * width, top - (row + 0.5) * height) for row, column in sample]
    for (row, column), (before, after) in zip(sample, study.levels(centers, [study.today, proposed])):
        nearby = [(before + a, after + b) for a in [-SLACK_DB, SLACK_DB] for b in [-SLACK_DB, SLACK_DB]]
        symbols = [rows[row][column] for rows in maps]
        assert symbols in [[level_symbol(a), level_symbol(b), change_symbol(a, b)] for a, b in nearby], (
            f"the maps show {symbols} at {row, column}, for {before} dB and then {after} dB")


def audit(folder, cap, cell_step=1, min_move=None):
    """Fails unless the report keeps every rule, and returns the model's findings.

    To save time, `cell_step` checks only one in so many of the maps' cells.
    """
    options = ["--cap", str(cap)] + (["--min-move", str(min_move)] if min_move else [])
    report = subprocess.check_output([os.environ["PROGRAM"], folder, *options], encoding="utf-8")
    sections = {}
    for section in report.split("\n\n"):
        title, *lines = section.splitlines()
        sections[title.strip("= ")] = lines

    study = Study(folder)
    shares = audit_allocation(study, sections)
    audit_moves(study, shares)
    if min_move:
        audit_min_move(study, shares, min_move)
    proposed = without_exits(shares)
    audit_runway_use(study, proposed, sections)
    places = map(place_of, study.neighborhoods.values())
    levels = dict(zip(study.neighborhoods, study.levels(places, [study.today, proposed])))
    audit_neighborhoods(study, levels, sections)
    findings = audit_summary(study, shares, levels, cap, min_move, sections)
    audit_maps(study, proposed, sections, cell_step)
    assert not sections, f"these sections weren't audited: {list(sections)}"
    return findings
