#!/usr/bin/env python3
"""Audits the report of the built program, $PROGRAM, on the example airport."""
import os
import shutil

from audit import audit
from model import Study

example = os.path.join(os.path.dirname(__file__), "..", "example")
audit(example, cap=0.25, cell_step=7)

# README.md shows these figures. A better search may lower the second.
findings = audit(example, cap=3)
assert round(findings.annoyed_today, 1) == 25_486.3, findings
assert round(findings.annoyed_as_proposed, 1) <= 23_986.7, findings
assert not any(aircraft == "widebody" and track in ["river", "hills", "moor", "coast"]
               for _, aircraft, _, track in findings.shares), findings

# A minimum move of 1 changes nothing, and leaving out small changes doesn't lose the large ones.
assert audit(example, cap=3, cell_step=70, min_move=1) == findings
for min_move, most_annoyed in [(10, 23_987.1), (100, 24_000.2), (1000, 24_157.5)]:
    findings = audit(example, cap=3, cell_step=70, min_move=min_move)
    assert round(findings.annoyed_as_proposed, 1) <= most_annoyed, findings

# Without its exits and bans, it's the example as it was before it had any.
shutil.copytree(example, "free", ignore=shutil.ignore_patterns("exits.csv", "bans.csv", "traffic.csv"))
with open("free/traffic.csv", "w") as file:
    print("period,aircraft,track,flights", file=file)
    for key, flights in Study(example).today.items():
        print(*key, flights, sep=",", file=file)
audit("free", cap=0)
audit("free", cap=0.25)
findings = audit("free", cap=3)
assert round(findings.annoyed_today, 1) == 25_486.3, findings
assert round(findings.annoyed_as_proposed, 1) <= 22_089.2, findings

# With no rise allowed, each large change has to be balanced by others.
findings = audit("free", cap=0, cell_step=70, min_move=100)
assert round(findings.annoyed_as_proposed, 1) <= 25_368.5, findings
