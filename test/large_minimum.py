#!/usr/bin/env python3
"""Audits the built program, $PROGRAM, on large_exits.py's airport with a minimum move.

Given large.py's arguments, it also checks that the option doesn't make it take over twice as long,
without the exits or with them.
"""
import sys

from large import audit_airport, write_airport, write_fleet, write_traffic
from large_exits import seconds_to_run, write_exits


def expect_at_most_double():
    plain = seconds_to_run()
    for min_move in ["2", "20"]:
        seconds = seconds_to_run("--min-move", min_move)
        print(f"It takes {plain:.0f} s without a minimum move, and {seconds:.0f} s with {min_move}")
        assert seconds <= 2 * plain


write_airport()
write_fleet()
traffic = write_traffic()
if sys.argv[1:]:
    expect_at_most_double()
write_exits(traffic)
if sys.argv[1:]:
    expect_at_most_double()
audit_airport(min_move=20)
