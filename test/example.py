#!/usr/bin/env python3
"""Audits the report of the built program, $PROGRAM, on the example airport."""
import os

from audit import audit

example = os.path.join(os.path.dirname(__file__), "..", "example")
audit(example, cap=0)
audit(example, cap=0.25)

# README.md shows these figures. A better search may lower the second.
findings = audit(example, cap=3)
assert round(findings.annoyed_today, 1) == 25_486.3, findings
assert round(findings.annoyed_as_proposed, 1) <= 22_089.2, findings
