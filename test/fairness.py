#!/usr/bin/env python3
"""Audits many made-up years: honest ones should rarely be accused, and rigged ones should be."""
import json
import os
import pathlib
import subprocess

import model

rules = json.loads((pathlib.Path(__file__).parent.parent / "example/rules.json").read_text())


def unusual_shares(year, size, **options):
    model.save(rules, model.invent_log(rules, size, year, **options))
    command = [os.environ["PROGRAM"], "rules.json", "log.csv", "--replays=999", f"--seed={year}"]
    result = subprocess.run(command, stdout=subprocess.PIPE, text=True)
    assert "\nRule breaches: 0\n" in result.stdout, f"year {year} broke no rule"
    unusual = [line.split() for line in result.stdout.splitlines() if "adjusted p =" in line]
    assert result.returncode == (1 if unusual else 0)
    return unusual


def favor_j4(case, tickets):
    if case["type"] == "corruption" and "J4" in tickets:
        tickets["J4"] *= 4


# At the level of 0.05, the number accused has a mean of 30 and a standard deviation of 5.3.
accused = sum(bool(unusual_shares(year, 300)) for year in range(600))
print(f"{accused} of 600 honest years were accused")
assert 14 <= accused <= 46

for year in range(20):
    found = [(it[0], it[1], it[3]) for it in unusual_shares(year, 2000, rig=favor_j4)]
    assert ("J4", "corruption", "more") in found, f"the rigging of year {year} was missed"
