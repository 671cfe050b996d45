#!/usr/bin/env python3
"""Audits a year the size of the Superior Court of Justice's: 33 judges and 500,000 cases."""
import os
import subprocess
import time

import model

types = [{"name": f"t{n}", "weight": 1 + n % 4} for n in range(18)]
judges = [
    {
        "code": f"J{n}",
        "share": 50 if n % 11 == 0 else 100,
        "hears": [it["name"] for i, it in enumerate(types) if i == 0 or i % 3 == n % 3],
        "leave": [{"from": model.day(10 * n), "to": model.day(10 * n + 29)}],
    }
    for n in range(33)
]
rules = {"case_types": types, "judges": judges, "workload": {"slow_after": 10, "stop_after": 50}}
model.save(rules, model.invent_log(rules, 500_000, 1))


def run(*options):
    start = time.monotonic()
    command = [os.environ["PROGRAM"], "rules.json", "log.csv", *options]
    result = subprocess.run(command, capture_output=True, text=True, check=True)
    print(f"{' '.join(options)}: {time.monotonic() - start:.1f} s")
    assert result.stderr == "", result.stderr
    return result.stdout


assert "\nRule breaches: 0\n" in run("--replays=10000")
assert run("--replays=70", "--counts") == run("--replays=70", "--counts", "--plain")
