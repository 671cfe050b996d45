#!/usr/bin/env python3
"""Audits a national high court's year: 500,000 cases of 30 types, and 33 judges in three sections."""
import random
import time

import made_up
import program

rng = random.Random(5)


def leave(half_year):
    start = 182 * half_year + rng.randrange(154)
    end = start + rng.randint(13, 27)
    return {"from": made_up.day(start), "to": made_up.day(end), "make_up": rng.random() < 0.33}


types = [
    {"name": f"t{n}", "weight": rng.randint(1, 3), "pool": ["main", "urgent"][n % 2]}
    for n in range(30)
]
judges = [
    {
        "code": f"J{n}",
        "share": 50 if n % 8 == 3 else 100,
        "hears": [it["name"] for i, it in enumerate(types) if i == 0 or i % 3 == n // 11],
        "leave": [leave(0), leave(1)],
    }
    for n in range(33)
]
rules = {"case_types": types, "judges": judges, "workload": {"slow_after": 10, "stop_after": 50}}

# The nth type is 1/n as common as the first, which every judge hears.
mix = [it for n, it in enumerate(types) for _ in range(300 // (n + 1))]
cases = made_up.invent_log(rules, 500_000, 1, recusals=0.03, mix=mix)
program.save(rules, cases)


def timed(*options, check=True):
    start = time.monotonic()
    result = program.run(*options)
    print(f"{' '.join(options)}: {time.monotonic() - start:.1f} s")
    assert result.stderr == "", result.stderr
    assert result.returncode == 0 or not check
    return result.stdout


assert "\nRule breaches: 0\n" in timed("--replays=20000")
assert timed("--replays=140", "--counts") == timed("--replays=140", "--counts", "--plain")

# By default there are 40 replays for each of its 385 shares.
assert timed().startswith("Cases: 500000. Replays: 15400,")


def seconds(*options):
    start = time.monotonic()
    timed("--replays=5120", *options, check=False)
    return time.monotonic() - start


# Each is the best of three, since the machine may be busy.
pairs = [(seconds(), seconds("--by=month+type")) for _ in range(3)]
assert min(it[1] for it in pairs) <= 3 * min(it[0] for it in pairs)

program.save(rules, made_up.tamper(rules, cases, 0.1, rng))
counts = timed("--replays=140", "--counts")
assert counts == timed("--replays=140", "--counts", "--plain")

grouped = timed("--replays=140", "--counts", "--by=month+type")
assert grouped == timed("--replays=140", "--counts", "--by=month+type", "--plain")
assert [it for it in grouped.splitlines() if ",month:" not in it] == counts.splitlines()
assert grouped.count(",month:") == 141 * 12 * 30

redrawn = timed("--replays=140", "--counts", "--by=month+type", "--redrawn")
assert redrawn != grouped
assert redrawn == timed("--replays=140", "--counts", "--by=month+type", "--redrawn", "--plain")
