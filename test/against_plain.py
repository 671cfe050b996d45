#!/usr/bin/env python3
"""Compares the vector version with the plain one on years that are long enough for balances to drift
far apart, and come together again, which is when the 16-bit lanes have the most to keep track of."""
import random

import made_up
import program


def invent_rules(rng):
    weight = rng.choice([3, 3, 30, 120])
    sections = rng.randint(1, 4)
    types = [
        {"name": f"t{n}", "weight": rng.randint(0, 100 * weight) / 100, "pool": f"p{rng.randrange(2)}"}
        for n in range(rng.randint(1, 8))
    ]
    shares = rng.choice([[100], [100, 100, 50], [100, 75, 50, 25]])
    judges = []
    for n in range(rng.choice([rng.randint(1, 12), rng.randint(1, 66)])):
        starts = [rng.randrange(365) for _ in range(rng.randrange(3))]
        judges.append({
            "code": f"J{n}",
            "share": rng.choice(shares),
            "hears": [
                it["name"]
                for i, it in enumerate(types)
                if i == 0 or i % sections == n % sections or rng.random() < 0.03
            ],
            "opening_balances": {types[0]["pool"]: rng.choice([0, 0, rng.randrange(2000)])},
            "leave": [
                {"from": made_up.day(it), "to": made_up.day(it + rng.randrange(60)), "make_up": it % 2 == 0}
                for it in starts
            ],
        })
    slow = rng.choice([0, 10, 10, 400])
    return {
        "case_types": types,
        "judges": judges,
        "workload": {"slow_after": slow, "stop_after": slow + rng.choice([0, 40, 40, 150])},
        "related_cases_add_workload": rng.random() < 0.7,
    }


for court in range(120):
    rng = random.Random(court)
    rules = invent_rules(rng)
    cases = made_up.invent_log(rules, rng.randint(1, 4000), court, related=0.3, recusals=0.1)
    if court >= 60:
        cases = made_up.tamper(rules, cases, rng.choice([0.01, 0.1, 1]), rng)
    program.save(rules, cases)
    for options in [f"--seed={court}"], [f"--seed={court}", "--redrawn", "--by=month"]:
        fast, plain = (program.counts("--replays=130", *options, *it) for it in ([], ["--plain"]))
        assert fast == plain, f"court {court} differs with {options}"
