#!/usr/bin/env python3
"""Compares every count of the built program with the model's, on made-up courts of every kind."""
import collections
import random

import made_up
import model
import program


def invent_rules(rng):
    # The largest scale makes balances that need more than 32 bits.
    scale = rng.choice([1, 1, 1, 100, 100_000])

    def points(most):
        return rng.randint(0, most * 100) * scale / 100

    types = [
        {"name": f"t{n}", "weight": points(4), "pool": rng.choice(["main", "other"])}
        for n in range(rng.randint(1, 4))
    ]
    judges = []
    for n in range(rng.randint(1, 9)):
        starts = [rng.randrange(365) for _ in range(rng.randrange(3))]
        judges.append({
            "code": f"J{n}",
            "share": rng.choice([100, 100, 50, rng.randint(1, 100)]),
            "hears": [it["name"] for it in types if rng.random() < 0.8],
            "opening_balances": {types[0]["pool"]: points(9)},
            "leave": [
                {"from": made_up.day(it), "to": made_up.day(it + rng.randrange(90)), "make_up": it % 3 == 0}
                for it in starts
            ],
        })
    rules = {"case_types": types, "judges": judges, "related_cases_add_workload": rng.random() < 0.7}
    if rng.random() < 0.8:
        slow, stop = sorted([points(rng.choice([0, 9])), points(9)])
        rules["workload"] = {"slow_after": slow, "stop_after": stop}
    return rules


def expected_counts(rules, cases, seed, replays, groups, redrawn):
    codes = [it["code"] for it in rules["judges"]]
    runs = [("actual", {it["case"]: it["judge"] for it in cases})]
    bearers, anchored = model.misassigned(rules, cases), model.anchor(rules, cases)
    for n in range(replays):
        runs.append((str(n), model.assign(rules, anchored, model.rolls(seed, n), bearers=bearers)))
    candidates = model.candidates(rules, cases, redrawn)
    lines = [["replay", "type"] + codes]
    for name, got in runs:
        evidence = model.evidence(rules, candidates, got)
        rows = {it["case"]: it["type"] if it["case"] in evidence else "" for it in cases}
        counts = collections.Counter((rows[number], judge) for number, judge in got.items())
        for row in [it["name"] for it in rules["case_types"]] + [""]:
            lines.append([name, row] + [str(counts[row, code]) for code in codes])
        for label, members in groups:
            judges = [got[it["case"]] for it in members if it["case"] in evidence]
            lines.append([name, label] + [str(judges.count(code)) for code in codes])
    return [",".join(line) for line in lines]


for court in range(150):
    rng = random.Random(court)
    rules = invent_rules(rng)
    links = dict(related=0.3) if court < 120 else dict(related=0.8, followed=4)
    cases = made_up.invent_log(rules, rng.randint(1, 200), court, recusals=0.2, **links)
    if court >= 60:
        cases = made_up.tamper(rules, cases, rng.choice([0.05, 0.3, 1] if court < 120 else [0, 0.05]), rng)
    seed, replays = rng.getrandbits(64), rng.choice([1, 5, 70])
    cases = made_up.with_parties(cases, ["", "Acme", " Acme ", "acme", "Acme 2", "Ação", "Zeta"], rng)
    program.save(rules, cases)
    choices = ["party", "month", "month+type", "party+month", "recused", "case"]
    min_cases = rng.choice([1, 2, 5])
    some_bys = rng.sample(choices, rng.randint(1, 3))
    for bys, redrawn in ([], False), (some_bys, False), (some_bys, True):
        groups = [it for by in bys for it in model.groups(rules, cases, by, min_cases, redrawn)]
        expected = expected_counts(rules, cases, seed, replays, groups, redrawn)
        options = [f"--seed={seed}", f"--replays={replays}", f"--min-cases={min_cases}"]
        options += [f"--by={it}" for it in bys] + ["--redrawn"] * redrawn
        for version in [], ["--plain"]:
            counts = program.counts(*options, *version).splitlines()
            assert counts == expected, f"court {court} differs with {options + version}"
