#!/usr/bin/env python3
"""Audits many made-up years: honest ones should rarely be accused, and rigged ones should be."""
import json
import pathlib
import random

import made_up
import program

rules = json.loads((pathlib.Path(__file__).parent.parent / "example/rules.json").read_text())


def audit_year(year, size, **options):
    program.save(rules, made_up.invent_log(rules, size, year, **options))
    return program.unusual_shares(year, "--replays=999")


def audit_year_with_breaches(year):
    """Of 600 cases, 20 go to C in spite of a recusal, and the rest are drawn fairly."""
    rng = random.Random(year)
    court = {
        "case_types": [{"name": "appeal"}],
        "judges": [{"code": it} for it in "ABC"],
        "workload": {"slow_after": 2, "stop_after": 10},
    }
    cases = made_up.invent_log(court, 600, year, related=0, recusals=0)
    bearers = {}
    for case in rng.sample(cases, 20):
        case["recused"] = bearers[case["case"]] = "C"
    program.save(court, made_up.assigned(court, cases, rng, bearers))
    return program.unusual_shares(year, "--replays=999", breaches=20)


def is_accused_by_groups(year):
    """Some 300 shares are compared, so 999 replays may leave a few undecided."""
    cases = made_up.with_parties(made_up.invent_log(rules, 300, year), range(20), random.Random(-year))
    program.save(rules, cases)
    groups = "--by=party", "--by=month", "--by=month+type"
    return bool(program.unusual_shares(year, "--replays=999", *groups, allow_undecided=True))


def audit_steered_year(year):
    """Of 3,000 cases and 11 judges, all 15 of one party's go to J4, who is favored for May's t0."""
    court = {
        "case_types": [{"name": f"t{n}"} for n in range(3)],
        "judges": [{"code": f"J{n}"} for n in range(11)],
    }
    steered = {f"26-{n}" for n in range(100, 3000, 200)}

    def rig(case, tickets):
        if case["case"] in steered:
            tickets["J4"] *= 10**9
        elif case["type"] == "t0" and case["date"].startswith("2026-05"):
            tickets["J4"] *= 6

    cases = made_up.invent_log(court, 3000, year, related=0, recusals=0, rig=rig)
    cases = made_up.with_parties(cases, range(100), random.Random(-year))
    cases = [dict(it, party="Acme") if it["case"] in steered else it for it in cases]
    program.save(court, cases)
    return program.unusual_shares(year, "--by=party", "--by=month+type")


def favor_j4(case, tickets):
    if case["type"] == "corruption" and "J4" in tickets:
        tickets["J4"] *= 4


# At the level of 0.05, the number accused has a mean of 30 and a standard deviation of 5.3.
accused = sum(bool(audit_year(year, 300)) for year in range(600))
print(f"{accused} of 600 honest years were accused")
assert 14 <= accused <= 46

# Here the mean is at most 10, and the standard deviation 3.1.
accused = sum(bool(audit_year_with_breaches(year)) for year in range(200))
print(f"{accused} of 200 fairly drawn years with breaches had an unusual share")
assert accused <= 19

for year in range(20):
    found = [(it[0], it[1], it[3]) for it in map(str.split, audit_year(year, 2000, rig=favor_j4))]
    assert ("J4", "corruption", "more") in found, f"the rigging of year {year} was missed"

# With groups the mean is still at most 30.
accused = sum(is_accused_by_groups(year) for year in range(600))
print(f"{accused} of 600 honest years were accused, with groups")
assert 14 <= accused <= 46

for year in range(10):
    found = audit_steered_year(year)
    for share in "J4 party:Acme 15, more", "J4 month:2026-05 type:t0":
        assert any(it.startswith(share) for it in found), f"year {year} lacks {share}"
