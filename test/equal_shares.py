#!/usr/bin/env python3
"""Audits courts of equal judges and equal parties, where each judge got most of one party's cases.
The chance of that can be worked out exactly, and it should settle the verdicts, whatever the seed."""
import math
import random

import made_up
import program


def chance(judges, parties, size, most):
    """That some judge gets `most` or more of some party's cases, where that's over half of them."""
    ways = sum(math.comb(size, n) * (judges - 1) ** (size - n) for n in range(most, size + 1))
    return 1 - (1 - judges * ways / judges**size) ** parties


def invent_court(rng, lowest, highest):
    while True:
        judges, size = rng.randint(3, 11), rng.randint(5, 9)
        court = judges, rng.randint(judges, 120), size, rng.randint(size // 2 + 1, size)
        if lowest <= chance(*court) <= highest:
            return court


def is_beyond_replays(seed, code):
    """Such a count is never cleared, however common it is in other shares."""
    judge = int(code[1:])
    counts = program.counts("--by=party", f"--seed={seed}")
    rows = [it for it in counts.splitlines() if f",party:{judge}," in it]
    actual, *replays = [int(it.split(",")[2 + judge]) for it in rows]
    return actual > max(replays)


def named(seed, judges, parties, size, most):
    rules = {"case_types": [{"name": "writ"}], "judges": [{"code": f"J{n}"} for n in range(judges)]}
    cases = []
    for n in range(parties * size):
        party, place = divmod(n, size)
        judge = n if party >= judges else party if place < most else party + 1 + place % (judges - 1)
        cases.append(made_up.new_case(n, 0, "writ", judge=f"J{judge % judges}", party=party))
    program.save(rules, cases)
    unusual = program.unusual_shares(seed, "--by=party")
    found = [it.split()[0] for it in unusual if "more than the" in it]
    assert found or not unusual
    return sorted(found)


rng = random.Random(1)
common = [(11, 110, 5, 4)] * 2 + [invent_court(rng, 0.1, 0.4) for _ in range(38)]
wrong = [
    court
    for seed, court in enumerate(common, 1)
    if not all(is_beyond_replays(seed, code) for code in named(seed, *court))
]
assert not wrong, f"{len(wrong)} of 40 courts had a judge named for a common count: {wrong}"

for seed in range(20):
    court = invent_court(rng, 0, 0.005)
    assert named(seed, *court) == sorted(f"J{n}" for n in range(court[0])), f"{court} was missed"
