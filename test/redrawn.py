#!/usr/bin/env python3
"""Audits made-up years with --redrawn. Which cases are redrawn is partly luck, and an honest court
mustn't be accused for it."""
import random

import made_up
import program


def audit_year(year, rules, cases, *options, rig=lambda case, tickets: None):
    program.save(rules, made_up.assigned(rules, cases, random.Random(year), rig=rig))
    return program.unusual_shares(year, "--redrawn", *options, allow_undecided=True)


def court(judges, types):
    """J0 leaves in the middle of the year."""
    rules = {
        "case_types": [{"name": it} for it in types],
        "judges": [{"code": f"J{n}"} for n in range(judges)],
    }
    rules["judges"][0]["leave"] = [{"from": made_up.day(182), "to": made_up.day(365)}]
    return rules


def families(count, size, type_of):
    """Each party has a case before J0 leaves, and `size` that follow it afterward."""
    firsts = [made_up.new_case(f"{n}", 0, "writ", party=f"P{n}") for n in range(count)]
    return firsts + [
        made_up.new_case(f"{n}-{i}", 200, type_of(n), follows=f"{n}", party=f"P{n}")
        for n in range(count)
        for i in range(size)
    ]


def check_honest(name, rules, cases, *options):
    """At the level of 0.05, the mean is at most 15 and the standard deviation 3.8."""
    accused = sum(bool(audit_year(year, rules, cases, "--replays=999", *options)) for year in range(300))
    print(f"{accused} of 300 honest years were accused, {name}")
    assert accused <= 26


# If the log's redrawn cases counted in every replay, J1 would get those that had to follow them.
sections = court(4, ["writ", "appeal"])
for judge in sections["judges"][2:]:
    judge["hears"] = ["appeal"]
check_honest("with sections", sections, families(100, 1, lambda n: "appeal"))

# If only the groups or the types that the log redrew were compared, each would be an odd one.
check_honest("by party", court(11, ["writ"]), families(40, 8, lambda n: "writ"), "--by=party")
own_types = court(11, ["writ", *(f"t{n}" for n in range(40))])
check_honest("with rare types", own_types, families(40, 8, lambda n: f"t{n}"))

busy = dict(court(6, ["writ", "appeal"]), workload={"slow_after": 2, "stop_after": 10})
check_honest("with workloads", busy, made_up.invent_log(busy, 300, 1, related=0.4), "--by=month")


def send_appeals_to_j4(case, tickets):
    if case["type"] == "appeal":
        tickets["J4"] *= 10**9


# Of 3,000 cases, some 30 are appeals that would have followed J0.
steered = families(330, 1, lambda n: "appeal")
steered += [made_up.new_case(f"w{n}", 200, "writ") for n in range(2340)]
for year in range(10):
    found = audit_year(year, court(11, ["writ", "appeal"]), steered, rig=send_appeals_to_j4)
    assert any(it.startswith("J4 appeal") and "more" in it for it in found), f"year {year} was missed"
