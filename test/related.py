#!/usr/bin/env python3
"""Audits a new made-up court each year. Its related cases should neither make fair draws look odd,
nor hide steering."""
import random

import made_up
import program


def invent_rules(rng):
    rules = {
        "case_types": [{"name": "writ"}, {"name": "review", "weight": rng.choice([1, 1, 2])}],
        "judges": [{"code": f"J{n}", "share": rng.choice([100, 100, 50])} for n in range(rng.randint(3, 11))],
    }
    if rng.random() < 0.8:
        rules["workload"] = {"slow_after": 2, "stop_after": 10}
    return rules


def add_case(cases, case_type, day=0, **cells):
    """Returns its number. The column `kind` marks the related cases."""
    kind = "related" if cells.get("follows") else ""
    cases.append(made_up.new_case(f"26-{len(cases)}", day, case_type, kind=kind, **cells))
    return cases[-1]["case"]


def audit(year, *options, breaches=0):
    return program.unusual_shares(year, "--replays=999", *options, breaches=breaches, allow_undecided=True)


def check_fair(name, save_year):
    """At the level of 0.05, the mean is at most 10 and the standard deviation 3.1."""
    accused = {(): 0, ("--redrawn",): 0, ("--redrawn", "--by=kind"): 0}
    for year in range(200):
        breaches = save_year(random.Random(year))
        for options in accused:
            accused[options] += bool(audit(year, *options, breaches=breaches))
    print(f"Of 200 fairly drawn years {name}, these had an unusual share: {accused}")
    assert max(accused.values()) <= 19


def save_year_with_reviews(rng):
    """Some writs are reviewed, and some of those again. A review's earlier judge is usually recused
    from it, and now and then someone else is."""
    rules, cases = invent_rules(rng), []
    reviewed, own, other = rng.choice([0.2, 0.5, 1]), rng.choice([0.5, 1, 1]), rng.choice([0, 0, 0.2])
    for _ in range(rng.choice([100, 600])):
        number = add_case(cases, "writ")
        for chance in reviewed, 0.2:
            if rng.random() >= chance:
                break
            number = add_case(cases, "review", follows=number)

    def recuse(case, got):
        recused = [rng.choice(rules["judges"])["code"]] if rng.random() < other else []
        if case["follows"] and rng.random() < own:
            recused.append(got[case["follows"]])
        case["recused"] = " ".join(recused)

    program.save(rules, made_up.assigned(rules, cases, rng, clerk=recuse))
    return 0


def save_year_with_breaches(rng):
    """A few cases are breaches, each with a family that's assigned by the rules."""
    rules, cases, bearers = invent_rules(rng), [], {}
    codes = [it["code"] for it in rules["judges"]]
    for _ in range(rng.randint(1, 4)):
        for _ in range(rng.randrange(200)):
            add_case(cases, "writ")
        judge, other = rng.sample(codes, 2)
        bearer, cells = rng.choice([
            (judge, {"recused": judge}),
            (judge, {"recused": " ".join(codes)}),
            (judge, {"follows": f"25-{len(cases)}", "earlier_judge": other}),
            ("", {}),
        ])
        family = [add_case(cases, "writ", **cells)]
        bearers[family[0]] = bearer
        for _ in range(rng.choice([3, 10, 30])):
            family.append(add_case(cases, "review", follows=rng.choice([family[0], *family])))
    for _ in range(200):
        add_case(cases, "writ")

    cases = made_up.assigned(rules, cases, rng, bearers, clerk=lambda _, got: got.update(bearers))
    program.save(rules, cases)
    return len(bearers)


def save_steered_year(rng):
    """J4 gets all 30 cases of a judge who left. Large families, of any shape, would be redrawn if
    they were J0's, who is away for their later cases and doesn't hear reviews."""
    judges = [{"code": f"J{n}"} for n in range(rng.randint(8, 11))] + [{"code": "Old", "hears": []}]
    judges[0] |= {"hears": ["writ"], "leave": [{"from": made_up.day(330), "to": made_up.day(365)}]}
    rules, cases = {"case_types": [{"name": "writ"}, {"name": "review"}], "judges": judges}, []
    heads = [add_case(cases, "writ") for _ in range(300)][: rng.randint(1, 2)]
    steered = {add_case(cases, "writ", follows=f"25-{n}", earlier_judge="Old") for n in range(30)}
    families = [[it] for it in heads]
    for family in families:
        for _ in range(rng.choice([0, 5, 200])):
            family.append(add_case(cases, "writ", follows=rng.choice([family[-1], *family[:2]])))
    case_type, day = rng.choice([("writ", 340), ("review", 0)])
    for family in families:
        for _ in range(rng.choice([300, 1000])):
            add_case(cases, case_type, day, follows=rng.choice(family))

    def rig(case, tickets):
        if case["case"] in steered:
            tickets["J4"] *= 10**9

    program.save(rules, made_up.assigned(rules, cases, rng, rig=rig))


def is_steering_found(year):
    save_steered_year(random.Random(year))
    found = audit(year, "--redrawn", "--by=kind")
    return any(it.startswith("J4 kind:related") and "more" in it for it in found)


check_fair("with reviews", save_year_with_reviews)
check_fair("with breaches", save_year_with_breaches)

missed = [year for year in range(40) if not is_steering_found(year)]
assert not missed, f"the steering was missed in {len(missed)} of 40 years: {missed}"
