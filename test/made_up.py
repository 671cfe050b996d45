"""Makes up logs, whose cases are assigned by the model."""
import datetime
import random

import model


def day(number):
    return str(datetime.date(2026, 1, 1) + datetime.timedelta(number))


def new_case(number, on_day, case_type, **cells):
    """Returns a row of the log. `cells` fills its other columns, and may add some."""
    blank = dict.fromkeys(["judge", "follows", "earlier_judge", "recused"], "")
    return dict(case=number, date=day(on_day), type=case_type) | blank | cells


def assigned(rules, cases, rng, bearers={}, **options):
    """Returns the cases, assigned by the rules with Python's own random numbers.

    A case that's in `bearers` goes to that judge instead. The options are those of `model.assign`.
    """
    dice = iter(lambda: rng.getrandbits(32), None)
    got = model.assign(rules, cases, dice, bearers=bearers, **options) | bearers
    return [dict(it, judge=got[it["case"]] or "") for it in cases]


def invent_log(rules, size, seed, related=0.15, recusals=0.05, mix=None, followed=None, **options):
    """Returns a year of cases, assigned by the rules.

    Each case's type is chosen from `mix`, which may repeat a type to make it more common. If
    `followed` is given, only so many of the first cases are followed, which makes large families.
    """
    rng = random.Random(seed)
    codes = [it["code"] for it in rules["judges"]]
    cases = []
    for n in range(size):
        case = new_case(f"26-{n + 1}", n * 365 // size, rng.choice(mix or rules["case_types"])["name"])
        if rng.random() < related:
            if cases and rng.random() < 0.8:
                earlier = rng.choice(cases[:followed] if followed else cases)
                case.update(follows=earlier["case"], type=earlier["type"])
            else:
                case.update(follows=f"25-{n + 1}", earlier_judge=rng.choice(codes))
        if rng.random() < recusals:
            case["recused"] = " ".join(rng.sample(codes, rng.randint(1, min(2, len(codes)))))
        cases.append(case)

    return assigned(rules, cases, rng, **options)


def tamper(rules, cases, rate, rng):
    """Gives that part of the cases to any judge or to nobody, which makes breaches of every kind."""
    codes = [it["code"] for it in rules["judges"]] + [""]
    return [dict(it, judge=rng.choice(codes)) if rng.random() < rate else it for it in cases]


def with_parties(cases, parties, rng):
    return [dict(it, party=rng.choice(parties)) for it in cases]
