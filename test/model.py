"""The lottery as README.md describes it, sharing nothing with the program."""
from fractions import Fraction


def rolls(seed, replay):
    def split_mix(start, n):
        z = (start + n * 0x9E3779B97F4A7C15) % 2**64
        z = (z ^ z >> 30) * 0xBF58476D1CE4E5B9 % 2**64
        z = (z ^ z >> 27) * 0x94D049BB133111EB % 2**64
        return z ^ z >> 31

    def rotate(x, n):
        return (x << n | x >> 32 - n) % 2**32

    b, a = divmod(split_mix(split_mix(seed, 1), 2 * replay + 1), 2**32)
    d, c = divmod(split_mix(split_mix(seed, 1), 2 * replay + 2), 2**32)
    while True:
        yield (rotate((a + d) % 2**32, 7) + a) % 2**32
        a, b, c, d = a ^ d ^ b, b ^ c ^ a, c ^ a ^ (b << 9) % 2**32, rotate(d ^ b, 11)


def hundredths(points):
    return round(points * 100)


def leaves(judge, case):
    return [it for it in judge.get("leave", []) if it["from"] <= case["date"] <= it["to"]]


def could_hear(judge, case):
    hears = case["type"] in judge.get("hears", [case["type"]])
    return hears and judge["code"] not in case["recused"].split()


def eligible(rules, case):
    return [it["code"] for it in rules["judges"] if could_hear(it, case) and not leaves(it, case)]


def credited(rules, case):
    return [
        judge["code"]
        for judge in rules["judges"]
        if any(not it.get("make_up") for it in leaves(judge, case)) and could_hear(judge, case)
    ]


def misassigned(rules, cases):
    """Returns the log's judge, or "", for each breach other than too large a lead."""
    logged = {it["case"]: it["judge"] for it in cases}
    found = {}
    for case in cases:
        codes = eligible(rules, case)
        earlier = logged.get(case["follows"], case["earlier_judge"])
        if case["judge"] not in ([earlier] if earlier in codes else codes or [""]):
            found[case["case"]] = case["judge"]
    return found


def anchor(rules, cases):
    """Returns the cases, with each anchored one following a case from before the log."""
    logged = {it["case"]: it["judge"] for it in cases}
    breaches = misassigned(rules, cases)
    return [
        dict(it, follows="before the log", earlier_judge=logged[it["follows"]])
        if it["follows"] in breaches or logged.get(it["follows"]) in it["recused"].split()
        else it
        for it in cases
    ]


def candidates(rules, cases, redrawn):
    """Returns the cases that could be evidence, as `anchor` gives them."""
    breaches = misassigned(rules, cases)
    panels = {it["case"]: set(eligible(rules, it)) for it in cases}
    heads, families, found = {}, {}, []
    for case in anchor(rules, cases):
        number, earlier = case["case"], case["follows"]
        heads[number] = heads.get(earlier, number)
        if not case["judge"] or number in breaches or (earlier and not redrawn):
            continue
        if heads[number] == number:
            found.append(case)
        elif not case["recused"] and panels[earlier] - panels[number]:
            families.setdefault(heads[number], []).append(case)
    return found + [case for family in families.values() for case in family[:10]]


def evidence(rules, candidates, got):
    """Returns the numbers of the cases that are evidence in a run, where `got` has their judges."""

    def is_redrawn(case):
        earlier = got.get(case["follows"], case["earlier_judge"])
        return earlier and earlier not in eligible(rules, case)

    return {it["case"] for it in candidates if not it["follows"] or is_redrawn(it)}


def groups(rules, cases, by, min_cases, redrawn):
    """Returns the label of each group that's shown for one --by, and all the cases with its values."""
    drawn = evidence(rules, candidates(rules, cases, redrawn), {it["case"]: it["judge"] for it in cases})
    names = by.split("+")
    found = {}
    for case in cases:
        values = tuple(case["date"][:7] if it == "month" else case[it].strip() for it in names)
        if all(values):
            found.setdefault(values, []).append(case)
    return [
        (" ".join(f"{name}:{value}" for name, value in zip(names, values)), found[values])
        for values in sorted(found, key=lambda values: [it.encode() for it in values])
        if sum(it["case"] in drawn for it in found[values]) >= min_cases
    ]


def assign(rules, cases, dice, rig=lambda case, tickets: None, bearers={}, clerk=lambda case, got: None):
    """Returns each case's judge, by its number. `rig` may change the tickets before a draw.

    A case that's in `bearers` adds its workload to that judge, or to nobody. `clerk` sees each case
    as it comes in, with who got the earlier ones, and may change either.
    """
    types = {it["name"]: it for it in rules["case_types"]}
    share = {it["code"]: it.get("share", 100) for it in rules["judges"]}
    balance = {
        (judge["code"], pool): hundredths(judge.get("opening_balances", {}).get(pool, 0))
        for judge in rules["judges"]
        for pool in {it.get("pool", "main") for it in types.values()}
    }
    judges = {it["code"]: it for it in rules["judges"]}
    owed, got, panels = {}, {}, {}
    for case, roll in zip(cases, dice):
        clerk(case, got)
        for code, pool in list(owed):
            if not leaves(judges[code], case):
                balance[code, pool] += owed.pop((code, pool)) // 10_000

        pool = types[case["type"]].get("pool", "main")
        weight = hundredths(types[case["type"]].get("weight", 1))
        if case["follows"] and not rules.get("related_cases_add_workload", True):
            weight = 0

        # Finding these for every case would take most of a large court's time.
        filing = case["date"], case["type"], case["recused"]
        if filing not in panels:
            panels[filing] = eligible(rules, case), credited(rules, case)
        codes, away = panels[filing]
        chosen = got.get(case["follows"], case["earlier_judge"]) if codes else None
        if codes and chosen not in codes:
            tickets = {code: share[code] for code in codes}
            if "workload" in rules:
                slow, stop = (hundredths(rules["workload"][it]) for it in ("slow_after", "stop_after"))
                lowest = min(balance[code, pool] for code in codes)
                for code in codes:
                    tickets[code] *= max(0, stop + 1 - max(slow, balance[code, pool] - lowest))
            rig(case, tickets)
            point = Fraction(roll, 2**32) * sum(tickets.values())
            for chosen in codes:
                point -= tickets[chosen]
                if point < 0:
                    break

        got[case["case"]] = chosen
        if bearer := bearers.get(case["case"], chosen):
            balance[bearer, pool] += weight * 100 // share[bearer]
        if not codes:
            continue

        for code in away:
            part = weight * 1_000_000 // sum(share[it] for it in codes)
            owed[code, pool] = owed.get((code, pool), 0) + part
    return got
