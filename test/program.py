"""Runs the built program on the rules.json and log.csv that `save` writes."""
import csv
import json
import os
import subprocess


def save(rules, cases):
    with open("rules.json", "w") as file:
        json.dump(rules, file)
    with open("log.csv", "w", newline="", encoding="utf-8") as file:
        writer = csv.DictWriter(file, list(cases[0]), lineterminator="\n")
        writer.writeheader()
        writer.writerows(cases)


def run(*options):
    command = [os.environ["PROGRAM"], "rules.json", "log.csv", *options]
    return subprocess.run(command, capture_output=True, encoding="utf-8")


def counts(*options):
    result = run("--counts", *options)
    assert result.returncode == 0, result.stderr
    return result.stdout


def unusual_shares(seed, *options, breaches=0, allow_undecided=False):
    """Returns the report's unusual shares, each as in "J4 appeal 10, fewer than the 29.6 expected ...".

    It checks the number of breaches and the exit code. A share may only be left undecided if the
    caller allows it, for having asked for too few replays.
    """
    result = run(f"--seed={seed}", *options)
    report = result.stdout
    assert f"\nRule breaches: {breaches}\n" in report, f"expected {breaches} breaches: {result}"
    section = next(it for it in report.split("\n\n") if it.startswith("Unusual shares: "))
    unusual = [" ".join(it.split()) for it in section.splitlines()[1:]]
    assert section.startswith(f"Unusual shares: {len(unusual)} of ")

    has_undecided = "\nUndecided" in report
    assert allow_undecided or not has_undecided, f"seed {seed} left a share undecided"
    assert result.returncode == (1 if unusual or breaches else 4 if has_undecided else 0)
    return unusual
