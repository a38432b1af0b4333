#!/usr/bin/env python3
"""Checks the built program's reports with --seeds against separate runs, one for each seed."""
import csv
import json
import os
import re
import subprocess

PRICES = {"socket": 100, "core": 10}


def nearby(command, width, workload, *flags, exit_code=0):
    """Returns the report's paragraphs, each as rows of cells."""
    machine = [
        {"name": name, "count": count, "transfer_ns": PRICES[name]}
        for name, count in zip(PRICES, [2, width])
    ]
    with open("seeds.json", "w") as file:
        json.dump({"machine": machine, "workload": workload}, file)
    arguments = [os.environ["PROGRAM"], command, "seeds.json", *map(str, flags)]
    result = subprocess.run(arguments, capture_output=True, text=True, timeout=600)
    assert result.returncode == exit_code, result.stderr
    parts = result.stdout.split("\n\n")
    return [[re.split(r"  +", line) for line in part.splitlines()] for part in parts]


def separate_runs(width, workload, seeds, flags):
    """Returns all the runs' turns, and the sums of their elapsed times and their moves."""
    turns, elapsed, moves = [], 0, [0, 0]
    for seed in seeds:
        report = nearby("run", width, {**workload, "seed": seed}, *flags, "--trace", "seeds.csv")
        elapsed += int(report[0][2][1].split()[2].replace(",", ""))
        moves = [total + int(row[1].replace(",", "")) for total, row in zip(moves, report[1][1:])]
        with open("seeds.csv") as file:
            turns += csv.DictReader(file)
    return turns, elapsed, moves


def total(turns, column):
    return sum(int(turn[column]) for turn in turns)


def wait_at(turns, percentile):
    waits = sorted(int(turn["began_ns"]) - int(turn["asked_ns"]) for turn in turns)
    return waits[-(-len(waits) * percentile // 100) - 1]


def turns_of(kind, turns):
    return [turn for turn in turns if turn["kind"] == kind["name"]]


def cells(*numbers):
    return [f"{number:,}" for number in numbers]


def heading(seeds):
    return [[f"seeds {seeds[0]} to {seeds[-1]}, taken together"]]


def check_run(width, workload, seeds, *flags):
    turns, elapsed, moves = separate_runs(width, workload, seeds, flags)
    report = nearby("run", width, {**workload, "seed": seeds[0]}, *flags, "--seeds", len(seeds))
    assert report[0] == heading(seeds), report
    assert [row[1] for row in report[1][1:]] == [
        f"{2 * width}",
        f"{len(turns):,} in {elapsed:,} ns",
        f"{total(turns, 'timeouts'):,}",
        "median {:,}, p99 {:,}, longest {:,}".format(*(wait_at(turns, p) for p in (50, 99, 100))),
    ], report
    assert report[2][1:] == [
        *([name, *cells(n, price, n * price)] for n, (name, price) in zip(moves, PRICES.items())),
        ["total", *cells(sum(moves), total(turns, "transfer_ns"))],
    ], report
    if "kinds" in workload:
        for row, kind in zip(report[3][1:], workload["kinds"], strict=True):
            own = turns_of(kind, turns)
            sums = len(own), total(own, "timeouts"), total(own, "transfer_ns")
            waits = (wait_at(own, percentile) for percentile in (50, 99, 100))
            assert row == [kind["name"], *cells(len(kind["cores"]), *sums, *waits)], row
    return turns, moves


def check_tune(wait_ns, exit_code):
    kinds = [
        {"name": "update", "cores": [0, 1, 4], "hold_ns": 250, "patience_ns": 900},
        {"name": "lookup", "cores": [2, 3, 5, 6], "data": [{"read": 4}]},
        {"name": "net", "cores": [7], "think_ns": 700, "wait_ns": 6000},
    ]
    data = [{"lines": 12, "touched": 4}]
    workload = dict(turns=150, hold_ns=100, think_ns=100, data=data, kinds=kinds, seed=-2)
    seeds = range(-2, 3)
    flags = ("--wait-ns", wait_ns, "--percentile", 90, "--seeds", len(seeds))
    top, table, verdict = nearby("tune", 4, workload, *flags, exit_code=exit_code)
    assert top == heading(seeds), top

    costs, excesses = {}, {}
    for setting, *row in table[1:]:
        flags = [] if setting == "plain queue" else setting.split()
        turns, moves = check_run(4, workload, seeds, *flags)
        waits = [wait_at(turns_of(kind, turns), 90) for kind in kinds]
        costs[setting] = total(turns, "transfer_ns")
        excesses[setting] = max(w - kind.get("wait_ns", wait_ns) for w, kind in zip(waits, kinds))
        assert row == [
            *cells(*moves, costs[setting]),
            f"{1 - costs[setting] / costs['plain queue']:.1%}",
            *cells(total(turns, "timeouts"), *waits),
            "met" if excesses[setting] <= 0 else "missed",
        ], (setting, row)

    met = [setting for setting, excess in excesses.items() if excess <= 0]
    if met:
        assert verdict[0] == ["recommended", min(met, key=costs.get)], verdict
    else:
        assert verdict[0] == ["closest", min(excesses, key=excesses.get)], verdict


def check_most_seeds():
    """Ends on the largest seed. Each trial is too short for every kind to have a turn."""
    kinds = [{"name": f"k{core}", "cores": [core], "hold_ns": 10**9 - core} for core in range(4)]
    data = [{"lines": 2, "touched": 1}]
    workload = dict(turns=2, hold_ns=0, think_ns=10**9, data=data, kinds=kinds)
    check_run(2, workload, range(2**63 - 100, 2**63))


def check_largest_machine():
    workload = dict(turns=500, hold_ns=100, think_ns=50, data=[{"lines": 8, "touched": 4}])
    check_run(128, workload, range(-(2**63), 3 - 2**63), "--limits", 8, "--active", 2)


check_tune(wait_ns=20000, exit_code=0)
check_tune(wait_ns=100, exit_code=1)
check_most_seeds()
check_largest_machine()
