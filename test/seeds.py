#!/usr/bin/env python3
"""Checks the built program's reports with --seeds against separate runs, one for each seed."""
import csv
import json
import math
import os
import random
import re
import subprocess
from decimal import ROUND_HALF_UP, Decimal

PRICES = {"socket": 100, "core": 10}


def nearby(command, width, workload, *flags, exit_code=0):
    """Returns the report's paragraphs, each as rows of cells."""
    machine = [
        {"name": name, "count": count, "transfer_ns": PRICES[name]}
        for name, count in zip(PRICES, [2, width])
    ]
    with open("seeds.json", "w") as file:
        json.dump({"machine": machine, "workload": workload}, file)
    arguments = [os.environ["PROGRAM"], command, "seeds.json", *map(str, flags)]
    result = subprocess.run(arguments, capture_output=True, text=True, timeout=600)
    assert result.returncode == exit_code, result.stderr
    parts = result.stdout.split("\n\n")
    return [[re.split(r"  +", line) for line in part.splitlines()] for part in parts]


def separate_runs(width, workload, seeds, flags):
    """Returns all the runs' turns, and the sums of their elapsed times and their moves."""
    turns, elapsed, moves = [], 0, [0, 0]
    for seed in seeds:
        report = nearby("run", width, {**workload, "seed": seed}, *flags, "--trace", "seeds.csv")
        elapsed += int(report[0][2][1].split()[2].replace(",", ""))
        moves = [total + int(row[1].replace(",", "")) for total, row in zip(moves, report[1][1:])]
        with open("seeds.csv") as file:
            turns += ({**turn, "seed": seed} for turn in csv.DictReader(file))
    return turns, elapsed, moves


def total(turns, column):
    return sum(int(turn[column]) for turn in turns)


def wait_at(turns, percentile):
    if not turns:
        return None
    waits = sorted(int(turn["began_ns"]) - int(turn["asked_ns"]) for turn in turns)
    return waits[-(-len(waits) * percentile // 100) - 1]


def turns_of(kind, turns):
    return [turn for turn in turns if turn.get("kind") == kind.get("name")]


def alone(seed, turns):
    return [turn for turn in turns if turn["seed"] == seed]


def touches_in(turns):
    """Returns the seed and the line of each read or write."""
    return [
        (turn["seed"], line)
        for turn in turns
        for line in turn.get("reads", "").split() + turn["lines"].split()
    ]


def cells(*numbers):
    return ["-" if number is None else f"{number:,}" for number in numbers]


def saving(cost, plain):
    if plain == 0:
        return "none"
    return f"{Decimal(100 * (plain - cost) / plain).quantize(Decimal('0.1'), ROUND_HALF_UP)}%"


def with_seeds(command, width, workload, seeds, *flags, exit_code=0):
    """Returns the report's paragraphs, after the heading that it has for several seeds."""
    workload = {**workload, "seed": seeds[0]}
    report = nearby(command, width, workload, *flags, "--seeds", len(seeds), exit_code=exit_code)
    if len(seeds) > 1:
        assert report.pop(0) == [[f"seeds {seeds[0]} to {seeds[-1]}, taken together"]], report
    return report


def check_run(width, workload, seeds, *flags):
    turns, elapsed, moves = separate_runs(width, workload, seeds, flags)
    report = with_seeds("run", width, workload, seeds, *flags)
    assert [row[1] for row in report[0][1:]] == [
        f"{2 * width}",
        f"{len(turns):,} in {elapsed:,} ns",
        f"{total(turns, 'timeouts'):,}",
        "median {:,}, p99 {:,}, longest {:,}".format(*(wait_at(turns, p) for p in (50, 99, 100))),
    ], report
    assert report[1][1:] == [
        *([name, *cells(n, price, n * price)] for n, (name, price) in zip(moves, PRICES.items())),
        ["total", *cells(sum(moves), total(turns, "transfer_ns"))],
    ], report
    if "kinds" in workload:
        for row, kind in zip(report[2][1:], workload["kinds"], strict=True):
            own = turns_of(kind, turns)
            sums = len(own), total(own, "timeouts"), total(own, "transfer_ns")
            waits = (wait_at(own, percentile) for percentile in (50, 99, 100))
            assert row == [kind["name"], *cells(len(kind["cores"]), *sums, *waits)], row
    return turns, moves


def check_tune(width, workload, seeds, wait_ns, percentile, grid, settings):
    """Works out a search's whole report from each setting's runs, and returns its exit code."""
    kinds = workload.get("kinds", [{}])
    rank = "longest" if percentile == 100 else f"p{percentile}"

    def target(kind):
        return kind.get("wait_ns", wait_ns)

    def wait_name(kind):
        return f"{kind['name']} {rank}" if kind else rank

    def wait(kind, turns):
        return wait_at(turns_of(kind, turns), percentile)

    def excess(kind, turns):
        return wait(kind, turns) - target(kind) if turns_of(kind, turns) else math.inf

    def waiting(kind, turns):
        if not turns_of(kind, turns):
            return f"{kind['name']} had no turn"
        side = "within" if excess(kind, turns) <= 0 else "over"
        return f"{wait_name(kind)} {wait(kind, turns):,} ns, {side} {target(kind):,}"

    def with_seed(text, seed):
        return f"{text} (seed {seed})" if len(seeds) > 1 else text

    rows, records, costs, excesses = {}, {}, {}, {}
    for setting in ["plain queue", *settings]:
        flags = [] if setting == "plain queue" else setting.split()
        turns, moves = check_run(width, workload, seeds, *flags)
        records[setting], costs[setting] = turns, total(turns, "transfer_ns")
        by_seed = {seed: max(excess(kind, alone(seed, turns)) for kind in kinds) for seed in seeds}
        excesses[setting] = max(by_seed.values())
        misses = [seed for seed in seeds if by_seed[seed] > 0]
        row = rows[setting] = {"setting": setting}
        row |= {f"{name} moves": f"{count:,}" for name, count in zip(PRICES, moves)}
        row["cost ns"] = f"{costs[setting]:,}"
        row["saved"] = saving(costs[setting], costs["plain queue"])
        row["timeouts"] = f"{total(turns, 'timeouts'):,}"
        for kind in workload.get("kinds", []):
            row[f"{kind['name']} turns"] = f"{len(turns_of(kind, turns)):,}"
        for kind in kinds:
            [row[f"{wait_name(kind)} ns"]] = cells(wait(kind, turns))
        if percentile < 100:
            row["longest ns"] = f"{wait_at(turns, 100):,}"
        row["target"] = with_seed("missed", misses[0]) if misses else "met"

    met = [setting for setting, row in rows.items() if row["target"] == "met"]
    if met:
        best = min(met, key=costs.get)
        turns = records[best]
        verdict = [
            ["recommended", best],
            ["cost", f"{costs[best]:,} ns, which saves {rows[best]['saved']} of a plain queue's"],
            *(["waiting", waiting(kind, turns)] for kind in kinds),
        ]
        if percentile < 100:
            verdict.append(["longest", f"{wait_at(turns, 100):,} ns"])
        touches = touches_in(turns)
        if len(set(touches)) * 10 > len(touches):
            cold = f"{len(set(touches)):,} of {len(touches):,} reads and writes"
            verdict.append(["warning", f"{cold} were free first touches; try more turns"])
    else:
        closest = min(excesses, key=excesses.get)
        turns, verdict = records[closest], [["closest", closest]]
        for kind in kinds:
            worst = max(seeds, key=lambda seed: excess(kind, alone(seed, turns)))
            verdict.append(["waiting", with_seed(waiting(kind, alone(worst, turns)), worst)])

    table = [list(rows["plain queue"]), *(list(row.values()) for row in rows.values())]
    flags, exit_code = ("--wait-ns", wait_ns, "--percentile", percentile, *grid), 0 if met else 1
    report = with_seeds("tune", width, workload, seeds, *flags, exit_code=exit_code)
    assert report == [table, verdict], (workload, seeds, flags, report, table, verdict)
    return exit_code


def check_default_search(wait_ns, exit_code):
    kinds = [
        {"name": "update", "cores": [0, 1, 4], "hold_ns": 250, "patience_ns": 900},
        {"name": "lookup", "cores": [2, 3, 5, 6], "data": [{"read": 4}]},
        {"name": "net", "cores": [7], "think_ns": 700, "wait_ns": 6000},
    ]
    data = [{"lines": 12, "touched": 4}]
    workload = dict(turns=150, hold_ns=100, think_ns=100, data=data, kinds=kinds)
    passive = "--active 2 --rotate 16"
    settings = [passive]
    for limit in (1, 4, 16, 64):
        settings += [f"--limits {limit}", f"--limits {limit} {passive}"]
    assert check_tune(4, workload, range(-2, 3), wait_ns, 90, [], settings) == exit_code


def random_workload(rng):
    """Returns a workload for six cores, so short that seeds differ and a kind may have no turn."""
    workload = dict(
        turns=rng.choice([4, 20, 60, 60]),
        hold_ns=100,
        think_ns=rng.choice([0, 150, 600]),
        patience_ns=rng.choice([None, None, 700]),
        data=[{"lines": rng.choice([3, 8, 20, 1000]), "touched": 3}],
    )
    cores, kind_count = rng.sample(range(6), 6), rng.randint(0, 3)
    for index in range(kind_count):
        choices = {
            "think_ns": rng.choice([0, 2000]),
            "wait_ns": rng.randint(300, 3000),
            "data": [{"read": rng.randint(0, 2), "write": rng.randint(0, 1)}],
        }
        own = {key: value for key, value in choices.items() if rng.random() < 0.4}
        kind = {"name": "zyx"[index], "cores": cores[index::kind_count], **own}
        workload.setdefault("kinds", []).append(kind)
    return workload


def check_random_searches():
    rng = random.Random(1)
    grid, settings = ["--try-limits", "2,16", "--no-passive"], ["--limits 2", "--limits 16"]
    exit_codes = set()
    for _ in range(30):
        first = rng.choice([-2, 1, 998])
        seeds = range(first, first + rng.randint(1, 4))
        target = rng.randint(300, 2500), rng.choice([50, 90, 100])
        exit_codes.add(check_tune(3, random_workload(rng), seeds, *target, grid, settings))
    assert exit_codes == {0, 1}


def check_most_seeds():
    """Ends on the largest seed. Each trial is too short for every kind to have a turn."""
    kinds = [{"name": f"k{core}", "cores": [core], "hold_ns": 10**9 - core} for core in range(4)]
    data = [{"lines": 2, "touched": 1}]
    workload = dict(turns=2, hold_ns=0, think_ns=10**9, data=data, kinds=kinds)
    check_run(2, workload, range(2**63 - 100, 2**63))


def check_largest_machine():
    workload = dict(turns=500, hold_ns=100, think_ns=50, data=[{"lines": 8, "touched": 4}])
    check_run(128, workload, range(-(2**63), 3 - 2**63), "--limits", 8, "--active", 2)


check_default_search(wait_ns=20000, exit_code=0)
check_default_search(wait_ns=100, exit_code=1)
check_random_searches()
check_most_seeds()
check_largest_machine()
