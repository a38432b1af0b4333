#!/usr/bin/env python3
"""Checks the built program's whole reports, of `run` and of `tune`, against the model in model.py."""
import random

from model import check_seeds, check_tune, default_grid
from workbench import Setting


def describe(width, **workload):
    """Returns a description of two sockets of `width` cores."""
    machine = [
        {"name": "socket", "count": 2, "transfer_ns": 100},
        {"name": "core", "count": width, "transfer_ns": 10},
    ]
    return {"machine": machine, "workload": workload}


def check_default_search():
    kinds = [
        {"name": "update", "cores": [0, 1, 4], "hold_ns": 250, "patience_ns": 900},
        {"name": "lookup", "cores": [2, 3, 5, 6], "data": [{"read": 4}]},
        {"name": "net", "cores": [7], "think_ns": 700, "wait_ns": 6000},
    ]
    data = [{"lines": 12, "touched": 4}]
    description = describe(4, turns=150, hold_ns=100, think_ns=100, data=data, kinds=kinds, seed=-2)
    records = {setting: check_seeds(description, setting, 5) for setting in default_grid(description)}
    for wait_ns, is_met in [(20000, True), (100, False)]:
        best, _ = check_tune(description, records, wait_ns, 90, "--seeds", 5)
        assert (best is not None) == is_met


def random_workload(rng):
    """Returns a workload for six cores, so short that seeds differ and a kind may have no turn."""
    workload = dict(
        turns=rng.choice([4, 20, 60, 60]),
        hold_ns=100,
        think_ns=rng.choice([0, 150, 600]),
        patience_ns=rng.choice([None, None, 700]),
        data=[{"lines": rng.choice([3, 8, 20, 1000]), "touched": 3}],
    )
    cores, kind_count = rng.sample(range(6), 6), rng.randint(0, 3)
    for index in range(kind_count):
        choices = {
            "think_ns": rng.choice([0, 2000]),
            "wait_ns": rng.randint(300, 3000),
            "data": [{"read": rng.randint(0, 2), "write": rng.randint(0, 1)}],
        }
        own = {key: value for key, value in choices.items() if rng.random() < 0.4}
        kind = {"name": "zyx"[index], "cores": cores[index::kind_count], **own}
        workload.setdefault("kinds", []).append(kind)
    return workload


def check_random_searches():
    rng, outcomes = random.Random(1), set()
    settings = [Setting(), Setting((2,)), Setting((16,))]
    for _ in range(30):
        seed, count = rng.choice([-2, 1, 998]), rng.randint(1, 4)
        target = rng.randint(300, 2500), rng.choice([50, 90, 100])
        description = describe(3, **random_workload(rng), seed=seed)
        records = {setting: check_seeds(description, setting, count) for setting in settings}
        flags = "--try-limits", "2,16", "--no-passive", "--seeds", count
        best, _ = check_tune(description, records, *target, *flags)
        outcomes.add("missed" if best is None else "met")
    assert outcomes == {"met", "missed"}


def check_most_seeds():
    """Ends on the largest seed. Each trial is too short for every kind to have a turn."""
    kinds = [{"name": f"k{core}", "cores": [core], "hold_ns": 10**9 - core} for core in range(4)]
    data = [{"lines": 2, "touched": 1}]
    workload = dict(turns=2, hold_ns=0, think_ns=10**9, data=data, kinds=kinds, seed=2**63 - 100)
    check_seeds(describe(2, **workload), Setting(), 100)


def check_largest_machine():
    data = [{"lines": 8, "touched": 4}]
    description = describe(128, turns=500, hold_ns=100, think_ns=50, data=data, seed=-(2**63))
    check_seeds(description, Setting((8,), active=2, rotate=16), 3)


check_default_search()
check_random_searches()
check_most_seeds()
check_largest_machine()
