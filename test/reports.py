#!/usr/bin/env python3
"""Checks the built program's whole reports, of `run` and of `tune`, against the model in model.py."""
import contextlib
import os
import random

from model import check_seeds, check_tune, cost_of, default_grid, run_default_grid, total, turns_in
from workbench import Setting, describe, nearby


def two_sockets(width, **workload):
    return describe([2, width], prices=[100, 10], **workload)


def check_default_search():
    kinds = [
        {"name": "update", "cores": [0, 1, 4], "hold_ns": 250, "patience_ns": 900},
        {"name": "lookup", "cores": [2, 3, 5, 6], "data": [{"read": 4}]},
        {"name": "net", "cores": [7], "think_ns": 700, "wait_ns": 6000},
    ]
    data = [{"lines": 12, "touched": 4}]
    workload = dict(turns=150, hold_ns=100, think_ns=100, data=data, kinds=kinds, seed=-2)
    description = two_sockets(4, **workload)
    records = {setting: check_seeds(description, setting, 5) for setting in default_grid(description)}
    for wait_ns, is_met in [(20000, True), (100, False)]:
        best, _ = check_tune(description, records, wait_ns, 90, "--seeds", 5)
        assert (best is not None) == is_met


def random_workload(rng):
    """Returns a workload for six cores, so short that seeds differ and a kind may have no turn."""
    workload = dict(
        turns=rng.choice([4, 20, 60, 60]),
        hold_ns=100,
        think_ns=rng.choice([0, 150, 600]),
        patience_ns=rng.choice([None, None, 700]),
        data=[{"lines": rng.choice([3, 8, 20, 1000]), "touched": 3}],
    )
    cores, kind_count = rng.sample(range(6), 6), rng.randint(0, 3)
    for index in range(kind_count):
        choices = {
            "think_ns": rng.choice([0, 2000]),
            "wait_ns": rng.randint(300, 3000),
            "data": [{"read": rng.randint(0, 2), "write": rng.randint(0, 1)}],
        }
        own = {key: value for key, value in choices.items() if rng.random() < 0.4}
        kind = {"name": "zyx"[index], "cores": cores[index::kind_count], **own}
        workload.setdefault("kinds", []).append(kind)
    return workload


def check_random_searches():
    rng, outcomes = random.Random(1), set()
    settings = [Setting(), Setting((2,)), Setting((16,))]
    for _ in range(30):
        seed, count = rng.choice([-2, 1, 998]), rng.randint(1, 4)
        target = rng.randint(300, 2500), rng.choice([50, 90, 100])
        description = two_sockets(3, **random_workload(rng), seed=seed)
        records = {setting: check_seeds(description, setting, count) for setting in settings}
        flags = "--try-limits", "2,16", "--no-passive", "--seeds", count
        best, _ = check_tune(description, records, *target, *flags)
        outcomes.add("missed" if best is None else "met")
    assert outcomes == {"met", "missed"}


def check_most_seeds():
    """Ends on the largest seed. Each trial is too short for every kind to have a turn."""
    kinds = [{"name": f"k{core}", "cores": [core], "hold_ns": 10**9 - core} for core in range(4)]
    data = [{"lines": 2, "touched": 1}]
    workload = dict(turns=2, hold_ns=0, think_ns=10**9, data=data, kinds=kinds, seed=2**63 - 100)
    check_seeds(two_sockets(2, **workload), Setting(), 100)


def check_largest_machine():
    data = [{"lines": 8, "touched": 4}]
    description = two_sockets(128, turns=500, hold_ns=100, think_ns=50, data=data, seed=-(2**63))
    check_seeds(description, Setting((8,), active=2, rotate=16), 3)


@contextlib.contextmanager
def one_processor():
    processors = os.sched_getaffinity(0)
    os.sched_setaffinity(0, [min(processors)])
    yield
    os.sched_setaffinity(0, processors)


def check_repeats(**workload):
    """Checks that a search comes out the same on one processor, and each row when it's run alone."""
    description = describe([2, 4], turns=500, **workload)
    records = run_default_grid(description)
    for setting, trials in records.items():
        assert (total(turns_in(trials), "timeouts") > 0) == ("patience_ns" in workload), setting

    _, output = check_tune(description, records, 10**6, 100)
    with one_processor():
        assert nearby("tune", description, "--wait-ns", 10**6, is_traced=True) == output, workload


def check_repeats_with_ties():
    data = [{"lines": 12, "touched": 4}]
    check_repeats(hold_ns=100, think_ns=0, data=data)
    check_repeats(hold_ns=100, think_ns=0, patience_ns=700, data=data)
    check_repeats(hold_ns=2, think_ns=1, patience_ns=4, data=[])

    # A line's first touch is free, so many of these turns take no time.
    check_repeats(hold_ns=0, think_ns=0, patience_ns=150, data=[{"lines": 300, "touched": 1}])


def check_lone_thread():
    """Checks a search in which one thread is alone on its socket, so that loose limits starve it."""
    kinds = [
        {"name": "update", "cores": [0, 1, 2], "patience_ns": 2000},
        {"name": "lookup", "cores": [3, 4, 5, 6, 7], "data": [{"read": 4}]},
        {"name": "alone", "cores": [8], "wait_ns": 6000},
    ]
    data = [{"lines": 12, "touched": 4}]
    description = describe([2, 8], turns=1000, hold_ns=100, think_ns=0, data=data, kinds=kinds)
    records = run_default_grid(description)
    best, output = check_tune(description, records, 20000, 95)
    with one_processor():
        assert check_tune(description, records, 20000, 95) == (best, output)

    cheapest = min(map(cost_of, records.values()))
    assert cheapest < cost_of(records[best]), "the lone thread's target ruled nothing out"


check_default_search()
check_random_searches()
check_most_seeds()
check_largest_machine()
check_repeats_with_ties()
check_lone_thread()
