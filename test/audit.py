#!/usr/bin/env python3
"""Runs the built program on real threads, and checks its traces against the lock's rules.

Everything here is worked out again from the spec's words and the description. model.py checks each
run's costs and its report.
"""
import bisect
import itertools
import math
import os
import random

from model import addresses_of, check_run, check_tune, cost_of, kinds_by_core, run_default_grid
from workbench import Setting, describe


def check_fairness(turns, addresses, limits, rotate):
    """Checks who went ahead of each thread, between its last joining the queue and its turn."""
    groups = [address[: len(limits)] for address in addresses]
    size = groups.count(groups[0])
    most_neighbors = size - 1 if rotate is None else size * (rotate + 1)
    levels = [[len(os.path.commonprefix([a, b])) for b in groups] for a in groups]
    began = [turn["began_ns"] for turn in turns]
    for index, waiter in enumerate(turns):
        neighbors, runs = 0, [{} for _ in limits]
        for at in range(bisect.bisect_right(began, waiter["queued_ns"]), index):
            core = turns[at]["core"]
            level = levels[waiter["core"]][core]
            for siblings in runs[:level]:
                siblings.clear()
            if level == len(limits):
                neighbors += 1
                assert neighbors <= most_neighbors, waiter
            else:
                # Until the waiter's group has a turn, each sibling gets one run, within its limit.
                run = runs[level].setdefault(groups[core][level], [])
                run.append(at)
                assert at - run[0] + 1 == len(run) <= limits[level], (waiter, run)


def check_lines(turns, regions, kinds):
    """Checks that each turn reads and then writes a run of lines in each region, from any start."""
    base = 0
    for index, region in enumerate(regions):
        size, starts = region["lines"], []
        for turn in turns:
            access = kinds[turn["core"]]["data"][index]
            reads = [line - base for line in turn["reads"] if base <= line < base + size]
            writes = [line - base for line in turn["lines"] if base <= line < base + size]
            assert (len(reads), len(writes)) == (access.get("read", 0), access.get("write", 0)), turn
            run = reads + writes
            assert run == [(run[0] + offset) % size for offset in range(len(run))], turn
            starts += run[:1]
        assert len(set(starts)) == size or len(starts) < 50 * size, region
        base += size
    assert all(line < base for turn in turns for line in turn["reads"] + turn["lines"])


def check_timing(turns, kinds):
    """Checks that all of each thread's time went on pauses, attempts and turns."""
    ended, pauses_by_mean = {}, {}
    for turn in turns:
        kind = kinds[turn["core"]]
        think, patience = kind["think_ns"], kind.get("patience_ns")
        pauses_by_mean.setdefault(think, []).append(turn["asked_ns"] - ended.get(turn["core"], 0))
        ended[turn["core"]] = turn["ended_ns"]
        timeouts, retrying = turn["timeouts"], turn["queued_ns"] - turn["asked_ns"]
        if patience is None:
            assert timeouts == retrying == 0, turn
        else:
            assert timeouts * patience <= retrying <= timeouts * (patience + 2 * think), turn
            assert turn["began_ns"] - turn["queued_ns"] <= patience, turn

    for think, pauses in pauses_by_mean.items():
        assert 0 <= min(pauses) and max(pauses) <= 2 * think

        # A run repeats exactly, so this can't fail by chance.
        if len(pauses) >= 500:
            assert 0.9 * think <= sum(pauses) / len(pauses) <= 1.1 * think


def check_limits(turns, addresses, limits):
    """Checks that a group only went past its limit while nobody outside it waited."""
    for level, limit in enumerate(limits):
        groups = [addresses[turn["core"]][: level + 1] for turn in turns]
        streaks = [list(run) for _, run in itertools.groupby(range(len(turns)), groups.__getitem__)]
        for streak in (streak for streak in streaks if len(streak) > limit):
            began = turns[streak[-1]]["began_ns"]
            later = turns[streak[-1] + 1 :]
            outsiders = (t for t in later if addresses[t["core"]][: level + 1] != groups[streak[0]])
            assert all(t["queued_ns"] >= began for t in outsiders), (level, streak)


def audit(description, setting, turns):
    for turn, following in zip(turns, turns[1:]):
        assert following["began_ns"] == max(turn["ended_ns"], following["queued_ns"]), following

    addresses, kinds = addresses_of(description), kinds_by_core(description)
    check_limits(turns, addresses, setting.limits)
    check_fairness(turns, addresses, setting.limits, setting.rotate)
    check_lines(turns, description["workload"]["data"], kinds)
    check_timing(turns, kinds)


def audit_run(description, setting):
    turns = check_run(description, setting).turns
    audit(description, setting, turns)
    return turns


def check_random_runs():
    rng = random.Random(1)
    for _ in range(60):
        counts = [rng.randint(1, 3) for _ in range(rng.randint(1, 4))]
        description = describe(
            counts,
            turns=rng.choice([1, 600, 600]),
            hold_ns=rng.choice([0, 50, 100]),
            think_ns=rng.choice([0, 100, 5000]),
            patience_ns=rng.choice([None, 200, 3000]),
            data=[{"lines": 1, "touched": 1}, {"lines": 9, "touched": 3}][: rng.randint(0, 2)],
        )
        limits = [rng.choice([1, 2, 5, 20]) for _ in counts[1:]]
        audit_run(description, Setting(limits, *rng.choice([(), (1, 3)])))


def random_kinds(rng, core_count, regions):
    """Shares most of the cores among a few kinds, which each replace some of the workload's values."""
    cores = rng.sample(range(core_count), rng.randint((core_count + 1) // 2, core_count))
    kind_count, kinds = min(len(cores), rng.randint(1, 4)), []
    for index in range(kind_count):
        data = []
        for region in regions:
            read = rng.randint(0, region["lines"])
            data.append({"read": read, "write": rng.choice([0, region["lines"] - read])})
        choices = {
            "hold_ns": rng.choice([0, 30, 400]),
            "think_ns": rng.choice([0, 70, 9000]),
            "patience_ns": rng.choice([500, 2000]),
            "data": data,
        }
        own = {key: value for key, value in choices.items() if rng.random() < 0.7}
        kinds.append({"name": "zyxw"[index], "cores": cores[index::kind_count], **own})
    return kinds


def check_random_runs_with_kinds():
    rng = random.Random(2)
    data = [{"lines": 1, "touched": 1}, {"lines": 9, "touched": 3}]
    for _ in range(40):
        counts = [rng.randint(1, 3) for _ in range(rng.randint(1, 4))]
        description = describe(
            counts,
            turns=rng.choice([2, 600, 600]),
            hold_ns=100,
            think_ns=rng.choice([0, 100]),
            patience_ns=rng.choice([None, 3000]),
            data=data,
            kinds=random_kinds(rng, math.prod(counts), data),
        )
        limits = [rng.choice([1, 2, 5, 20]) for _ in counts[1:]]
        audit_run(description, Setting(limits, *rng.choice([(), (1, 3)])))


def is_anyone_overtaken(turns, group_size):
    """Whether a thread had its turn after a neighbor that joined the queue later."""
    joins = {}
    for turn in turns:
        joins.setdefault(turn["core"] // group_size, []).append(turn["queued_ns"])
    return any(times != sorted(times) for times in joins.values())


def check_crowded_runs():
    shapes = [([32], []), ([6, 8], [4]), ([4, 3, 5], [6, 2])]
    for (counts, limits), patience_ns in itertools.product(shapes, [None, 4000]):
        description = describe(
            counts, turns=1500, hold_ns=100, think_ns=50, patience_ns=patience_ns, data=[]
        )
        turns = audit_run(description, Setting(limits))
        assert not is_anyone_overtaken(turns, counts[-1])
        turns = audit_run(description, Setting(limits, active=2, rotate=3))
        assert is_anyone_overtaken(turns, counts[-1]), "nobody was sidelined"


def check_largest_machine():
    data = [{"lines": 2**32, "touched": 2}, {"lines": 8, "touched": 4}]
    description = describe([4, 8, 8], turns=20000, hold_ns=10**9, think_ns=10**9, data=data)
    audit_run(description, Setting([64, 16], active=4, rotate=16))


def check_most_kinds():
    readers = [{"name": f"r{core}", "cores": [core], "data": [{"read": 8}]} for core in range(255)]
    description = describe(
        [4, 8, 8],
        turns=2000,
        hold_ns=10**9,
        think_ns=10**9,
        data=[{"lines": 8, "touched": 4}],
        kinds=readers + [{"name": "writer", "cores": [255]}],
    )
    audit_run(description, Setting([64, 16], active=4, rotate=16))


def check_recommendations():
    data = [{"lines": 12, "touched": 4}]
    description = describe([2, 2, 4], turns=2000, hold_ns=100, think_ns=200, data=data)
    records = run_default_grid(description)
    best, _ = check_tune(description, records, 6000, 99)
    assert best is None

    costs = []
    for wait_ns in (10000, 25000, 100000):
        best, _ = check_tune(description, records, wait_ns, 99)
        audit(description, best, records[best][0].turns)
        costs.append(cost_of(records[best]))

    assert costs[0] > costs[1] > costs[2], "a looser target should save more"


check_random_runs()
check_random_runs_with_kinds()
check_crowded_runs()
check_recommendations()
check_largest_machine()
check_most_kinds()
