#!/usr/bin/env python3
"""Runs the built program on real threads, and checks its reports against its traces.

Everything here is worked out again from the spec's words and the description.
"""
import bisect
import contextlib
import csv
import itertools
import json
import math
import os
import random
import re
import subprocess


def nearby(*arguments):
    command = [os.environ["PROGRAM"], *map(str, arguments)]
    return subprocess.run(command, capture_output=True, text=True, timeout=600)


def numbers(text):
    return [int(word.replace(",", "")) for word in re.findall(r"(?<![\w-])\d[\d,]*", text)]


def describe(counts, **workload):
    levels = [
        {"name": "level_" + "abcd"[index], "count": count, "transfer_ns": 150 // (index + 1) ** 2}
        for index, count in enumerate(counts)
    ]
    description = {"machine": levels, "workload": workload}
    with open("machine.json", "w") as file:
        json.dump(description, file)
    return description


def kinds_by_core(workload, core_count):
    """Returns each thread's kind, with the workload's values filled in."""
    writes = [{"write": region["touched"]} for region in workload["data"]]
    usual = {"cores": range(core_count), **workload, "data": writes}
    kinds = [{**usual, **kind} for kind in workload.get("kinds", [{}])]
    return {core: kind for kind in kinds for core in kind["cores"]}


def read_trace():
    parsers = {"lines": numbers, "reads": numbers, "kind": str}
    with open("trace.csv") as file:
        return [
            {"reads": [], **{key: parsers.get(key, int)(value) for key, value in row.items()}}
            for row in csv.DictReader(file)
        ]


def wait_at(turns, percentile):
    waits = sorted(turn["began_ns"] - turn["asked_ns"] for turn in turns)
    return waits[-(-len(waits) * percentile // 100) - 1]


def check_fairness(turns, addresses, limits, rotate):
    """Checks who went ahead of each thread, between its last joining the queue and its turn."""
    groups = [address[: len(limits)] for address in addresses]
    size = groups.count(groups[0])
    most_neighbors = size - 1 if rotate is None else size * (rotate + 1)
    levels = [[len(os.path.commonprefix([a, b])) for b in groups] for a in groups]
    began = [turn["began_ns"] for turn in turns]
    for index, waiter in enumerate(turns):
        neighbors, runs = 0, [{} for _ in limits]
        for at in range(bisect.bisect_right(began, waiter["queued_ns"]), index):
            core = turns[at]["core"]
            level = levels[waiter["core"]][core]
            for siblings in runs[:level]:
                siblings.clear()
            if level == len(limits):
                neighbors += 1
                assert neighbors <= most_neighbors, waiter
            else:
                # Until the waiter's group has a turn, each sibling gets one run, within its limit.
                run = runs[level].setdefault(groups[core][level], [])
                run.append(at)
                assert at - run[0] + 1 == len(run) <= limits[level], (waiter, run)


def check_lines(turns, regions, kinds):
    """Checks that each turn reads and then writes a run of lines in each region, from any start."""
    base = 0
    for index, region in enumerate(regions):
        size, starts = region["lines"], []
        for turn in turns:
            access = kinds[turn["core"]]["data"][index]
            reads = [line - base for line in turn["reads"] if base <= line < base + size]
            writes = [line - base for line in turn["lines"] if base <= line < base + size]
            assert (len(reads), len(writes)) == (access.get("read", 0), access.get("write", 0)), turn
            run = reads + writes
            assert run == [(run[0] + offset) % size for offset in range(len(run))], turn
            starts += run[:1]
        assert len(set(starts)) == size or len(starts) < 50 * size, region
        base += size
    assert all(line < base for turn in turns for line in turn["reads"] + turn["lines"])


def check_timing(turns, kinds):
    """Checks that all of each thread's time went on pauses, attempts and turns."""
    ended, pauses_by_mean = {}, {}
    for turn in turns:
        kind = kinds[turn["core"]]
        think, patience = kind["think_ns"], kind.get("patience_ns")
        pauses_by_mean.setdefault(think, []).append(turn["asked_ns"] - ended.get(turn["core"], 0))
        ended[turn["core"]] = turn["ended_ns"]
        timeouts, retrying = turn["timeouts"], turn["queued_ns"] - turn["asked_ns"]
        if patience is None:
            assert timeouts == retrying == 0, turn
        else:
            assert timeouts * patience <= retrying <= timeouts * (patience + 2 * think), turn
            assert turn["began_ns"] - turn["queued_ns"] <= patience, turn

    for think, pauses in pauses_by_mean.items():
        assert 0 <= min(pauses) and max(pauses) <= 2 * think

        # A run repeats exactly, so this can't fail by chance.
        if len(pauses) >= 500:
            assert 0.9 * think <= sum(pauses) / len(pauses) <= 1.1 * think


def crossings(turn, copies, addresses):
    """Yields the level of each move that the turn makes, and updates who has a copy of each line."""
    here = addresses[turn["core"]]
    for line in turn["reads"] + turn["lines"]:
        holders = copies.setdefault(line, set())
        levels = [len(os.path.commonprefix([here, there])) for there in holders - {here}]
        if line in turn["lines"]:
            holders.clear()
            if levels:
                yield min(levels)
        elif levels and here not in holders:
            yield max(levels)
        holders.add(here)


def audit(description, limits, rotate):
    """Checks trace.csv, and returns the moves at each level, the cost, the waits and the turns."""
    levels, workload = description["machine"], description["workload"]
    addresses = list(itertools.product(*(range(level["count"]) for level in levels)))
    kinds, turns = kinds_by_core(workload, len(addresses)), read_trace()
    assert len(turns) == workload["turns"]
    for turn in turns:
        kind = kinds[turn["core"]]
        assert turn.get("kind") == kind.get("name"), turn
        turn["ended_ns"] = turn["began_ns"] + turn["transfer_ns"] + kind["hold_ns"]

    copies, moves, total = {}, [0] * len(levels), 0
    for turn in turns:
        cost = 0
        for level in crossings(turn, copies, addresses):
            moves[level] += 1
            cost += levels[level]["transfer_ns"]
        assert cost == turn["transfer_ns"], turn
        total += cost

    for turn, following in zip(turns, turns[1:]):
        assert following["began_ns"] == max(turn["ended_ns"], following["queued_ns"]), following

    for level, limit in enumerate(limits):
        groups = [addresses[turn["core"]][: level + 1] for turn in turns]
        streaks = [list(run) for _, run in itertools.groupby(range(len(turns)), groups.__getitem__)]
        for streak in (streak for streak in streaks if len(streak) > limit):
            began = turns[streak[-1]]["began_ns"]
            later = turns[streak[-1] + 1 :]
            outsiders = (t for t in later if addresses[t["core"]][: level + 1] != groups[streak[0]])
            assert all(t["queued_ns"] >= began for t in outsiders), (level, streak)

    check_fairness(turns, addresses, limits, rotate)
    check_lines(turns, workload["data"], kinds)
    check_timing(turns, kinds)
    return moves, total, sorted(turn["began_ns"] - turn["asked_ns"] for turn in turns), turns


def check_kinds_table(table, kinds, turns):
    for row, kind in zip(table.splitlines()[1:], kinds, strict=True):
        own = [turn for turn in turns if turn["kind"] == kind["name"]]
        totals = [sum(turn[key] for turn in own) for key in ("timeouts", "transfer_ns")]
        counts = [f"{number:,}" for number in [len(kind["cores"]), len(own), *totals]]
        waits = [f"{wait_at(own, percentile):,}" if own else "-" for percentile in (50, 99, 100)]
        assert row.split() == [kind["name"], *counts, *waits], row


def check_run(description, limits, active=None, rotate=None):
    flags = () if active is None else ("--active", active, "--rotate", rotate)
    if limits:
        flags += ("--limits", ",".join(map(str, limits)))
    result = nearby("run", "machine.json", "--trace", "trace.csv", *flags)
    assert result.returncode == 0, result.stderr
    moves, total, waits, turns = audit(description, limits, rotate)
    report = result.stdout
    if "kinds" in description["workload"]:
        report, table = report.rsplit("\n\n", 1)
        check_kinds_table(table, description["workload"]["kinds"], turns)
    lines = report.splitlines()
    assert numbers(lines[2]) == [len(turns), turns[-1]["ended_ns"]]
    assert numbers(lines[3]) == [sum(turn["timeouts"] for turn in turns)]
    prices = [level["transfer_ns"] for level in description["machine"]]
    assert [numbers(line) for line in lines[7:-1]] == [[n, p, n * p] for n, p in zip(moves, prices)]
    assert numbers(lines[-1]) == [sum(moves), total]
    assert numbers(lines[4]) == [waits[-(-len(waits) * p // 100) - 1] for p in (50, 99, 100)]


def check_random_runs():
    rng = random.Random(1)
    for _ in range(60):
        counts = [rng.randint(1, 3) for _ in range(rng.randint(1, 4))]
        description = describe(
            counts,
            turns=rng.choice([1, 600, 600]),
            hold_ns=rng.choice([0, 50, 100]),
            think_ns=rng.choice([0, 100, 5000]),
            patience_ns=rng.choice([None, 200, 3000]),
            data=[{"lines": 1, "touched": 1}, {"lines": 9, "touched": 3}][: rng.randint(0, 2)],
        )
        limits = [rng.choice([1, 2, 5, 20]) for _ in counts[1:]]
        check_run(description, limits, *rng.choice([(), (1, 3)]))


def random_kinds(rng, core_count, regions):
    """Shares most of the cores among a few kinds, which each replace some of the workload's values."""
    cores = rng.sample(range(core_count), rng.randint((core_count + 1) // 2, core_count))
    kind_count, kinds = min(len(cores), rng.randint(1, 4)), []
    for index in range(kind_count):
        data = []
        for region in regions:
            read = rng.randint(0, region["lines"])
            data.append({"read": read, "write": rng.choice([0, region["lines"] - read])})
        choices = {
            "hold_ns": rng.choice([0, 30, 400]),
            "think_ns": rng.choice([0, 70, 9000]),
            "patience_ns": rng.choice([500, 2000]),
            "data": data,
        }
        own = {key: value for key, value in choices.items() if rng.random() < 0.7}
        kinds.append({"name": "zyxw"[index], "cores": cores[index::kind_count], **own})
    return kinds


def check_random_runs_with_kinds():
    rng = random.Random(2)
    data = [{"lines": 1, "touched": 1}, {"lines": 9, "touched": 3}]
    for _ in range(40):
        counts = [rng.randint(1, 3) for _ in range(rng.randint(1, 4))]
        description = describe(
            counts,
            turns=rng.choice([2, 600, 600]),
            hold_ns=100,
            think_ns=rng.choice([0, 100]),
            patience_ns=rng.choice([None, 3000]),
            data=data,
            kinds=random_kinds(rng, math.prod(counts), data),
        )
        limits = [rng.choice([1, 2, 5, 20]) for _ in counts[1:]]
        check_run(description, limits, *rng.choice([(), (1, 3)]))


def is_anyone_overtaken(group_size):
    """Whether a thread in trace.csv had its turn after a neighbor that joined the queue later."""
    joins = {}
    with open("trace.csv") as file:
        for row in csv.DictReader(file):
            joins.setdefault(int(row["core"]) // group_size, []).append(int(row["queued_ns"]))
    return any(times != sorted(times) for times in joins.values())


def check_crowded_runs():
    shapes = [([32], []), ([6, 8], [4]), ([4, 3, 5], [6, 2])]
    for (counts, limits), patience_ns in itertools.product(shapes, [None, 4000]):
        description = describe(
            counts, turns=1500, hold_ns=100, think_ns=50, patience_ns=patience_ns, data=[]
        )
        check_run(description, limits)
        assert not is_anyone_overtaken(counts[-1])
        check_run(description, limits, active=2, rotate=3)
        assert is_anyone_overtaken(counts[-1]), "nobody was sidelined"


def check_largest_machine():
    data = [{"lines": 2**32, "touched": 2}, {"lines": 8, "touched": 4}]
    description = describe([4, 8, 8], turns=20000, hold_ns=10**9, think_ns=10**9, data=data)
    check_run(description, [64, 16], active=4, rotate=16)


def check_most_kinds():
    readers = [{"name": f"r{core}", "cores": [core], "data": [{"read": 8}]} for core in range(255)]
    description = describe(
        [4, 8, 8],
        turns=2000,
        hold_ns=10**9,
        think_ns=10**9,
        data=[{"lines": 8, "touched": 4}],
        kinds=readers + [{"name": "writer", "cores": [255]}],
    )
    check_run(description, [64, 16], active=4, rotate=16)


def check_tune():
    data = [{"lines": 12, "touched": 4}]
    description = describe([2, 2, 4], turns=2000, hold_ns=100, think_ns=200, data=data)
    result = nearby("tune", "machine.json", "--wait-ns", 6000, "--percentile", 99)
    assert result.returncode == 1 and "recommended" not in result.stdout, result.stdout

    costs = []
    for target in (10000, 25000, 100000):
        flags = ("--wait-ns", target, "--percentile", 99, "--trace", "trace.csv")
        result = nearby("tune", "machine.json", *flags)
        assert result.returncode == 0, result.stderr
        table, verdict = result.stdout.split("\n\n")
        setting, cost, waiting, longest = (line[13:] for line in verdict.splitlines())
        limits = re.match(r"--limits (\d+),(\d+)", setting).groups()
        rotate = 16 if "--rotate 16" in setting else None
        _, total, waits, _ = audit(description, [int(limit) for limit in limits], rotate)
        assert numbers(waiting) == [waits[1979], target] and waits[1979] <= target
        assert numbers(longest) == [waits[-1]]

        rows = [re.split(r"  +", row) for row in table.splitlines()[1:]]
        assert all((row[-1] == "met") == (numbers(row[7])[0] <= target) for row in rows)
        met = {row[0]: numbers(row[4])[0] for row in rows if row[-1] == "met"}
        assert numbers(cost)[0] == total == met[setting] == min(met.values())
        plain = next(numbers(row[4])[0] for row in rows if row[0] == "plain queue")
        for row in rows:
            assert row[5] == f"{1 - numbers(row[4])[0] / plain:.1%}", row
        assert f"saves {1 - total / plain:.1%} of" in cost
        costs.append(total)

    assert costs[0] > costs[1] > costs[2], "a looser target should save more"


def report_and_trace(*arguments):
    result = nearby(*arguments, "--trace", "trace.csv")
    assert result.returncode == 0, result.stderr
    with open("trace.csv", "rb") as file:
        return result.stdout, file.read()


@contextlib.contextmanager
def one_processor():
    processors = os.sched_getaffinity(0)
    os.sched_setaffinity(0, [min(processors)])
    yield
    os.sched_setaffinity(0, processors)


def check_repeats(**workload):
    """Checks that a search comes out the same on one processor, and each row when it's run alone."""
    describe([2, 4], turns=500, **workload)
    search = ("tune", "machine.json", "--wait-ns", 10**6)
    report, best_trace = report_and_trace(*search)
    with one_processor():
        assert report_and_trace(*search) == (report, best_trace), workload

    table, verdict = report.split("\n\n")
    for row in (re.split(r"  +", line) for line in table.splitlines()[1:]):
        flags = [] if row[0] == "plain queue" else row[0].split()
        alone, trace = report_and_trace("run", "machine.json", *flags)
        lines = [line.split() for line in alone.splitlines()]
        moves, cost, timeouts, longest = row[1:3], row[3], row[5], row[6]
        assert [line[1] for line in lines[7:-1]] == moves, (row, alone)
        assert [lines[-1][-1], lines[3][-1], lines[4][-1]] == [cost, timeouts, longest], (row, alone)
        assert (timeouts != "0") == ("patience_ns" in workload), row
        if row[0] == verdict.splitlines()[0][13:]:
            assert trace == best_trace, row


def check_repeats_with_ties():
    data = [{"lines": 12, "touched": 4}]
    check_repeats(hold_ns=100, think_ns=0, data=data)
    check_repeats(hold_ns=100, think_ns=0, patience_ns=700, data=data)
    check_repeats(hold_ns=2, think_ns=1, patience_ns=4, data=[])

    # A line's first touch is free, so many of these turns take no time.
    check_repeats(hold_ns=0, think_ns=0, patience_ns=150, data=[{"lines": 300, "touched": 1}])


def check_tune_with_kinds():
    """Checks a search in which one thread is alone on its socket, so that loose limits starve it."""
    kinds = [
        {"name": "update", "cores": [0, 1, 2], "patience_ns": 2000},
        {"name": "lookup", "cores": [3, 4, 5, 6, 7], "data": [{"read": 4}]},
        {"name": "alone", "cores": [8], "wait_ns": 6000},
    ]
    data = [{"lines": 12, "touched": 4}]
    describe([2, 8], turns=1000, hold_ns=100, think_ns=0, data=data, kinds=kinds)
    search = ("tune", "machine.json", "--wait-ns", 20000, "--percentile", 95)
    report, best_trace = report_and_trace(*search)
    with one_processor():
        assert report_and_trace(*search) == (report, best_trace)

    table, verdict = report.split("\n\n")
    costs, met = {}, {}
    for row in (re.split(r"  +", line) for line in table.splitlines()[1:]):
        flags = [] if row[0] == "plain queue" else row[0].split()
        _, trace = report_and_trace("run", "machine.json", *flags)
        turns = read_trace()
        by_kind = [[turn for turn in turns if turn["core"] in kind["cores"]] for kind in kinds]
        waits = [wait_at(own, 95) for own in by_kind]
        costs[row[0]] = sum(turn["transfer_ns"] for turn in turns)
        figures = [*map(len, by_kind), *waits, wait_at(turns, 100)]
        assert numbers(" ".join([row[3], *row[6:-1]])) == [costs[row[0]], *figures], row
        if all(wait <= kind.get("wait_ns", 20000) for wait, kind in zip(waits, kinds)):
            met[row[0]] = trace
        assert (row[-1] == "met") == (row[0] in met), row

    best = min(met, key=costs.get)
    assert verdict.splitlines()[0] == f"recommended  {best}" and met[best] == best_trace
    assert min(costs.values()) < costs[best], "the lone thread's target ruled nothing out"


check_random_runs()
check_random_runs_with_kinds()
check_crowded_runs()
check_tune()
check_repeats_with_ties()
check_tune_with_kinds()
check_largest_machine()
check_most_kinds()
