"""Works out every cell and line of `run`'s and `tune`'s reports from traces, and compares them.

It goes by the spec's words and the description, and shares nothing with the program.
"""
import itertools
import math
import os
from decimal import ROUND_HALF_UP, Decimal
from typing import NamedTuple

from workbench import Setting, nearby, read_report, read_trace

# Trials


class Trial(NamedTuple):
    seed: int
    trace: bytes
    turns: list
    moves: list  # for each level


def addresses_of(description):
    """Returns each core's position at every level."""
    return list(itertools.product(*(range(level["count"]) for level in description["machine"])))


def kinds_of(description):
    """Fills in the workload's values. If it lists no kinds, there's one, which has no name."""
    workload = description["workload"]
    writes = [{"write": region["touched"]} for region in workload["data"]]
    usual = {"cores": range(len(addresses_of(description))), **workload, "data": writes}
    return [{**usual, **kind} for kind in workload.get("kinds", [{}])]


def kinds_by_core(description):
    return {core: kind for kind in kinds_of(description) for core in kind["cores"]}


def crossings(turn, copies, addresses):
    """Yields the level of each move that the turn makes, and updates who has a copy of each line."""
    here = addresses[turn["core"]]
    for line in turn["reads"] + turn["lines"]:
        holders = copies.setdefault(line, set())
        levels = [len(os.path.commonprefix([here, there])) for there in holders - {here}]
        if line in turn["lines"]:
            holders.clear()
            if levels:
                yield min(levels)
        elif levels and here not in holders:
            yield max(levels)
        holders.add(here)


def replay(description, trace):
    """Checks each turn's kind and cost, gives it an `ended_ns`, and counts the moves."""
    levels, workload = description["machine"], description["workload"]
    addresses, kinds = addresses_of(description), kinds_by_core(description)
    turns, copies, moves = read_trace(trace), {}, [0] * len(levels)
    assert len(turns) == workload["turns"]
    for turn in turns:
        kind, cost = kinds[turn["core"]], 0
        for level in crossings(turn, copies, addresses):
            moves[level] += 1
            cost += levels[level]["transfer_ns"]
        assert turn.get("kind") == kind.get("name") and turn["transfer_ns"] == cost, turn
        turn["ended_ns"] = turn["began_ns"] + cost + kind["hold_ns"]
    return Trial(workload.get("seed", 1), trace, turns, moves)


# The figures of some trials together


def turns_in(trials, kind=None):
    turns = (turn for trial in trials for turn in trial.turns)
    return [turn for turn in turns if kind is None or turn.get("kind") == kind.get("name")]


def moves_in(trials):
    return [sum(counts) for counts in zip(*(trial.moves for trial in trials))]


def total(turns, column):
    return sum(turn[column] for turn in turns)


def cost_of(trials):
    return total(turns_in(trials), "transfer_ns")


def wait_at(turns, percentile):
    if not turns:
        return None
    waits = sorted(turn["began_ns"] - turn["asked_ns"] for turn in turns)
    return waits[-(-len(waits) * percentile // 100) - 1]


def cell(number):
    return "-" if number is None else f"{number:,}"


def seeds_heading(trials):
    heading = f"seeds {trials[0].seed} to {trials[-1].seed}, taken together"
    return [[[heading]]] if len(trials) > 1 else []


# The report of `run`


def run_report(description, setting, trials):
    turns, moves = turns_in(trials), moves_in(trials)
    elapsed = sum(trial.turns[-1]["ended_ns"] for trial in trials)
    median, p99, longest = (wait_at(turns, percentile) for percentile in (50, 99, 100))
    overall = [
        ["setting", setting.name()],
        ["threads", str(len(kinds_by_core(description)))],
        ["turns", f"{len(turns):,} in {elapsed:,} ns"],
        ["timeouts", cell(total(turns, "timeouts"))],
        ["wait ns", f"median {median:,}, p99 {p99:,}, longest {longest:,}"],
    ]

    transfers = [["moved to another", "lines", "ns each", "cost ns"]]
    for level, count in zip(description["machine"], moves):
        price = level["transfer_ns"]
        transfers.append([level["name"], cell(count), cell(price), cell(count * price)])
    transfers.append(["total", cell(sum(moves)), cell(cost_of(trials))])

    report = [*seeds_heading(trials), overall, transfers]
    if "kinds" in description["workload"]:
        report.append(kinds_table(description, trials))
    return report


def kinds_table(description, trials):
    rows = [["kind", "threads", "turns", "timeouts", "cost ns", "median ns", "p99 ns", "longest ns"]]
    for kind in kinds_of(description):
        own = turns_in(trials, kind)
        counts = len(kind["cores"]), len(own), total(own, "timeouts"), total(own, "transfer_ns")
        waits = (wait_at(own, percentile) for percentile in (50, 99, 100))
        rows.append([kind["name"], *map(cell, counts), *map(cell, waits)])
    return rows


def check_run(description, setting):
    """Checks one run's report against its trace, and returns the trial."""
    output = nearby("run", description, *setting.flags(), is_traced=True)
    trial = replay(description, output.trace)
    check_report(output, run_report(description, setting, [trial]), description)
    return trial


def check_seeds(description, setting, count):
    """Checks `run --seeds` against a separate run for each seed, and returns their trials."""
    workload = description["workload"]
    trials = [
        check_run({**description, "workload": {**workload, "seed": seed}}, setting)
        for seed in range(workload["seed"], workload["seed"] + count)
    ]
    output = nearby("run", description, *setting.flags(), "--seeds", count)
    check_report(output, run_report(description, setting, trials), description)
    return trials


def check_report(output, expected, description):
    assert read_report(output.report) == expected, (description, output.report, expected)


# The report of `tune`


def default_grid(description):
    """Returns the settings that `tune` tries by default, on a machine of two to four levels."""
    combinations = itertools.product([1, 4, 16, 64], repeat=len(description["machine"]) - 1)
    return [Setting(limits, *rule) for limits in [(), *combinations] for rule in [(), (2, 16)]]


def run_default_grid(description):
    """Checks a run of each setting that `tune` would try, and returns the records for `check_tune`."""
    return {setting: [check_run(description, setting)] for setting in default_grid(description)}


class Search:
    """`records` has each setting's trials from `run`, in the order that `tune` lists them."""

    def __init__(self, description, records, wait_ns, percentile):
        self.description, self.records, self.kinds = description, records, kinds_of(description)
        self.wait_ns, self.percentile = wait_ns, percentile
        self.plain = records[Setting()]

    def target(self, kind):
        return kind.get("wait_ns", self.wait_ns)

    def wait(self, kind, trials):
        return wait_at(turns_in(trials, kind), self.percentile)

    def excess(self, kind, trials):
        wait = self.wait(kind, trials)
        return math.inf if wait is None else wait - self.target(kind)

    def excesses(self, setting):
        """Returns the greatest excess of any kind in each trial, by its seed."""
        return {
            trial.seed: max(self.excess(kind, [trial]) for kind in self.kinds)
            for trial in self.records[setting]
        }

    def misses(self, setting):
        return [seed for seed, excess in self.excesses(setting).items() if excess > 0]

    def best(self):
        met = [setting for setting in self.records if not self.misses(setting)]
        return min(met, key=lambda setting: cost_of(self.records[setting]), default=None)

    def report(self):
        rows, best = [self.row(setting) for setting in self.records], self.best()
        table = [list(rows[0]), *(list(row.values()) for row in rows)]
        verdict = self.closest() if best is None else self.recommendation(best)
        return [*seeds_heading(self.plain), table, verdict]

    def row(self, setting):
        """Returns the setting's cells, by their headings."""
        trials, misses = self.records[setting], self.misses(setting)
        row = {"setting": setting.name()}
        for level, count in zip(self.description["machine"], moves_in(trials)):
            row[f"{level['name']} moves"] = cell(count)
        row["cost ns"] = cell(cost_of(trials))
        row["saved"] = self.saving(trials)
        row["timeouts"] = cell(total(turns_in(trials), "timeouts"))
        for kind in self.description["workload"].get("kinds", []):
            row[f"{kind['name']} turns"] = cell(len(turns_in(trials, kind)))
        for kind in self.kinds:
            row[f"{self.wait_name(kind)} ns"] = cell(self.wait(kind, trials))
        if self.percentile < 100:
            row["longest ns"] = cell(wait_at(turns_in(trials), 100))
        row["target"] = self.with_seed("missed", misses[0]) if misses else "met"
        return row

    def recommendation(self, best):
        trials = self.records[best]
        lines = [
            ["recommended", best.name()],
            ["cost", f"{cost_of(trials):,} ns, which saves {self.saving(trials)} of a plain queue's"],
            *(["waiting", self.waiting(kind, trials)] for kind in self.kinds),
        ]
        if self.percentile < 100:
            lines.append(["longest", f"{wait_at(turns_in(trials), 100):,} ns"])
        touches = [
            (trial.seed, line)
            for trial in trials
            for turn in trial.turns
            for line in turn["reads"] + turn["lines"]
        ]
        if len(set(touches)) * 10 > len(touches):
            cold = f"{len(set(touches)):,} of {len(touches):,} reads and writes"
            lines.append(["warning", f"{cold} were free first touches; try more turns"])
        return lines

    def closest(self):
        closest = min(self.records, key=lambda setting: max(self.excesses(setting).values()))
        lines = [["closest", closest.name()]]
        for kind in self.kinds:
            worst = max(self.records[closest], key=lambda trial: self.excess(kind, [trial]))
            lines.append(["waiting", self.with_seed(self.waiting(kind, [worst]), worst.seed)])
        return lines

    def saving(self, trials):
        plain = cost_of(self.plain)
        if plain == 0:
            return "none"
        percent = Decimal(100 * (plain - cost_of(trials)) / plain)
        return f"{percent.quantize(Decimal('0.1'), ROUND_HALF_UP)}%"

    def wait_name(self, kind):
        rank = "longest" if self.percentile == 100 else f"p{self.percentile}"
        return f"{kind['name']} {rank}" if "name" in kind else rank

    def waiting(self, kind, trials):
        wait = self.wait(kind, trials)
        if wait is None:
            return f"{kind['name']} had no turn"
        side = "within" if self.excess(kind, trials) <= 0 else "over"
        return f"{self.wait_name(kind)} {wait:,} ns, {side} {self.target(kind):,}"

    def with_seed(self, text, seed):
        return f"{text} (seed {seed})" if len(self.plain) > 1 else text


def check_tune(description, records, wait_ns, percentile, *flags):
    """Checks the report, the exit code and any trace, and returns the best setting and the output.

    `flags` have to name the grid and the seeds that `records` has.
    """
    search = Search(description, records, wait_ns, percentile)
    best, is_traced = search.best(), len(search.plain) == 1
    flags = ("--wait-ns", wait_ns, "--percentile", percentile, *flags)
    exit_code = 1 if best is None else 0
    output = nearby("tune", description, *flags, is_traced=is_traced, exit_code=exit_code)
    check_report(output, search.report(), description)
    if is_traced:
        assert output.trace == (None if best is None else records[best][0].trace), description
    return best, output
