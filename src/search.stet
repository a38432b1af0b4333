// What `tune` keeps of the settings that it tries, and which of them it recommends.
import ./description { Kind }
import ./policy { Policy }
import ./series { Series, turns_of }
import ./target { Reading, Target, pooling_keeps_target }
import ./waits { Percentile }

// What's kept of each series. `turns`, `waits_ns` and `worst` have an item for each kind.
pub data Summary {
  policy: Policy,
  moves: List<Int>,
  cost_ns: Int,
  timeouts: Int,
  turns: List<Int>,
  waits_ns: List<Int?>,  // of all the trials together
  longest_ns: Int,
  worst: List<Reading>,
  first_miss: Size?,  // the position of the first trial in which any kind missed its target
}

// The setting that's recommended, with the records that its summary was made from.
pub data Best { summary: Summary, series: Series }

// The settings so far. Only the best keeps its records, so memory doesn't grow with the search.
pub type Search {
  pub readonly targets: List<Target>,
  pub readonly summaries: List<Summary> = [],
  pub readonly best: Best? = none,
}
  // The recommended setting met every kind's target in each trial, going by its recorded turns.
  claim if @best is some(best) {
    every one in best.series.trials {
      every target in @targets {
        own = one.journal.turns.filter(turn => target.cores.has(turn.request.core))
        on_time = own.count(turn => turn.began_ns - turn.request.asked_ns <= target.wait_ns)
        own.size > 0 and on_time * 100_000 >= own.size * target.percentile.units
      }
    }
  }

  // So it did in all of them together, which is the figure that's shown for it.
  claim if @best is some(best) {
    every target in @targets {
      own = turns_of(best.series.trials).filter(turn => target.cores.has(turn.request.core))
      on_time = own.count(turn => turn.began_ns - turn.request.asked_ns <= target.wait_ns)
      own.size > 0 and on_time * 100_000 >= own.size * target.percentile.units
    }
  }

  // Each verdict agrees with the worst waits that are kept beside it.
  claim every summary in @summaries {
    (summary.first_miss is none)
      == are_within(summary.worst.map(reading => reading.wait_ns), @targets)
  }

  // The cost that's shown for the recommended setting is that of its records.
  claim if @best is some(best) { best.summary.cost_ns == best.series.cost_ns() }

  // There's a recommendation if any setting met the target, and none that did cost less.
  claim every summary in @summaries {
    if summary.first_miss is none {
      @best is some(best) and best.series.cost_ns() <= summary.cost_ns
    }
  }

spec fn are_within(waits_ns: [Int?], targets: [Target]) -> Bool {
  waits_ns.size == targets.size
    and every index, target in targets { waits_ns[index] is some(wait) and wait <= target.wait_ns }
}

// `wait_ns` is for the kinds that have no target of their own.
pub fn Search.new(kinds: [Kind], wait_ns: Size, percentile: Percentile) -> Search {
  claim result.targets.size == kinds.size
  claim every index, target in result.targets {
    target.cores == kinds[index].cores
      and target.wait_ns == (kinds[index].wait_ns else wait_ns)
      and target.percentile == percentile
  }

  targets =
    kinds.map(kind => Target { cores: kind.cores, wait_ns: kind.wait_ns else wait_ns, percentile })
  Search { targets }
}

// Of two settings that cost the same, the earlier is kept.
pub fn Search.add(edit self, take series: Series) {
  claim @targets == old @targets
  claim @summaries.size == (old @summaries).size + 1 and (old @summaries).is_prefix_of(@summaries)
  claim @summaries.last() is some(summary)
    and summary.policy == (old series).policy()
    and summary.cost_ns == (old series).cost_ns()
    and summary.moves == (old series).moves()
    and summary.turns == (old series).tallies().map(tally => tally.turns)
    and summary.waits_ns == @targets.map(target => target.measure((old series).trials))
    and summary.longest_ns == (old series).longest_wait_ns()
    and summary.first_miss == (old series).trials.find_where(one => {
      not @targets.all(target => target.allows(one.journal.turns))
    })

  claim identical(@best, old @best)
    or (@best is some(best)
      and identical(best.series, old series)
      and best.summary == @summaries.last())

  summary = summarize(series, @targets)
  is_cheaper = if @best is some(best) { summary.cost_ns < best.summary.cost_ns } else { true }

  if summary.first_miss is none and is_cheaper {
    prove every target in @targets { target.allows(turns_of(series.trials)) } by {
      pooling_keeps_target(target, series.trials)
    }

    @best = Best { summary, series }
  }

  @summaries.push(summary)
}

// Returns the first setting whose greatest excess over a kind's target, in any trial, is least.
pub fn Search.closest(self) -> read Summary {
  @summaries.min_by(summary => greatest_excess_ns(summary, @targets))
    else panic("a search has a setting")
}

fn greatest_excess_ns(summary: Summary, targets: [Target]) -> Int {
  excesses_ns = List.filled_by(targets.size, kind => targets[kind].excess_ns(summary.worst[kind]))
  excesses_ns.max() else panic("a workload has a kind")
}

fn summarize(series: Series, targets: [Target]) -> Summary {
  readings = targets.map(target => target.readings_of(series))
  Summary {
    policy: series.policy(),
    moves: series.moves(),
    cost_ns: series.cost_ns(),
    timeouts: series.timeouts(),
    turns: series.tallies().map(tally => tally.turns),
    waits_ns: targets.map(target => target.measure(series.trials)),
    longest_ns: series.longest_wait_ns(),
    worst: List.filled_by(targets.size, kind => targets[kind].worst_of(readings[kind])),
    first_miss: first_miss(series, targets, readings),
  }
}

// `readings` has each target's readings of the series.
fn first_miss(series: Series, targets: [Target], readings: [List<Reading>]) -> Size? {
  proved require readings.size == targets.size
  proved require every own in readings { own.size == series.trials.size }
  proved require every kind, target in targets {
    every trial, one in series.trials {
      target.is_met_by(readings[kind][trial].wait_ns) == target.allows(one.journal.turns)
    }
  }

  claim result == series.trials.find_where(one => {
    not targets.all(target => target.allows(one.journal.turns))
  })

  for trial in 0..series.trials.size {
    invariant every one in series.trials[..trial] {
      targets.all(target => target.allows(one.journal.turns))
    }

    for kind, target in targets {
      invariant every met in targets[..kind] { met.allows(series.trials[trial].journal.turns) }

      if not target.is_met_by(readings[kind][trial].wait_ns) { return trial }
    }
  }

  none
}
