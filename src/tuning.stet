// Which settings to try, and which of them to recommend.
import ./description { Kind }
import ./hierarchy { Core }
import ./journal { Turn }
import ./policy { Policy }
import ./series { Series, turns_of }
import ./trial { Trial }
import ./wait_list { Count, Sidelining }
import ./waits { Percentile, Waits, whole }

// One kind's target. In each trial, the threads on these cores have to get a turn, and at least
// `percentile` percent of their turns have to begin within `wait_ns` of being asked for.
pub data Target { cores: List<Core>, wait_ns: Size, percentile: Percentile }

// A kind misses only if it had no turn, or more of its waits were too long than the percentile
// leaves room for.
spec fn Target.allows(self, turns: [Turn]) -> Bool {
  own = turns.filter(turn => @cores.has(turn.request.core))
  own.size > 0
    and own.count(turn => turn.began_ns - turn.request.asked_ns > @wait_ns) * 100_000
      <= own.size * (100_000 - @percentile.units)
}

proof fn pooling_keeps_target(target: Target, trials: [Trial]) {
  require trials.size > 0, every one in trials { target.allows(one.journal.turns) }
  claim target.allows(turns_of(trials))

  earlier = trials[..trials.size - 1]
  prove turns_of(trials) == turns_of(earlier) + trials[trials.size - 1].journal.turns
  if earlier.size > 0 { pooling_keeps_target(target, earlier) }
}

pub fn Target.is_met_by(self, trial: Trial) -> Bool {
  claim result == @allows(trial.journal.turns)

  turns = trial.journal.turns
  taken = turns.count(turn => @cores.has(turn.request.core))
  on_time = turns.count(turn => @cores.has(turn.request.core) and turn.wait_ns() <= @wait_ns)

  spec own = turns.filter(turn => @cores.has(turn.request.core))
  prove taken == own.size
  prove own.count(turn => turn.began_ns - turn.request.asked_ns > @wait_ns) == taken - on_time
  taken > 0 and on_time * whole.units >= taken * @percentile.units
}

// Returns the wait at the target's percentile in these trials together, which is what a report
// shows, or none if the kind had no turn.
pub fn Target.measure(self, trials: [Trial]) -> Int? {
  claim (result is some(wait) and wait <= @wait_ns) == @allows(turns_of(trials))

  waits = try Waits.of(trials, @cores)
  wait_ns = waits.at(@percentile)

  spec own = turns_of(trials).filter(turn => @cores.has(turn.request.core))
  spec on_time = waits.sorted_ns.count(wait => wait <= @wait_ns)
  prove own.size == waits.sorted_ns.size
  prove own.count(turn => turn.began_ns - turn.request.asked_ns > @wait_ns) == own.size - on_time
  prove (wait_ns <= @wait_ns)
    == ((own.size - on_time) * 100_000 <= own.size * (100_000 - @percentile.units))
  wait_ns
}

// A target's measure of one trial, which is known by its position in the series.
pub data Reading { trial: Size, wait_ns: Int? }

// Returns the first trial in which the kind did worst.
fn Target.worst_of(self, series: Series) -> Reading {
  claim (result.wait_ns is some(wait) and wait <= @wait_ns)
    == every one in series.trials { @allows(one.journal.turns) }

  readings = List.filled_by(series.trials.size, trial => {
    Reading { trial, wait_ns: @measure(series.trials[trial..trial + 1]) }
  })

  prove every trial, reading in readings {
    (reading.wait_ns is some(wait) and wait <= @wait_ns)
      == @allows(series.trials[trial].journal.turns)
  } by {
    prove turns_of(series.trials[trial..trial + 1]) == series.trials[trial].journal.turns
  }

  readings.max_by(reading => @excess_ns(reading)) else panic("a series has a trial")
}

// No wait comes near the largest Int, so that stands for the infinite excess of having no turn.
fn Target.excess_ns(self, reading: Reading) -> Int {
  wait_ns = reading.wait_ns else return Int.max_value()
  wait_ns - @wait_ns
}

// What's kept of each series. `turns`, `waits_ns` and `worst` have an item for each kind.
pub data Summary {
  policy: Policy,
  moves: List<Int>,
  cost_ns: Int,
  timeouts: Int,
  turns: List<Int>,
  waits_ns: List<Int?>,  // of all the trials together
  longest_ns: Int,
  worst: List<Reading>,
  first_miss: Size?,  // the position of the first trial in which any kind missed its target
}

// The setting that's recommended, with the records that its summary was made from.
pub data Best { summary: Summary, series: Series }

// The settings so far. Only the best keeps its records, so memory doesn't grow with the search.
pub type Search {
  pub readonly targets: List<Target>,
  pub readonly summaries: List<Summary> = [],
  pub readonly best: Best? = none,
}
  // The recommended setting met every kind's target in each trial, going by its recorded turns.
  claim if @best is some(best) {
    every one in best.series.trials {
      every target in @targets {
        own = one.journal.turns.filter(turn => target.cores.has(turn.request.core))
        on_time = own.count(turn => turn.began_ns - turn.request.asked_ns <= target.wait_ns)
        own.size > 0 and on_time * 100_000 >= own.size * target.percentile.units
      }
    }
  }

  // So it did in all of them together, which is the figure that's shown for it.
  claim if @best is some(best) {
    every target in @targets {
      own = turns_of(best.series.trials).filter(turn => target.cores.has(turn.request.core))
      on_time = own.count(turn => turn.began_ns - turn.request.asked_ns <= target.wait_ns)
      own.size > 0 and on_time * 100_000 >= own.size * target.percentile.units
    }
  }

  // Each verdict agrees with the worst waits that are kept beside it.
  claim every summary in @summaries {
    (summary.first_miss is none)
      == are_within(summary.worst.map(reading => reading.wait_ns), @targets)
  }

  // The cost that's shown for the recommended setting is that of its records.
  claim if @best is some(best) { best.summary.cost_ns == best.series.cost_ns() }

  // There's a recommendation if any setting met the target, and none that did cost less.
  claim every summary in @summaries {
    if summary.first_miss is none {
      @best is some(best) and best.series.cost_ns() <= summary.cost_ns
    }
  }

spec fn are_within(waits_ns: [Int?], targets: [Target]) -> Bool {
  waits_ns.size == targets.size
    and every index, target in targets { waits_ns[index] is some(wait) and wait <= target.wait_ns }
}

// `wait_ns` is for the kinds that have no target of their own.
pub fn Search.new(kinds: [Kind], wait_ns: Size, percentile: Percentile) -> Search {
  claim result.targets.size == kinds.size
  claim every index, target in result.targets {
    target.cores == kinds[index].cores
      and target.wait_ns == (kinds[index].wait_ns else wait_ns)
      and target.percentile == percentile
  }

  targets =
    kinds.map(kind => Target { cores: kind.cores, wait_ns: kind.wait_ns else wait_ns, percentile })
  Search { targets }
}

// Of two settings that cost the same, the earlier is kept.
pub fn Search.add(edit self, take series: Series) {
  claim @targets == old @targets
  claim @summaries.size == (old @summaries).size + 1 and (old @summaries).is_prefix_of(@summaries)
  claim @summaries.last() is some(summary)
    and summary.policy == (old series).policy()
    and summary.cost_ns == (old series).cost_ns()
    and summary.moves == (old series).moves()
    and summary.turns == (old series).tallies().map(tally => tally.turns)
    and summary.waits_ns == @targets.map(target => target.measure((old series).trials))
    and summary.longest_ns == (old series).longest_wait_ns()
    and summary.first_miss == (old series).trials.find_where(one => {
      not @targets.all(target => target.allows(one.journal.turns))
    })

  claim identical(@best, old @best)
    or (@best is some(best)
      and identical(best.series, old series)
      and best.summary == @summaries.last())

  summary = summarize(series, @targets)
  is_cheaper = if @best is some(best) { summary.cost_ns < best.summary.cost_ns } else { true }

  if summary.first_miss is none and is_cheaper {
    prove every target in @targets { target.allows(turns_of(series.trials)) } by {
      pooling_keeps_target(target, series.trials)
    }

    @best = Best { summary, series }
  }

  @summaries.push(summary)
}

// Returns the first setting whose greatest excess over a kind's target, in any trial, is least.
pub fn Search.closest(self) -> read Summary {
  @summaries.min_by(summary => greatest_excess_ns(summary, @targets))
    else panic("a search has a trial")
}

fn greatest_excess_ns(summary: Summary, targets: [Target]) -> Int {
  var greatest = 0
  for index, target in targets {
    greatest = max(greatest, target.excess_ns(summary.worst[index]))
  }

  greatest
}

fn summarize(series: Series, targets: [Target]) -> Summary {
  Summary {
    policy: series.policy(),
    moves: series.moves(),
    cost_ns: series.cost_ns(),
    timeouts: series.timeouts(),
    turns: series.tallies().map(tally => tally.turns),
    waits_ns: targets.map(target => target.measure(series.trials)),
    longest_ns: series.longest_wait_ns(),
    worst: targets.map(target => target.worst_of(series)),
    first_miss: series.trials.find_where(one => not targets.all(target => target.is_met_by(one))),
  }
}

// The values to try for each knob.
pub data Grid { limits: List<Count>, active: List<Count>, rotate: List<Count> }

// Starts with the plain queue, which the others are compared with, and goes on to looser limits.
pub fn Grid.policies(self, group_levels: Size) -> List<Policy> {
  var sidelinings: List<Sidelining?> = [none]
  for active in distinct(@active) {
    for rotate in distinct(@rotate) { sidelinings.push(Sidelining { active, rotate }) }
  }

  var choices: List<List<Count>> = [[]]
  if group_levels > 0 {
    choices.append(limits_to_try(distinct(@limits), group_levels))
  }

  choices.flat_map(limits => sidelinings.map(sidelining => Policy { limits, sidelining }))
}

// A machine with more levels of groups than this has too many combinations of limits to try.
const max_fully_searched_levels = 3

// A group goes on past its limit while nobody outside it waits, so an inner limit above an outer
// one can be the cheapest. Those are only left out to save time.
fn limits_to_try(values: [Count], level_count: Size) -> List<List<Count>> {
  tries_all = level_count <= max_fully_searched_levels
  var choices: List<List<Count>> = [[]]
  for _ in 0..level_count {
    choices = choices.flat_map(outer => {
      values
        .filter(limit => tries_all or outer.all(above => limit <= above))
        .map(limit => outer + [limit])
    })
  }

  choices
}

fn distinct(values: [Count]) -> List<Count> { Set.of(values).keys().sorted() }
