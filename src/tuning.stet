// Which settings to try, and which of their trials to recommend.
import ./hierarchy { Core, max_cores }
import ./journal { Turn }
import ./policy { Policy }
import ./trial { Trial }
import ./wait_list { Count, Sidelining }
import ./waits { Percentile, Waits, whole }

// At least `percentile` percent of the turns have to begin within `wait_ns` of being asked for.
pub data Target { wait_ns: Size, percentile: Percentile }

pub fn Target.is_met_by(self, turns: [Turn]) -> Bool {
  // A trial fails only if more of its waits were too long than the percentile leaves room for.
  claim result
    == (turns.count(turn => turn.began_ns - turn.request.asked_ns > @wait_ns) * 100_000
      <= turns.size * (100_000 - @percentile.units))

  on_time = turns.count(turn => turn.wait_ns() <= @wait_ns)
  on_time * whole.units >= turns.size * @percentile.units
}

// Returns the wait at the target's percentile, which is what a report shows beside the verdict.
pub fn Target.measure(self, turns: [Turn]) -> Int {
  require turns.size > 0
  claim (result <= @wait_ns) == @is_met_by(turns)

  waits =
    Waits.of(turns, List<Core>.filled_by(max_cores, core => core)) else panic("there is a turn")
  waits.at(@percentile)
}

// What's kept of each trial. `wait_ns` is its wait at the target's percentile.
pub data Summary {
  policy: Policy,
  moves: List<Int>,
  cost_ns: Int,
  timeouts: Int,
  wait_ns: Int,
  is_on_target: Bool,
}

// The trials so far. Only the best keeps its whole record, so memory doesn't grow with the search.
pub type Search {
  pub readonly target: Target,
  pub readonly summaries: List<Summary> = [],
  pub readonly best: Trial? = none,
}
  // The recommended trial met the target, going by its own recorded turns.
  claim if @best is some(trial) {
    trial.journal.turns.count(turn => turn.began_ns - turn.request.asked_ns <= @target.wait_ns)
        * 100_000
      >= trial.journal.turns.size * @target.percentile.units
  }

  // Each verdict agrees with the wait that's kept beside it.
  claim every summary in @summaries { summary.is_on_target == (summary.wait_ns <= @target.wait_ns) }

  // There's a recommendation if any trial met the target, and none that did cost less.
  claim every summary in @summaries {
    if summary.is_on_target {
      @best is some(trial) and trial.journal.caches.cost_ns <= summary.cost_ns
    }
  }

pub fn Search.new(target: Target) -> Search { Search { target } }

// Of two trials that cost the same, the earlier is kept.
pub fn Search.add(edit self, take trial: Trial) {
  require trial.journal.turns.size > 0
  claim @target == old @target
  claim @summaries.size == (old @summaries).size + 1 and (old @summaries).is_prefix_of(@summaries)
  claim @summaries.last() is some(summary)
    and summary.policy == (old trial).policy
    and summary.cost_ns == (old trial).journal.caches.cost_ns
    and summary.moves == (old trial).journal.caches.moves
    and summary.wait_ns == @target.measure((old trial).journal.turns)
    and summary.is_on_target == @target.is_met_by((old trial).journal.turns)
  claim identical(@best, old @best) or identical(@best, some(old trial))

  summary = summarize(trial, @target)
  is_cheaper = if @best is some(best) {
    summary.cost_ns < best.journal.caches.cost_ns
  } else {
    true
  }

  if summary.is_on_target and is_cheaper { @best = trial }
  @summaries.push(summary)
}

fn summarize(trial: Trial, target: Target) -> Summary {
  journal = trial.journal
  Summary {
    policy: trial.policy,
    moves: journal.caches.moves,
    cost_ns: journal.caches.cost_ns,
    timeouts: journal.timeouts(),
    wait_ns: target.measure(journal.turns),
    is_on_target: target.is_met_by(journal.turns),
  }
}

// The values to try for each knob.
pub data Grid { limits: List<Count>, active: List<Count>, rotate: List<Count> }

// Starts with the plain queue, which the others are compared with, and goes on to looser limits.
pub fn Grid.policies(self, group_levels: Size) -> List<Policy> {
  var sidelinings: List<Sidelining?> = [none]
  for active in distinct(@active) {
    for rotate in distinct(@rotate) { sidelinings.push(Sidelining { active, rotate }) }
  }

  var choices: List<List<Count>> = [[]]
  if group_levels > 0 {
    choices.append(nested_limits(distinct(@limits), group_levels))
  }

  choices.flat_map(limits => sidelinings.map(sidelining => Policy { limits, sidelining }))
}

// A group's turns are also turns of the group around it, so a higher limit than that one's would
// seldom be reached, and isn't tried.
fn nested_limits(values: [Count], level_count: Size) -> List<List<Count>> {
  var choices: List<List<Count>> = [[]]
  for _ in 0..level_count {
    choices = choices.flat_map(outer => {
      values.filter(limit => outer.all(above => limit <= above)).map(limit => outer + [limit])
    })
  }

  choices
}

fn distinct(values: [Count]) -> List<Count> { Set.of(values).keys().sorted() }
