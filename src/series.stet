// One setting's trials, one for each seed, taken together.
import ./caches { first_touches_in }
import ./description { Description, SeedCount }
import ./journal { Tally, Turn, is_tally_of }
import ./policy { Policy }
import ./trial { Trial }

pub data Series { trials: List<Trial> }
  where trials.size > 0 and every one in trials { one.journal.kinds == trials[0].journal.kinds }

pub fn run(description: Description, policy: Policy, seeds: SeedCount) -> Series {
  // The trials differ only in their seeds, which count up from the description's.
  claim before trial.run(given, setting) {
    setting == policy
      and given.workload.seed == description.workload.seed + trial.run.calls.size
      and given == description.with_seed(given.workload.seed)
  }

  // None is left out, or counted twice.
  claim trial.run.calls.size == seeds and result.trials.size == seeds
  claim every index, call in trial.run.calls { identical(result.trials[index], call.result) }
  claim result.policy() == policy

  var trials = List<Trial>()
  for offset in 0..seeds {
    trials.push(trial.run(description.with_seed(description.workload.seed + offset), policy))
  }

  Series { trials }
}

pub fn Series.policy(self) -> read Policy { @trials[0].policy }

// Only claims join the trials' turns, since a copy would take as much memory again.
pub spec fn turns_of(trials: [Trial]) -> [Turn] { trials.flat_map(one => one.journal.turns) }

pub fn Series.turn_count(self) -> Int {
  claim result == turns_of(@trials).size

  @trials.sum(one => one.journal.turns.size)
}

pub fn Series.longest_wait_ns(self) -> Int {
  claim every turn in turns_of(@trials) { turn.began_ns - turn.request.asked_ns <= result }
  claim result == 0
    or any turn in turns_of(@trials) { turn.began_ns - turn.request.asked_ns == result }

  var longest_ns = 0
  for one in @trials {
    for turn in one.journal.turns { longest_ns = max(longest_ns, turn.wait_ns()) }
  }

  longest_ns
}

pub fn Series.elapsed_ns(self) -> Int { @trials.sum(one => one.journal.elapsed_ns()) }

pub fn Series.timeouts(self) -> Int {
  claim result == turns_of(@trials).sum(turn => turn.request.timeouts)

  @trials.sum(one => one.journal.timeouts())
}

pub fn Series.cost_ns(self) -> Int {
  claim result == turns_of(@trials).sum(turn => turn.transfer_ns)

  @trials.sum(one => one.journal.caches.cost_ns)
}

pub fn Series.touch_count(self) -> Int { @trials.sum(one => one.journal.caches.touches.size) }

// Each trial starts with empty caches, so a line has a first touch in each trial that uses it.
pub fn Series.first_touch_count(self) -> Int {
  claim result == @trials.sum(one => first_touches_in(one.journal.caches.touches))

  @trials.sum(one => one.journal.caches.first_touch_count())
}

const max_first_touch_percent = 10

// Whether so many reads and writes were free first touches that the costs look too good.
pub fn Series.has_cold_caches(self) -> Bool {
  @first_touch_count() * 100 > @touch_count() * max_first_touch_percent
}

// Returns an item for each level.
pub fn Series.moves(self) -> List<Int> {
  claim result.size == @trials[0].journal.caches.hierarchy.spans.size
  claim every level, moved in result {
    moved == @trials.sum(one => one.journal.caches.moves.get(level) else 0)
  }

  level_count = @trials[0].journal.caches.moves.size
  List.filled_by(level_count, level => @trials.sum(one => one.journal.caches.moves[level]))
}

// Returns an item for each kind.
pub fn Series.tallies(self) -> List<Tally> {
  // Each kind is charged with its own threads' turns, from every trial.
  claim result.size == @trials[0].journal.kinds.size
  claim every index, tally in result {
    is_tally_of(tally, @trials[0].journal.kinds, index, turns_of(@trials))
  }

  // Nothing is left out, or counted twice.
  claim result.sum(tally => tally.turns) == @turn_count()
  claim result.sum(tally => tally.timeouts) == @timeouts()
  claim result.sum(tally => tally.cost_ns) == @cost_ns()

  kinds = @trials[0].journal.kinds
  var totals = List.filled(kinds.size, Tally {})
  for at, one in @trials {
    invariant totals.size == kinds.size
    invariant every index, total in totals {
      is_tally_of(total, kinds, index, turns_of(@trials[..at]))
    }

    invariant totals.sum(total => total.turns) == @trials[..at].sum(done => done.journal.turns.size)
    invariant totals.sum(total => total.timeouts)
      == turns_of(@trials[..at]).sum(turn => turn.request.timeouts)
    invariant totals.sum(total => total.cost_ns)
      == @trials[..at].sum(done => done.journal.caches.cost_ns)

    prove turns_of(@trials[..at + 1]) == turns_of(@trials[..at]) + one.journal.turns
    totals = add_by_kind(totals, one.journal.tallies())
  }

  totals
}

fn add_by_kind(a: [Tally], b: [Tally]) -> List<Tally> {
  require a.size == b.size
  claim result.sum(tally => tally.turns) == (a + b).sum(tally => tally.turns)
  claim result.sum(tally => tally.timeouts) == (a + b).sum(tally => tally.timeouts)
  claim result.sum(tally => tally.cost_ns) == (a + b).sum(tally => tally.cost_ns)

  var sums = List<Tally>()
  for kind in 0..a.size {
    sums.push(Tally {
      turns: a[kind].turns + b[kind].turns,
      timeouts: a[kind].timeouts + b[kind].timeouts,
      cost_ns: a[kind].cost_ns + b[kind].cost_ns,
    })
  }

  sums
}
