// One setting's trials, one for each seed, taken together.
import ./description { Description, SeedCount }
import ./journal { Tally, Turn }
import ./policy { Policy }
import ./trial { Trial }

pub data Series { trials: List<Trial> } where trials.size > 0

pub fn run(description: Description, policy: Policy, seeds: SeedCount) -> Series {
  var trials = List<Trial>()
  for offset in 0..seeds {
    trials.push(trial.run(description.with_seed(description.workload.seed + offset), policy))
  }

  Series { trials }
}

pub fn Series.policy(self) -> read Policy { @trials[0].policy }

// Only claims join the trials' turns, since a copy would take as much memory again.
pub spec fn turns_of(trials: [Trial]) -> [Turn] { trials.flat_map(one => one.journal.turns) }

pub fn Series.turn_count(self) -> Int { @trials.sum(one => one.journal.turns.size) }

pub fn Series.count(self, is_counted: fn(Turn) -> Bool) -> Int {
  @trials.sum(one => one.journal.turns.count(is_counted))
}

pub fn Series.elapsed_ns(self) -> Int { @trials.sum(one => one.journal.elapsed_ns()) }

pub fn Series.timeouts(self) -> Int { @trials.sum(one => one.journal.timeouts()) }

pub fn Series.cost_ns(self) -> Int { @trials.sum(one => one.journal.caches.cost_ns) }

// Returns an item for each level.
pub fn Series.moves(self) -> List<Int> {
  level_count = @trials[0].journal.caches.moves.size
  List.filled_by(level_count, level => @trials.sum(one => one.journal.caches.moves[level]))
}

// Returns an item for each kind.
pub fn Series.tallies(self) -> List<Tally> {
  by_trial = @trials.map(one => one.journal.tallies())
  List.filled_by(by_trial[0].size, kind => Tally {
    turns: by_trial.sum(tallies => tallies[kind].turns),
    timeouts: by_trial.sum(tallies => tallies[kind].timeouts),
    cost_ns: by_trial.sum(tallies => tallies[kind].cost_ns),
  })
}
