// Percentiles of the waits in a setting's trials.
import ./hierarchy { Core }
import ./journal { Turn }
import ./series { turns_of }
import ./trial { Trial }

pub type Percent = Decimal(3)
pub type Percentile = Percent where 0 < it <= 100

pub const whole: Percent = 100

pub type Waits { pub readonly sorted_ns: List<Int> } where sorted_ns.size > 0
  claim every later in 0..@sorted_ns.size {
    every earlier in 0..later { @sorted_ns[earlier] <= @sorted_ns[later] }
  }

// Returns the waits of these cores' threads, or none if they had no turn.
pub fn Waits.of(trials: [Trial], cores: [Core]) -> Waits? {
  spec own = turns_of(trials).filter(turn => cores.has(turn.request.core))
  claim (result is none) == own.is_empty()
  claim if result is some(waits) {
    is_permutation(waits.sorted_ns, own.map(turn => turn.began_ns - turn.request.asked_ns))
      and every time: Int {
        waits.sorted_ns.count(wait => wait <= time)
          == own.count(turn => turn.began_ns - turn.request.asked_ns <= time)
      }
  }

  var sorted_ns = List<Int>()
  for index, trial in trials {
    invariant sorted_ns == waits_on(cores, turns_of(trials[..index]))

    spec earlier_ns = sorted_ns
    for at, turn in trial.journal.turns {
      invariant sorted_ns == earlier_ns + waits_on(cores, trial.journal.turns[..at])

      if cores.has(turn.request.core) { sorted_ns.push(turn.wait_ns()) }
    }
  }

  if sorted_ns.is_empty() { return none }
  sorted_ns.sort_by_int(wait => wait)
  Waits { sorted_ns }
}

spec fn waits_on(cores: [Core], turns: [Turn]) -> [Int] {
  turns
    .filter(turn => cores.has(turn.request.core))
    .map(turn => turn.began_ns - turn.request.asked_ns)
}

// Returns the shortest time that at least this share of the waits didn't exceed.
pub fn Waits.at(self, percentile: Percentile) -> Int {
  claim every time: Int {
    (result <= time)
      == (@sorted_ns.count(wait => wait <= time) * 100_000 >= @sorted_ns.size * percentile.units)
  }

  rank = (@sorted_ns.size * percentile.units).ceil_div(whole.units)

  @sorted_ns[rank - 1]
}
