// Percentiles of a trial's waits.
import ./journal { Turn }

pub type Percent = Decimal(3)
pub type Percentile = Percent where 0 < it <= 100

pub const whole: Percent = 100

pub type Waits { pub readonly sorted_ns: List<Int> } where sorted_ns.size > 0
  claim every later in 0..@sorted_ns.size {
    every earlier in 0..later { @sorted_ns[earlier] <= @sorted_ns[later] }
  }

pub fn Waits.of(turns: [Turn]) -> Waits {
  require turns.size > 0
  claim is_permutation(result.sorted_ns, turns.map(turn => turn.began_ns - turn.request.asked_ns))

  var sorted_ns = turns.map(turn => turn.wait_ns())
  sorted_ns.sort_by_int(wait => wait)
  Waits { sorted_ns }
}

// Returns the shortest time that at least this share of the waits didn't exceed.
pub fn Waits.at(self, percentile: Percentile) -> Int {
  claim every time: Int {
    (result <= time)
      == (@sorted_ns.count(wait => wait <= time) * 100_000 >= @sorted_ns.size * percentile.units)
  }

  rank = (@sorted_ns.size * percentile.units).ceil_div(whole.units)

  @sorted_ns[rank - 1]
}
