// Percentiles of a trial's waits.
import ./journal { Turn }

pub type Percent = Decimal(3)
pub type Percentile = Percent where 0 < it <= 100

pub const whole: Percent = 100

pub type Waits { sorted_ns: List<Int> } where sorted_ns.size > 0

pub fn Waits.of(turns: [Turn]) -> Waits {
  require turns.size > 0

  var sorted_ns = turns.map(turn => turn.wait_ns())
  sorted_ns.sort_by_int(wait => wait)
  Waits { sorted_ns }
}

// Returns the shortest time that at least this share of the waits didn't exceed.
pub fn Waits.at(self, percentile: Percentile) -> Int {
  rank = (@sorted_ns.size * percentile.units).ceil_div(whole.units)
  @sorted_ns[rank - 1]
}
