// A waiting target, and how a setting's trials measure up to it.
import ./hierarchy { Core }
import ./journal { Turn }
import ./series { Series, turns_of }
import ./trial { Trial }
import ./waits { Percentile, Waits, whole }

// One kind's target. In each trial, the threads on these cores have to get a turn, and at least
// `percentile` percent of their turns have to begin within `wait_ns` of being asked for.
pub data Target { cores: List<Core>, wait_ns: Size, percentile: Percentile }

// A kind misses only if it had no turn, or more of its waits were too long than the percentile
// leaves room for.
pub spec fn Target.allows(self, turns: [Turn]) -> Bool {
  own = turns.filter(turn => @cores.has(turn.request.core))
  own.size > 0
    and own.count(turn => turn.began_ns - turn.request.asked_ns > @wait_ns) * 100_000
      <= own.size * (100_000 - @percentile.units)
}

pub proof fn pooling_keeps_target(target: Target, trials: [Trial]) {
  require trials.size > 0, every one in trials { target.allows(one.journal.turns) }
  claim target.allows(turns_of(trials))

  earlier = trials[..trials.size - 1]
  prove turns_of(trials) == turns_of(earlier) + trials[trials.size - 1].journal.turns
  if earlier.size > 0 { pooling_keeps_target(target, earlier) }
}

// Returns the wait at the target's percentile in these trials together, which is what a report
// shows, or none if the kind had no turn.
pub fn Target.measure(self, trials: [Trial]) -> Int? {
  claim (result is some(wait) and wait <= @wait_ns) == @allows(turns_of(trials))

  waits = try Waits.of(trials, @cores)
  wait_ns = waits.at(@percentile)

  spec own = turns_of(trials).filter(turn => @cores.has(turn.request.core))
  spec on_time = waits.sorted_ns.count(wait => wait <= @wait_ns)
  prove own.size == waits.sorted_ns.size
  prove own.count(turn => turn.began_ns - turn.request.asked_ns > @wait_ns) == own.size - on_time
  prove (wait_ns <= @wait_ns)
    == ((own.size - on_time) * 100_000 <= own.size * (100_000 - @percentile.units))
  wait_ns
}

// A target's measure of one trial, which is known by its position in the series.
pub data Reading { trial: Size, wait_ns: Int? }

// Measures each trial by itself. Every verdict on a trial comes from these readings.
pub fn Target.readings_of(self, series: Series) -> List<Reading> {
  claim result.size == series.trials.size
  claim every trial, reading in result {
    reading.trial == trial
      and (reading.wait_ns is some(wait) and wait <= @wait_ns)
        == @allows(series.trials[trial].journal.turns)
  }

  readings = List.filled_by(series.trials.size, trial => {
    Reading { trial, wait_ns: @measure(series.trials[trial..trial + 1]) }
  })

  prove every trial, reading in readings {
    (reading.wait_ns is some(wait) and wait <= @wait_ns)
      == @allows(series.trials[trial].journal.turns)
  } by {
    prove turns_of(series.trials[trial..trial + 1]) == series.trials[trial].journal.turns
  }

  readings
}

pub fn Target.is_met_by(self, measured_ns: Int?) -> Bool {
  measured_ns is some(wait) and wait <= @wait_ns
}

// Returns the first reading in which the kind did worst.
pub fn Target.worst_of(self, readings: [Reading]) -> Reading {
  claim (result.wait_ns is some(wait) and wait <= @wait_ns)
    == every reading in readings { reading.wait_ns is some(wait) and wait <= @wait_ns }

  readings.max_by(reading => @excess_ns(reading)) else panic("a series has a trial")
}

// No wait comes near the largest Int, so that stands for the infinite excess of having no turn.
pub fn Target.excess_ns(self, reading: Reading) -> Int {
  wait_ns = reading.wait_ns else return Int.max_value()
  wait_ns - @wait_ns
}
