// Trials that no threads ran, for the tests of what's worked out from them.
import ./description
import ./journal { Journal, Request }
import ./policy { Policy }
import ./series { Series }
import ./trial { Trial }
import ./wait_list { Count }

const small: [u8] = embed "../examples/small.json"

// The series is known by its `name`. Each turn of each trial is a core and how long it waited.
pub fn series_of(name: Count, trials: [List<(Int, Int)>]) -> Series {
  Series { trials: trials.map(turns => trial_of(name, turns)) }
}

fn trial_of(name: Count, turns: [(Int, Int)]) -> Trial {
  var journal = Journal.new(description.parse(small.replace(`"lines": 4`, `"lines": 2`)))
  for (core, wait) in turns {
    _ = journal.add_turn(Request { core, asked_ns: 5, queued_ns: 5, timeouts: 0 }, 5 + wait)
  }

  Trial { policy: Policy { limits: [name] }, journal }
}
