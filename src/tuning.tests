import ./description
import ./journal { Journal, Request }

const small: [u8] = embed "../examples/small.json"

// A made-up trial, which is known by its `name`. Each turn is a core and how long it waited.
fn trial_of(name: Count, turns: [(Int, Int)]) -> Trial {
  var journal = Journal.new(description.parse(small.replace(`"lines": 4`, `"lines": 2`)))
  for (core, wait) in turns {
    _ = journal.add_turn(Request { core, asked_ns: 5, queued_ns: 5, timeouts: 0 }, 5 + wait)
  }

  Trial { policy: Policy { limits: [name] }, journal }
}

fn recommended(wait_ns: Size, percentile: Percentile) -> Count? {
  var search = Search.new(Target { wait_ns, percentile })
  search.add(trial_of(1, [(0, 10), (6, 10)]))
  search.add(trial_of(2, [(0, 5), (1, 90)]))
  search.add(trial_of(3, [(0, 20), (3, 20)]))
  search.add(trial_of(4, [(3, 15), (0, 20)]))
  expect search.summaries.map(summary => summary.cost_ns) == [200, 20, 60, 60]
  (try search.best).policy.limits[0]
}

test recommended {
  9, 100    => none
  10, 100   => 1
  20, 100   => 3
  90, 100   => 2
  5, 50     => 2
  5, 50.001 => none
}

test "the wait that's shown agrees with the verdict" (
  first: u8,
  rest: List<u8>,
  wait_ns: u8,
  percentile: Percentile,
) {
  trial = trial_of(1, ([first] + rest).map(wait => (0, Int(wait))))
  summary = summarize(trial, Target { wait_ns, percentile })
  expect summary.is_on_target == (summary.wait_ns <= wait_ns)
  expect Target { wait_ns: summary.wait_ns, percentile }.is_met_by(trial.journal.turns)
}

test "the grid has the plain queue, and each nesting of limits, with and without passive lists" {
  grid = Grid { limits: [8, 2, 8], active: [3], rotate: [5] }
  policies = grid.policies(2)
  expect policies[0] == Policy {}
  expect policies.filter(policy => policy.sidelining is none).map(policy => policy.limits)
    == [[], [2, 2], [8, 2], [8, 8]]
  expect policies.size == 8 and policies[7].sidelining == Sidelining { active: 3, rotate: 5 }
  expect grid.policies(0).size == 2
}
