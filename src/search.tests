import ./description
import ./made_up { series_of }
import ./wait_list { Count }

const small: [u8] = embed "../examples/small.json"

fn recommended(wait_ns: Size, percentile: Percentile) -> Count? {
  var search = Search.new(description.parse(small).kinds, wait_ns, percentile)
  search.add(series_of(1, [[(0, 10), (6, 10)]]))
  search.add(series_of(2, [[(0, 5), (1, 90)]]))
  search.add(series_of(3, [[(0, 20), (3, 20)]]))
  search.add(series_of(4, [[(3, 15), (0, 20)]]))
  expect search.summaries.map(summary => summary.cost_ns) == [200, 20, 60, 60]
  (try search.best).series.policy().limits[0]
}

test recommended {
  9, 100    => none
  10, 100   => 1
  20, 100   => 3
  90, 100   => 2
  5, 50     => 2
  5, 50.001 => none
}

// The program sorts the waits to judge them, so this counts them.
fn are_enough_within(waits: [Int], wait_ns: Int, percentile: Percentile) -> Bool {
  waits.count(wait => wait <= wait_ns) * 100_000 >= waits.size * percentile.units
}

test "the wait that's shown agrees with the verdict" (
  first: u8,
  rest: List<u8>,
  wait_ns: u8,
  percentile: Percentile,
) {
  waits = ([first] + rest).map(wait => Int(wait))
  series = series_of(1, [waits.map(wait => (0, wait))])
  summary = summarize(series, [Target { cores: [0], wait_ns, percentile }])
  shown_ns = summary.waits_ns[0] else panic("core 0 had a turn")
  expect (summary.first_miss is none) == (shown_ns <= wait_ns)
  expect (summary.first_miss is none) == are_enough_within(waits, wait_ns, percentile)
  expect are_enough_within(waits, shown_ns, percentile)
}

// Half of the waits on cores 0 and 1 have to be within 100 ns, and half of core 6's within 10.
fn search_of(trials: [List<(Int, Int)>]) -> Search {
  kinds = `"kinds": [{"name": "a", "cores": [0, 1]}, {"name": "b", "cores": [6], "wait_ns": 10}]`
  machine = description.parse(small.replace(`"cores": [0, 1, 2, 3, 6, 9]`, kinds))
  var search = Search.new(machine.kinds, 100, 50)
  for index, turns in trials { search.add(series_of(index + 1, [turns])) }
  search
}

test "other kinds' short waits don't hide one that's starved or shut out" {
  search = search_of([
    [(0, 1), (0, 1), (0, 1), (6, 11)],
    [(0, 1), (0, 1), (0, 1), (0, 1)],
    [(0, 100), (6, 10), (1, 500), (6, 500)],
  ])

  expect search.summaries.map(summary => summary.first_miss is none) == [false, false, true]
  expect search.best is some(best) and best.series.policy().limits == [3]
}

fn closest_of(first: List<(Int, Int)>, second: List<(Int, Int)>) -> Count {
  search_of([first, second]).closest().policy.limits[0]
}

test closest_of {
  [(0, 130), (6, 10)], [(0, 120), (6, 30)] => 2
  [(0, 100), (6, 40)], [(0, 129), (6, 0)]  => 2
  [(0, 130), (6, 39)], [(0, 0), (6, 40)]   => 1
  [(0, 0)], [(0, 0), (6, 1 << 62)]         => 2
  [(0, 900)], [(0, 0)]                     => 1
}

test "a target goes by each trial's turns, even if all of them together would meet it" {
  series = series_of(1, [[(0, 10), (0, 5), (0, 7)], [(0, 50)], [(6, 1)], [(6, 1)]])
  target = Target { cores: [0], wait_ns: 10, percentile: 75 }
  expect target.readings_of(series).map(reading => target.is_met_by(reading.wait_ns))
    == [true, false, false, false]
  expect Target { ..target, percentile: 75.001 }.measure(series.trials) == 50

  summary = summarize(series, [target])
  expect summary.waits_ns == [10] and summary.first_miss == 1
  expect summary.worst == [Reading { trial: 2, wait_ns: none }]
}
