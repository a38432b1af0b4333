import ./made_up { series_of }

fn wait_at(percentile: Percentile) -> Int? {
  (try Waits.of(series_of(1, [[(0, 40), (0, 10), (0, 30), (0, 20)]]).trials, [0])).at(percentile)
}

test wait_at {
  0.001  => 10
  50     => 20
  50.001 => 30
  99     => 40
  100    => 40
}

test "only the given cores' waits count, from every trial" {
  series = series_of(1, [[(1, 9), (0, 5)], [(2, 3)]])
  expect Waits.of(series.trials, [1, 2]) is some(waits) and waits.sorted_ns == [3, 9]
  expect Waits.of(series.trials, [3]) is none
}
