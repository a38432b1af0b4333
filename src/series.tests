import ./made_up { series_of }

test "each trial has its own clock and caches, and their figures add up" {
  both = series_of(1, [[(0, 0), (6, 50)], [(0, 0), (1, 50), (9, 120)]])
  expect both.turn_count() == 5 and both.elapsed_ns() == 305 + 375
  expect both.moves() == [4, 0, 2] and both.cost_ns() == 420
  expect both.tallies() == [Tally { turns: 5, timeouts: 0, cost_ns: 420 }]
}
