import ./journal { Request }

fn turns_with_waits(waits: [Int], core: Core = 0) -> List<Turn> {
  request = Request { core, asked_ns: 7, queued_ns: 7, timeouts: 0 }
  waits.map(wait => Turn { request, began_ns: 7 + wait, transfer_ns: 0 })
}

fn wait_at(percentile: Percentile) -> Int? {
  (try Waits.of(turns_with_waits([40, 10, 30, 20]), [0])).at(percentile)
}

test wait_at {
  0.001  => 10
  50     => 20
  50.001 => 30
  99     => 40
  100    => 40
}

test "only the given cores' waits count" {
  turns = turns_with_waits([9], core: 1) + turns_with_waits([5]) + turns_with_waits([3], core: 2)
  expect Waits.of(turns, [1, 2]) is some(waits) and waits.sorted_ns == [3, 9]
  expect Waits.of(turns, [3]) is none
}
