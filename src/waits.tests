import ./journal { Request }

fn turns_with_waits(waits: [Int]) -> List<Turn> {
  request = Request { core: 0, asked_ns: 7, queued_ns: 7, timeouts: 0 }
  waits.map(wait => Turn { request, began_ns: 7 + wait, transfer_ns: 0 })
}

fn wait_at(percentile: Percentile) -> Int {
  Waits.of(turns_with_waits([40, 10, 30, 20])).at(percentile)
}

test wait_at {
  0.001  => 10
  50     => 20
  50.001 => 30
  99     => 40
  100    => 40
}
