const example: [u8] = embed "../examples/two-sockets.json"

fn example_with(from: Str, to: Str) -> Description { parse(example.replace(from, to)) }

fn refusal(from: Str, to: Str) -> Text {
  _ = example_with(from, to) catch e { return e.reason }
  "accepted"
}

test "every core runs a thread, unless the workload lists some" {
  description = parse(example)
  expect description.hierarchy.spans == [16, 8, 1] and description.cores.size == 32
  expect description.group_levels().map(level => level.name) == ["socket", "cluster"]
  expect example_with(`"turns"`, `"cores": [31, 0], "turns"`).cores == [31, 0]
}

test refusal {
  `"count": 8`, `"count": 65`              => "the machine must have a level, and at most 256 cores"
  `"count": 8`, `"count": 0`               => `"machine[2].count": must be 1 to 256`
  `"turns"`, `"cores": [], "turns"`        => "the workload lists no cores"
  `"turns"`, `"cores": [32], "turns"`      => "the machine has no core 32"
  `"turns"`, `"cores": [1, 2, 1], "turns"` => "the workload lists core 1 twice"
  `"turns"`, `"patience_ns": 0, "turns"`   => `"workload.patience_ns": must be 1 to 1000000000`
  `"turns"`, `"patience": 9, "turns"`      => `"workload": line 8: patience isn't allowed here. Did you mean patience_ns?`
  `"touched": 6`, `"touched": 17`          => `"workload.data[1]": can't touch more lines than it has`
}

test "a workload is refused if its cost could be too large to count" {
  // Nearly every turn moves 100 lines at a second each, which comes to 10^19 ns.
  source = example
    .replace("10000", "100000000")
    .replace("120", "1000000000")
    .replace(`16, "touched": 6`, `99, "touched": 99`)
  expect parse(source) fails Invalid {
    reason: "the workload writes more than 4,294,967,296 lines in all",
  }
}

test "a workload may write exactly 2^32 lines" {
  source = example.replace("10000", "65536").replace(`"lines": 16`, `"lines": 65536`)
  expect parse(source.replace(`"touched": 6`, `"touched": 65535`)).workload.turns == 65536
  expect parse(source.replace(`"touched": 6`, `"touched": 65536`)) fails Invalid { .. }
}
