const example: [u8] = embed "../examples/two-sockets.json"

fn example_with(from: Str, to: Str) -> Description { parse(example.replace(from, to)) }

fn refusal(from: Str, to: Str) -> Text {
  _ = example_with(from, to) catch e { return e.reason }
  "accepted"
}

test "every core runs a thread, unless the workload lists some" {
  description = parse(example)
  expect description.hierarchy.spans == [16, 8, 1] and description.cores.size == 32
  expect description.group_levels().map(level => level.name) == ["socket", "cluster"]
  expect example_with(`"turns"`, `"cores": [31, 0], "turns"`).cores == [31, 0]
}

test refusal {
  `"count": 8`, `"count": 65`              => "the machine must have a level, and at most 256 cores"
  `"count": 8`, `"count": 0`               => `"machine[2].count": must be 1 to 256`
  `"turns"`, `"cores": [], "turns"`        => "the workload lists no cores"
  `"turns"`, `"cores": [32], "turns"`      => "the machine has no core 32"
  `"turns"`, `"cores": [1, 2, 1], "turns"` => "the workload lists core 1 twice"
  `"turns"`, `"patience_ns": 0, "turns"`   => `"workload.patience_ns": must be 1 to 1000000000`
  `"turns"`, `"patience": 9, "turns"`      => `"workload": line 8: patience isn't allowed here. Did you mean patience_ns?`
  `"touched": 6`, `"touched": 17`          => `"workload.data[1]": can't touch more lines than it has`
}

test "a workload is refused if its cost could be too large to count" {
  // Nearly every turn moves 100 lines at a second each, which comes to 10^19 ns.
  source = example
    .replace("10000", "100000000")
    .replace("120", "1000000000")
    .replace(`16, "touched": 6`, `99, "touched": 99`)
  expect parse(source) fails Invalid {
    reason: "the workload writes more than 4,294,967,296 lines in all",
  }
}

test "a workload may write exactly 2^32 lines" {
  source = example.replace("10000", "65536").replace(`"lines": 16`, `"lines": 65536`)
  expect parse(source.replace(`"touched": 6`, `"touched": 65535`)).workload.turns == 65536
  expect parse(source.replace(`"touched": 6`, `"touched": 65536`)) fails Invalid { .. }
}

fn with_kinds(kinds: Str) -> Description {
  example_with(`"turns"`, `"patience_ns": 900, "kinds": [` + kinds + `], "turns"`)
}

test "only the kinds' cores run threads, with the workload's times unless they have their own" {
  description = with_kinds(
    `{"name": "aZ-0_9", "cores": [9, 2]},`
      + `{"name": "b", "cores": [31], "hold_ns": 0, "think_ns": 1, "patience_ns": 2}`
  )

  expect description.cores == [9, 2, 31]
  (usual, own) = (description.kind_of(2), description.kind_of(31))
  expect usual.name == "aZ-0_9" and own.name == "b"
  expect usual.hold_ns == 100 and usual.think_ns == 200 and usual.patience_ns == 900
  expect own.hold_ns == 0 and own.think_ns == 1 and own.patience_ns == 2
}

// Tries a second kind with these fields, after one named "a" on core 0.
fn kind_refusal(fields: Str) -> Text {
  _ = with_kinds(`{"name": "a", "cores": [0]}, {` + fields + `}`) catch e {
    return e.reason.replace("workload.kinds[1].", "")
  }

  "accepted"
}

test kind_refusal {
  `"name": "A", "cores": [1]`                   => "accepted"
  `"name": "a", "cores": [1]`                   => "two kinds are named a"
  `"name": "", "cores": [1]`                    => `"name": must be ASCII letters, digits, - or _`
  `"name": "b,c", "cores": [1]`                 => `"name": must be ASCII letters, digits, - or _`
  `"name": "é", "cores": [1]`                   => `"name": must be ASCII letters, digits, - or _`
  `"cores": [1]`                                => `"name": is needed`
  `"name": "b"`                                 => `"cores": is needed`
  `"name": "b", "cores": []`                    => "kind b lists no cores"
  `"name": "b", "cores": [0]`                   => "the workload lists core 0 twice"
  `"name": "b", "cores": [1, 1]`                => "the workload lists core 1 twice"
  `"name": "b", "cores": [32]`                  => "the machine has no core 32"
  `"name": "b", "cores": [1], "hold_ns": -1`    => `"hold_ns": must be 0 to 1000000000`
  `"name": "b", "cores": [1], "think_ns": -1`   => `"think_ns": must be 0 to 1000000000`
  `"name": "b", "cores": [1], "patience_ns": 0` => `"patience_ns": must be 1 to 1000000000`
  `"name": "b", "cores": [1], "wait_ns": -1`    => `"wait_ns": must be at least 0, and not too large`
}

test "a list of kinds isn't empty, and takes the place of cores" {
  expect refusal(`"turns"`, `"kinds": [], "turns"`) == "the workload lists no kinds"
  expect refusal(`"turns"`, `"cores": [0], "kinds": [{"name": "a", "cores": [0]}], "turns"`)
    == "the workload has both cores and kinds"
}

fn data_refusal(items: Str) -> Text { kind_refusal(`"name": "b", "cores": [1], "data": ` + items) }

test data_refusal {
  `[{}, {"read": 9, "write": 7}]` => "accepted"
  `[{}, {"read": 9, "write": 8}]` => "kind b touches more lines than data[1] has"
  `[{"read": 2}, {}]`             => "kind b touches more lines than data[0] has"
  `[]`                            => "kind b needs one item of data for each region"
  `[{}]`                          => "kind b needs one item of data for each region"
  `[{}, {}, {}]`                  => "kind b needs one item of data for each region"
  `[{"write": -1}, {}]`           => `"data[0].write": must be 0 to 4294967296`
  `[{"touched": 1}, {}]`          => `"data[0]": line 8: the name at column 102 isn't allowed here`
}

test "each kind may read and write exactly 2^32 lines, as if it took every turn" {
  // No kind goes by `touched`, which is over the cap.
  kinds = `"kinds": [{"name": "a", "cores": [0], "data": [{}, {"write": 65536}]},`
    + `{"name": "b", "cores": [1], "data": [{"write": 1}, {"read": 65535}]}], "turns": 65536`
  source =
    example.replace(`"turns": 10000`, kinds).replace(`16, "touched": 6`, `70000, "touched": 70000`)
  expect parse(source).kinds.size == 2
  expect parse(source.replace("65535", "65536")) fails Invalid {
    reason: "kind b could touch more than 4,294,967,296 lines in all",
  }
}

test "a kind's null leaves the workload's patience in place" {
  expect with_kinds(`{"name": "a", "cores": [0], "patience_ns": null}`).kinds[0].patience_ns == 900
}

fn seeds_refusal(description: Description, count: SeedCount) -> Text {
  description.check_seeds(count) catch e { return e.reason }
  "accepted"
}

test "a setting's trials may have exactly 100 million turns together" {
  expect seeds_refusal(example_with("10000", "1000000"), 100) == "accepted"
  expect seeds_refusal(example_with("10000", "1000001"), 100)
    == "the trials have more than 100,000,000 turns in all"
}

test "each kind may read and write exactly 2^32 lines in a setting's trials together" {
  kinds = `"kinds": [{"name": "a", "cores": [0]},`
    + `{"name": "b", "cores": [1], "data": [{"write": 1}, {"read": 65535}]}], "turns": 1024`
  description =
    parse(example.replace(`"turns": 10000`, kinds).replace(`"lines": 16`, `"lines": 65536`))
  expect seeds_refusal(description, 64) == "accepted"
  expect seeds_refusal(description, 65) == "kind b could touch more than 4,294,967,296 lines in all"
}
