// Flags and descriptions that are refused.
import server/scenarios { run_command }
import ../main { commands_with_seeds, refused, with_tool }
import ./sample { Access, Kind, Workload, all_of, describe, scattered, six_turns, small, sockets }

test "bad input is refused with its reason" with scenarios {
  with_tool(() => {
    expect run_command("stress gone.json") == refused(`"gone.json": no such file or folder`)
    expect run_command("stress empty.json") == refused(`empty.json: "machine": is needed`)
    expect run_command("stress small.json --limits 4")
      == refused("--limits takes one number for each level of groups: socket, cluster")

    expect run_command("run small.json --rotate 4") == refused("--rotate needs --active")
    expect run_command("stress small.json --rotate 4").exit_code == 2

    result = run_command("stress small.json --limits {each("4,0", "4,", "x")}")
    expect result.exit_code == 2 and result.stderr.contains("must be numbers from 1 up")
  })
}

test "run and stress both refuse a setting that doesn't fit" with scenarios {
  command = each("run", "stress")
  with_tool(() => {
    describe(small.machine, scattered)
    expect run_command("{command} d.json --limits 4")
      == refused("--limits takes one number for each level of groups: socket, cluster")
    expect run_command("{command} d.json --rotate 4") == refused("--rotate needs --active")
  })
}

test "tune's trace can't replace the description" with scenarios {
  with_tool(() => {
    describe(small.machine, scattered)
    expect run_command("tune d.json --wait-ns 5000 --trace ./d.json")
      == refused("--trace would overwrite the description")
  })
}

test "kinds that share a core or overrun a region are bad input" with scenarios {
  with_tool(() => {
    describe(sockets(2), Workload {
      turns: 10,
      data: [all_of(1)],
      kinds: [Kind { name: "a", cores: [0, 3] }, Kind { name: "b", cores: [3] }],
    })

    expect run_command("run d.json") == refused("d.json: the workload lists core 3 twice")

    describe(sockets(2), Workload {
      turns: 10,
      data: [all_of(4)],
      kinds: [Kind { name: "a", cores: [0], data: [Access { read: 3, write: 2 }] }],
    })

    expect run_command("run d.json")
      == refused("d.json: kind a touches more lines than data[0] has")
  })
}

test "too many seeds, or too many turns for them, are bad input" with scenarios {
  command = each(commands_with_seeds)
  with_tool(() => {
    describe(sockets(2), six_turns)
    result = run_command("{command} --seeds {each(0, 101)}")
    expect result.exit_code == 2 and result.stdout == "" and result.stderr.contains("--seeds")

    describe(sockets(2), Workload { ..six_turns, turns: 50_000_001 })
    expect run_command("{command} --seeds 2")
      == refused("--seeds 2: the trials have more than 100,000,000 turns in all")
  })
}

test "stress doesn't take --seeds" with scenarios {
  with_tool(() => {
    result = run_command("stress small.json --seeds 1")
    expect result.exit_code == 2 and result.stderr.contains("--seeds")
  })
}
