// What `run` and `tune` have in common.
import server/scenarios { CommandResult, read_file, run_command }
import ../main { commands_with_seeds, refused, with_tool }
import ./sample { Workload, all_of, describe, duet, six_turns, sockets }

test "the settings that are tried are those that the flags name" with scenarios {
  with_tool(() => {
    flags = "--limits 7,5 --active 3 --rotate 9"
    expect run_command("run small.json {flags}").stdout.starts_with("setting   {flags}\n")

    describe(sockets(1), duet)
    grid = "--try-limits 7 --try-active 3 --try-rotate 9,5"
    rows = run_command("tune d.json --wait-ns 350 {grid}").stdout
    expect rows.lines()[1..8].map(row => row.cut_text("  ").0) == [
      "plain queue",
      "--active 3 --rotate 5",
      "--active 3 --rotate 9",
      "--limits 7",
      "--limits 7 --active 3 --rotate 5",
      "--limits 7 --active 3 --rotate 9",
      "",
    ]
  })
}

test "run and tune both let a handoff win a tie that the transfers bring about" with scenarios {
  with_tool(() => {
    describe(sockets(1), Workload { turns: 1000, patience_ns: 200, data: [all_of(1)] })
    ran = """
      setting   --limits 4
      threads   2
      turns     1,000 in 199,900 ns
      timeouts  0
      wait ns   median 200, p99 200, longest 200

      moved to another  lines  ns each  cost ns
      socket              999      100   99,900
      core                  0       10        0
      total               999            99,900

      """

    expect run_command("run d.json --limits 4") == CommandResult { stdout: ran }

    tuned = """
      setting      socket moves  core moves  cost ns  saved  timeouts  longest ns  target
      plain queue           999           0   99,900   0.0%         0         200     met
      --limits 1            999           0   99,900   0.0%         0         200     met
      --limits 4            999           0   99,900   0.0%         0         200     met

      recommended  plain queue
      cost         99,900 ns, which saves 0.0% of a plain queue's
      waiting      longest 200 ns, within 200

      """

    expect run_command("tune d.json --wait-ns 200 --try-limits 1,4 --no-passive")
      == CommandResult { stdout: tuned }
  })
}

test "only one seed can have a trace, and naming it changes nothing" with scenarios {
  command = each(commands_with_seeds)
  with_tool(() => {
    describe(sockets(2), six_turns)
    expect run_command("{command} --seeds 2 --trace t.csv")
      == refused("--trace saves one trial, so it can't go with --seeds 2")
    expect read_file("t.csv") is none

    usual = run_command("{command} --trace usual.csv")
    expect run_command("{command} --seeds 1 --trace t.csv") == usual and usual.exit_code == 0
    expect read_file("t.csv") == read_file("usual.csv")
  })
}

test "the last seed may be the largest that a description can give" with scenarios {
  command = each(commands_with_seeds)
  with_tool(() => {
    describe(sockets(2), Workload { ..six_turns, seed: Int.max_value() - 1 })
    expect run_command("{command} --seeds 2").stdout.lines()[0]
      == "seeds 9223372036854775806 to 9223372036854775807, taken together"
    expect run_command("{command} --seeds 3")
      == refused("--seeds 3: the last seed would be over 9223372036854775807")
  })
}
