// The reports of `stress`.
import server/scenarios { CommandResult, run_command }
import ../main { with_tool }
import ./sample { Workload, describe, scattered, small, with_kinds }

test "stress gives each thread its turns" with scenarios {
  with_tool(() => {
    result = run_command("stress small.json --limits 3,2 --active 1 --turns 5")
    expect result.exit_code == 0
    expect result.stdout.starts_with("threads      6\nturns        30\n")
  })
}

test "stress runs threads on only the kinds' cores" with scenarios {
  with_tool(() => {
    var workload = with_kinds.workload
    workload.kind("lookup").cores = [2]
    describe(with_kinds.machine, workload)
    result = run_command("stress d.json --limits 2 --turns 5")
    expect result.exit_code == 0
    expect result.stdout.starts_with("threads      4\nturns        20\n")
  })
}

test "stress says when it tried no timeout" with scenarios {
  with_tool(() => {
    describe(small.machine, Workload { ..small.workload, cores: [7] })
    stdout = """
      threads      1
      turns        5
      timeouts     0
      close calls  0 (the lock arrived as a thread was giving up)
      No two threads held the lock at once, and no group went over its limit while another waited.
      But nobody timed out, so that wasn't tried.

      """

    expect run_command("stress d.json --turns 5") == CommandResult { stdout }
  })
}

test "stress gives a lone thread all its turns, whatever the limits" with scenarios {
  with_tool(() => {
    describe(small.machine, Workload { ..scattered, cores: [7] })
    stdout = """
      threads      1
      turns        1,500
      timeouts     0
      close calls  0 (the lock arrived as a thread was giving up)
      No two threads held the lock at once, and no group went over its limit while another waited.
      But nobody timed out, so that wasn't tried.

      """

    expect run_command("stress d.json --limits 3,2 --turns 1500") == CommandResult { stdout }
  })
}
