// These tests run the real main on a simulated host.
import server/scenarios { CommandResult, run_command }

const small: [u8] = embed "../examples/small.json"

fn with_tool(scene: fn()) {
  scenarios.run(main, autostart: false, files: [("small.json", small), ("empty.json", `{}`)], scene)
}

fn refused(message: Str) -> CommandResult {
  CommandResult { exit_code: 2, stderr: "nearby: {message}\n" }
}

test "stress gives each thread its turns" with scenarios {
  with_tool(() => {
    result = run_command("stress small.json --limits 3,2 --active 1 --turns 5")
    expect result.exit_code == 0
    expect result.stdout.starts_with("threads      6\nturns        30\n")
  })
}

test "bad input is refused with its reason" with scenarios {
  with_tool(() => {
    expect run_command("stress gone.json") == refused(`"gone.json": no such file or folder`)
    expect run_command("stress empty.json") == refused(`empty.json: "machine": is needed`)
    expect run_command("stress small.json --limits 4")
      == refused("--limits takes one number for each level of groups: socket, cluster")

    result = run_command("stress small.json --limits {each("4,0", "4,", "x")}")
    expect result.exit_code == 2 and result.stderr.contains("must be numbers from 1 up")
  })
}
