// Runs the real main on a simulated host, for the tests in commands/.
import server/scenarios { CommandResult }
import ./commands/sample { small_file }

pub fn with_tool(scene: fn()) {
  scenarios.run(
    main,
    autostart: false,
    files: [("small.json", small_file), ("empty.json", `{}`)],
    scene,
  )
}

pub fn refused(message: Str) -> CommandResult {
  CommandResult { exit_code: 2, stderr: "nearby: {message}\n" }
}

pub const commands_with_seeds: List<Str> = ["run d.json", "tune d.json --wait-ns 1000 --no-passive"]
