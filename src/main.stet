// The command: it reads the description, runs the threads, and prints what happened.
import cli
import io
import system
import ./description { Description }
import ./options { Command, Run, Stress }
import ./policy { Policy }
import ./report
import ./stress
import ./trial

const exit_bad_input = 2
const exit_lost_output = 3

type Failure = bad_input(Text) | lost_output(Text)

fn main() -> u8 {
  command = cli.read<Command>("nearby") catch e { return cli.report(e) }
  match command {
    :run(file, flags) => run_once(file.path(), flags)
    :stress(file, flags) => run_stress(file.path(), flags)
  } catch failure {
    return match failure {
      :bad_input(message) => complain(exit_bad_input, message)
      :lost_output(message) => complain(exit_lost_output, message)
    }
  }

  0
}

fn run_once(file: Path, flags: Run) {
  description = load(file)
  policy = flags.policy()
  check_fits(policy, description)
  print(report.of_trial(description, trial.run(description, policy)))
}

fn run_stress(file: Path, flags: Stress) {
  description = load(file)
  policy = flags.policy()
  check_fits(policy, description)
  totals = stress.run(description, policy, flags.turns)
  print(report.of_stress(description, totals))
}

fn load(file: Path) -> Description {
  source = io.read(file) catch e { fail Failure.bad_input("{e}") }
  description.parse(source) catch e { fail Failure.bad_input("{file}: {e.reason}") }
}

fn check_fits(policy: Policy, description: Description) {
  names = description.group_levels().map(level => level.name)
  if policy.limits.is_empty() or policy.limits.size == names.size { return }
  levels = if names.is_empty() { "this machine has none" } else { names.join(", ") }
  fail Failure.bad_input("--limits takes one number for each level of groups: {levels}")
}

fn print(text: Str) {
  io.with_stdout(add => add(text)) catch e { fail Failure.lost_output("output was lost: {e}") }
}

fn complain(exit_code: u8, message: Str) -> u8 {
  io.report(exit_code, "nearby: {system.unquoted_line(message)}")
}
