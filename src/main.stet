// The command: it reads the description, runs the threads, and prints what happened.
import cli
import io
import system
import ./description { Description }
import ./options { Command, Stress }
import ./policy { Policy }
import ./stress

const exit_bad_input = 2
const exit_lost_output = 3

type Failure = bad_input(Text) | lost_output(Text)

fn main() -> u8 {
  command = cli.read<Command>("nearby") catch e { return cli.report(e) }
  match command {
    :stress(file, flags) => run_stress(file.path(), flags)
  } catch failure {
    return match failure {
      :bad_input(message) => complain(exit_bad_input, message)
      :lost_output(message) => complain(exit_lost_output, message)
    }
  }

  0
}

fn run_stress(file: Path, flags: Stress) {
  description = load(file)
  policy = flags.policy()
  check_fits(policy, description)
  totals = stress.run(description, policy, flags.turns)
  print("""
    threads      {description.cores.size}
    turns        {totals.turns.with_commas()}
    timeouts     {totals.timeouts.with_commas()}
    close calls  {totals.close_calls.with_commas()} (the lock arrived as a thread was giving up)
    No two threads held the lock at once, and no group went over its limit while another waited.

    """)
}

fn load(file: Path) -> Description {
  source = io.read(file) catch e { fail Failure.bad_input("{e}") }
  description.parse(source) catch e { fail Failure.bad_input("{file}: {e.reason}") }
}

fn check_fits(policy: Policy, description: Description) {
  names = description.group_levels().map(level => level.name)
  if policy.limits.is_empty() or policy.limits.size == names.size { return }
  levels = if names.is_empty() { "this machine has none" } else { names.join(", ") }
  fail Failure.bad_input("--limits takes one number for each level of groups: {levels}")
}

fn print(text: Str) {
  io.with_stdout(add => add(text)) catch e { fail Failure.lost_output("output was lost: {e}") }
}

fn complain(exit_code: u8, message: Str) -> u8 {
  io.report(exit_code, "nearby: {system.unquoted_line(message)}")
}
