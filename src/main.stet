// The command: it reads the description, runs the threads, and prints what happened.
import cli
import io
import system
import ./description { Description, SeedCount }
import ./options { Command, Counts, Run, Stress, Tune, default_rotate }
import ./policy { Policy }
import ./report
import ./search { Search }
import ./search_report { SearchReport }
import ./series { Series }
import ./stress
import ./wait_list { Count, Sidelining }

const exit_target_missed = 1
const exit_bad_input = 2
const exit_lost_output = 3

type Failure = target_missed | bad_input(Text) | lost_output(Text)

fn main() -> u8 {
  command = cli.read<Command>("nearby") catch e { return cli.report(e) }
  match command {
    :run(file, flags) => run_once(file.path(), flags)
    :tune(file, flags) => run_search(file.path(), flags)
    :stress(file, flags) => run_stress(file.path(), flags)
  } catch failure {
    return match failure {
      :target_missed => complain(exit_target_missed, "no setting met the target")
      :bad_input(message) => complain(exit_bad_input, message)
      :lost_output(message) => complain(exit_lost_output, message)
    }
  }

  0
}

fn run_once(file: Path, flags: Run) {
  description = load(file)
  policy = policy_of(description, flags.limits, flags.active, flags.rotate)
  trace_file = flags.trace?.path()
  check_trial_flags(file, description, flags.seeds, trace_file)

  outcome = series.run(description, policy, flags.seeds)
  print_trials(description, flags.seeds, report.of_series(description, outcome))
  save_trace(trace_file, description, outcome)
}

fn run_search(file: Path, flags: Tune) {
  description = load(file)
  trace_file = flags.trace?.path()
  check_trial_flags(file, description, flags.seeds, trace_file)

  var search = Search.new(description.kinds, flags.wait_ns, flags.percentile)
  for policy in flags.grid().policies(description.group_levels().size) {
    search.add(series.run(description, policy, flags.seeds))
  }

  outcome = SearchReport { description, seeds: flags.seeds, search }
  print_trials(description, flags.seeds, outcome.text())
  best = search.best else fail Failure.target_missed
  save_trace(trace_file, description, best.series)
}

fn run_stress(file: Path, flags: Stress) {
  description = load(file)
  policy = policy_of(description, flags.limits, flags.active, flags.rotate)
  totals = stress.run(description, policy, flags.turns)
  print(report.of_stress(description, totals))
}

fn load(file: Path) -> Description {
  source = io.read(file) catch e { fail Failure.bad_input("{e}") }
  description.parse(source) catch e { fail Failure.bad_input("{file}: {e.reason}") }
}

fn policy_of(description: Description, limits: Counts?, active: Count?, rotate: Count?) -> Policy {
  names = description.group_levels().map(level => level.name)
  if limits is some(given) and given.items.size != names.size {
    levels = if names.is_empty() { "this machine has none" } else { names.join(", ") }
    fail Failure.bad_input("--limits takes one number for each level of groups: {levels}")
  }

  if active is none and rotate is not none { fail Failure.bad_input("--rotate needs --active") }
  sidelining = active.map(count => Sidelining { active: count, rotate: rotate else default_rotate })
  Policy { limits: limits?.items else [], sidelining }
}

// Checks --seeds and --trace, which `run` and `tune` share.
fn check_trial_flags(file: Path, description: Description, seeds: SeedCount, trace_file: Path?) {
  if seeds > 1 and trace_file is not none {
    fail Failure.bad_input("--trace saves one trial, so it can't go with --seeds {seeds}")
  }

  description.check_seeds(seeds) catch e { fail Failure.bad_input("--seeds {seeds}: {e.reason}") }

  path = trace_file else return
  is_same = io.is_same_file(file, path) catch e { fail Failure.bad_input("{e}") }
  if is_same {
    fail Failure.bad_input("--trace would overwrite the description")
  }
}

fn save_trace(trace_file: Path?, description: Description, outcome: Series) {
  path = trace_file else return
  [only] = outcome.trials else panic("a trace is of one trial")
  io.save_or_print(path, add => report.write_trace(description, only.journal, add)) catch e {
    fail Failure.lost_output("the trace wasn't saved: {e}")
  }
}

// Prints a report of `run` or `tune`, under the seeds' heading.
fn print_trials(description: Description, seeds: SeedCount, text: Str) {
  print(report.of_seeds(description, seeds) + text)
}

fn print(text: Str) {
  io.with_stdout(add => add(text)) catch e { fail Failure.lost_output("output was lost: {e}") }
}

fn complain(exit_code: u8, message: Str) -> u8 {
  io.report(exit_code, "nearby: {system.unquoted_line(message)}")
}
