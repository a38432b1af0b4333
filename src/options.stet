// The command line.
import cli
import ./description { SeedCount, Turns }
import ./grid { Grid }
import ./wait_list { Count }
import ./waits { Percentile }

pub const default_rotate = 16

// A workbench for cohort locks. FILE describes a machine and a workload, in JSON.
pub type Command =
  | run(file: cli.File, Run)  // try one setting, and report its transfers and waits
  | tune(file: cli.File, Tune)  // try many settings, and recommend the one that moves least data
  | stress(file: cli.File, Stress)  // race real timeouts against handoffs, and check every turn

pub Command is cli.Cli

pub data Run {
  limits: Counts?,  // consecutive turns for each level of groups, as in 64,8; else one plain queue
  active: Count?,  // how many threads may queue in an innermost group; the rest go passive
  rotate: Count?,  // how many turns may overtake the eldest passive thread (16 by default)
  seeds: SeedCount = 1,  // take this many trials together, with seeds from the description's up
  trace: cli.File?,  // save the recorded order, as CSV
}

pub Run is cli.Cli { limits as "--limits N,..." }

pub data Tune {
  wait_ns: Size,  // the waiting target, in simulated nanoseconds, unless a kind has its own
  percentile: Percentile = 100,  // the share of each kind's waits that must be within the target
  try_limits: Counts = Counts { items: [1, 4, 16, 64] },  // the limits to try at each level
  try_active: Counts = Counts { items: [2] },  // the values of --active to try
  try_rotate: Counts = Counts { items: [default_rotate] },  // the values of --rotate to try
  no_passive: Bool,  // try no passive lists
  seeds: SeedCount = 1,  // the trials for each setting, with seeds from the description's up
  trace: cli.File?,  // save the recommended trial's order, as CSV
}

pub Tune is cli.Cli {
  percentile as "--percentile P"
  try_limits as "--try-limits N,..."
  try_active as "--try-active N,..."
  try_rotate as "--try-rotate N,..."
}

pub fn Tune.grid(self) -> Grid {
  active: List<Count> = if @no_passive { [] } else { @try_active.items }
  Grid { limits: @try_limits.items, active, rotate: @try_rotate.items }
}

pub data Stress {
  limits: Counts?,  // consecutive turns for each level of groups, as in 64,8; else one plain queue
  active: Count?,  // how many threads may queue in an innermost group; the rest go passive
  rotate: Count?,  // how many turns may overtake the eldest passive thread (16 by default)
  turns: Turns = 2000,  // turns for each thread
}

pub Stress is cli.Cli { limits as "--limits N,..." }

// Numbers with commas between them.
pub data Counts { items: List<Count> }

pub Counts is Shown {
  fn text(self) -> Text { @items.map(count => "{count}").join(",") }
}

pub Counts is FromText {
  misfit = "must be numbers from 1 up, with commas between them"

  fn read(text: Str) -> Counts? {
    var items = List<Count>()
    for word in text.split(',') { items.push(try Count.of(try word.to_int())) }
    Counts { items }
  }
}
