// The command line.
import cli
import ./description { Turns }
import ./policy { Policy }
import ./wait_list { Count, Sidelining }

const default_rotate = 16

// A workbench for cohort locks. FILE describes a machine and a workload, in JSON.
pub type Command =
  | run(file: cli.File, Run)        // try one setting, and report its transfers and waits
  | stress(file: cli.File, Stress)  // race real timeouts against handoffs, and check every turn

pub Command is cli.Cli

pub data Run {
  limits: Counts?,  // consecutive turns for each level of groups, as in 64,8; else one plain queue
  active: Count?,  // how many threads may queue in an innermost group; the rest go passive
  rotate: Count = default_rotate,  // how many turns may overtake the eldest passive thread
  trace: cli.File?,  // save the recorded order, as CSV
}

pub Run is cli.Cli { limits as "--limits N,..." }

pub fn Run.policy(self) -> Policy { policy_of(@limits, @active, @rotate) }

pub data Stress {
  limits: Counts?,  // consecutive turns for each level of groups, as in 64,8; else one plain queue
  active: Count?,  // how many threads may queue in an innermost group; the rest go passive
  rotate: Count = default_rotate,  // how many turns may overtake the eldest passive thread
  turns: Turns = 2000,  // turns for each thread
}

pub Stress is cli.Cli { limits as "--limits N,..." }

pub fn Stress.policy(self) -> Policy { policy_of(@limits, @active, @rotate) }

fn policy_of(limits: Counts?, active: Count?, rotate: Count) -> Policy {
  Policy {
    limits: limits?.items else [],
    sidelining: active.map(count => Sidelining { active: count, rotate }),
  }
}

// Numbers with commas between them.
pub data Counts { items: List<Count> }

pub Counts is Shown {
  fn text(self) -> Text { @items.map(count => "{count}").join(",") }
}

pub Counts is FromText {
  misfit = "must be numbers from 1 up, with commas between them"

  fn read(text: Str) -> Counts? {
    var items = List<Count>()
    for word in text.split(',') { items.push(try Count.of(try word.to_int())) }
    Counts { items }
  }
}
