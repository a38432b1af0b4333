// The machine and the workload, as an engineer describes them in a JSON file.
import json { Json }
import ./hierarchy { Core, CoreCount, Hierarchy, cores_in, max_cores }

// This limit and the ranges below keep the simulated clock and the total cost within an Int.
const max_writes = 1 << 32

pub type Nanos = Int where 0 <= it <= 1_000_000_000
pub type PositiveNanos = Int where 1 <= it <= 1_000_000_000
pub type Turns = Int where 1 <= it <= 100_000_000
pub type LineCount = Int where 1 <= it <= 1 << 32

// There are `count` of these in each unit of the level above, and it takes `transfer_ns` to move a
// cache line from one of them to another.
pub data Level is Json { name: Text, count: CoreCount, transfer_ns: Nanos }

// Some of the protected data. Each turn writes `touched` consecutive lines, from a random one.
pub data Region is Json { lines: LineCount, touched: LineCount }
  where touched <= lines, "can't touch more lines than it has"

pub data Workload is Json {
  turns: Turns,  // for all threads together
  hold_ns: Nanos,  // the length of a turn, apart from transfers
  think_ns: Nanos,  // the mean time between a turn or a timeout and the thread's next attempt
  patience_ns: PositiveNanos? = none,  // how long an attempt waits before it times out
  data: List<Region>,
  cores: List<Core>? = none,  // the cores that run a thread, if not all of them
  seed: Int = 1,
}

data File is Json { machine: List<Level>, workload: Workload }

// `cores` has the core of each thread.
pub type Description {
  pub readonly levels: List<Level>,
  pub readonly hierarchy: Hierarchy,
  pub readonly workload: Workload,
  pub readonly cores: List<Core>,
} where levels.size == hierarchy.spans.size
  // The hierarchy has the shape that the levels describe.
  claim @hierarchy.core_count == cores_in(@levels.map(level => level.count))
  claim every index, span in @hierarchy.spans {
    span == cores_in(@levels.map(level => level.count)[index + 1..])
  }

  // The cost and the clock fit, even if each turn follows the longest pause and moves every line.
  claim every level in @levels {
    @workload.turns * (2 * @workload.think_ns + @workload.hold_ns)
        + @workload.turns * @workload.data.sum(region => region.touched) * level.transfer_ns
      <= Int.max_value()
  }

pub data Invalid { reason: Text }

pub fn parse(source: [u8]) -> Description {
  claim if succeeds {
    json.decode_strict<File>(source) returns file
      and result.levels == file.machine
      and result.workload == file.workload
  }

  file = json.decode_strict<File>(source) catch e { fail Invalid { reason: "{e}" } }
  hierarchy = Hierarchy.of(file.machine.map(level => level.count))
    else fail Invalid { reason: "the machine must have a level, and at most {max_cores} cores" }

  cores = file.workload.cores else List<Core>.filled_by(hierarchy.core_count, core => core)
  if cores.is_empty() { fail Invalid { reason: "the workload lists no cores" } }
  for core in cores {
    if core >= hierarchy.core_count { fail Invalid { reason: "the machine has no core {core}" } }
    if cores.count(other => other == core) > 1 {
      fail Invalid { reason: "the workload lists core {core} twice" }
    }
  }

  if file.workload.data.sum(region => region.touched) > max_writes / file.workload.turns {
    fail Invalid { reason: "the workload writes more than {max_writes.with_commas()} lines in all" }
  }

  Description { levels: file.machine, hierarchy, workload: file.workload, cores }
}

pub fn Description.group_levels(self) -> [Level] { @levels[..@levels.size - 1] }
