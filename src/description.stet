// The machine and the workload, as an engineer describes them in a JSON file.
import json { Json }
import ./hierarchy { Core, CoreCount, Hierarchy, cores_in, max_cores }

// These limits and the ranges below keep the simulated clock and the total cost within an Int.
const max_turns = 100_000_000
const max_touches = 1 << 32

pub type Nanos = Int where 0 <= it <= 1_000_000_000
pub type PositiveNanos = Int where 1 <= it <= 1_000_000_000
pub type Turns = Int where 1 <= it <= max_turns
pub type LineCount = Int where 1 <= it <= 1 << 32
pub type TouchCount = Int where 0 <= it <= max_touches
pub type SeedCount = Int where 1 <= it <= 100

// There are `count` of these in each unit of the level above, and it takes `transfer_ns` to move a
// cache line from one of them to another.
pub data Level is Json { name: Text, count: CoreCount, transfer_ns: Nanos }

// Some of the protected data. Each turn writes `touched` consecutive lines, from a random one.
pub data Region is Json { lines: LineCount, touched: LineCount }
  where touched <= lines, "can't touch more lines than it has"

// A turn's work in one region: it reads some consecutive lines, and writes those that follow.
pub data Access is Json { read: TouchCount = 0, write: TouchCount = 0 }

const name_chars = ascii_set_where(c => c is 'a'..='z' | 'A'..='Z' | '0'..='9' | '-' | '_')

pub type KindName = Text
  where not it.is_empty() and it.bytes.all(byte => name_chars.has(byte)),
    "must be ASCII letters, digits, - or _"

// A kind of thread as the file gives it, with just the values that replace the workload's.
pub data KindEntry is Json {
  name: KindName,
  cores: List<Core>,
  hold_ns: Nanos? = none,
  think_ns: Nanos? = none,
  patience_ns: PositiveNanos? = none,
  wait_ns: Size? = none,       // in place of --wait-ns
  data: List<Access>? = none,  // one for each region
}

pub data Workload is Json {
  turns: Turns,  // for all threads together
  hold_ns: Nanos,  // the length of a turn, apart from transfers
  think_ns: Nanos,  // the mean time between a turn or a timeout and the thread's next attempt
  patience_ns: PositiveNanos? = none,  // how long an attempt waits before it times out
  data: List<Region>,
  cores: List<Core>? = none,       // the cores that run a thread, if not all of them
  kinds: List<KindEntry>? = none,  // in place of `cores`
  seed: Int = 1,
}

data File is Json { machine: List<Level>, workload: Workload }

// A kind of thread, with the workload's values filled in.
pub data Kind {
  name: Text,
  cores: List<Core>,
  hold_ns: Nanos,
  think_ns: Nanos,
  patience_ns: PositiveNanos?,
  wait_ns: Size?,
  data: List<Access>,
}

// `cores` has the core of each thread. If the workload lists no kinds, they're all of one kind,
// whose name is empty.
pub type Description {
  pub readonly levels: List<Level>,
  pub readonly hierarchy: Hierarchy,
  pub readonly workload: Workload,
  pub readonly kinds: List<Kind>,
  pub readonly cores: List<Core>,
} where levels.size == hierarchy.spans.size
  // The hierarchy has the shape that the levels describe.
  claim @hierarchy.core_count == cores_in(@levels.map(level => level.count))
  claim every index, span in @hierarchy.spans {
    span == cores_in(@levels.map(level => level.count)[index + 1..])
  }

  // Each thread is of just one kind.
  claim @cores == @kinds.flat_map(kind => kind.cores)
  claim every core in @cores { @cores.count(other => other == core) == 1 }

  // Each kind's data is within its regions, and the cap.
  claim every kind in @kinds { fits(kind, @workload) }

  // The cost and the clock fit, even if each turn follows the longest pause and moves every line.
  claim every level in @levels {
    every pausing in @kinds {
      every holding in @kinds {
        @workload.turns * (2 * pausing.think_ns + holding.hold_ns)
            + @workload.turns * holding.data.sum(access => access.read + access.write)
              * level.transfer_ns
          <= Int.max_value()
      }
    }
  }

pub data Invalid { reason: Text }

pub fn parse(source: [u8]) -> Description {
  claim if succeeds {
    json.decode_strict<File>(source) returns file
      and result.levels == file.machine
      and result.workload == file.workload
  }

  file = json.decode_strict<File>(source) catch e { fail Invalid { reason: "{e}" } }
  hierarchy = Hierarchy.of(file.machine.map(level => level.count))
    else fail Invalid { reason: "the machine must have a level, and at most {max_cores} cores" }

  check_kind_entries(file.workload)
  kinds = kinds_of(file.workload, hierarchy.core_count)
  cores = kinds.flat_map(kind => kind.cores)
  if cores.is_empty() { fail Invalid { reason: "the workload lists no cores" } }
  for core in cores {
    if core >= hierarchy.core_count { fail Invalid { reason: "the machine has no core {core}" } }
    if cores.count(other => other == core) > 1 {
      fail Invalid { reason: "the workload lists core {core} twice" }
    }
  }

  for at, kind in kinds {
    invariant every checked in kinds[..at] { fits(checked, file.workload) }

    check_data(kind, file.workload)
  }

  Description { levels: file.machine, hierarchy, workload: file.workload, kinds, cores }
}

fn check_kind_entries(workload: Workload) {
  entries = workload.kinds else return
  if workload.cores is not none {
    fail Invalid { reason: "the workload has both cores and kinds" }
  }

  if entries.is_empty() { fail Invalid { reason: "the workload lists no kinds" } }
  var names = Set<Text>()
  for entry in entries {
    if entry.cores.is_empty() { fail Invalid { reason: "kind {entry.name} lists no cores" } }
    if names.has(entry.name) { fail Invalid { reason: "two kinds are named {entry.name}" } }
    names.add(entry.name)
  }
}

fn kinds_of(workload: Workload, core_count: CoreCount) -> List<Kind> {
  usual = Kind {
    name: "",
    cores: workload.cores else List<Core>.filled_by(core_count, core => core),
    hold_ns: workload.hold_ns,
    think_ns: workload.think_ns,
    patience_ns: workload.patience_ns,
    wait_ns: none,
    data: workload.data.map(region => Access { write: region.touched }),
  }

  entries = workload.kinds else return [usual]
  entries.map(entry => Kind {
    name: entry.name,
    cores: entry.cores,
    hold_ns: entry.hold_ns else usual.hold_ns,
    think_ns: entry.think_ns else usual.think_ns,
    patience_ns: entry.patience_ns else usual.patience_ns,
    wait_ns: entry.wait_ns,
    data: entry.data else usual.data,
  })
}

fn check_data(kind: Kind, workload: Workload) {
  claim succeeds == fits(kind, workload)

  if kind.data.size != workload.data.size {
    fail Invalid { reason: "kind {kind.name} needs one item of data for each region" }
  }

  for index, access in kind.data {
    if access.read + access.write > workload.data[index].lines {
      fail Invalid { reason: "kind {kind.name} touches more lines than data[{index}] has" }
    }
  }

  check_touch_cap(kind, workload, workload.turns)
}

// The kind is counted as if it took all of `turns`, which may be those of several trials.
fn check_touch_cap(kind: Kind, workload: Workload, turns: Turns) {
  if kind.data.sum(access => access.read + access.write) > max_touches / turns {
    who = if workload.kinds is none {
      "the workload writes"
    } else {
      "kind {kind.name} could touch"
    }

    fail Invalid { reason: "{who} more than {max_touches.with_commas()} lines in all" }
  }
}

spec fn fits(kind: Kind, workload: Workload) -> Bool {
  kind.data.size == workload.data.size
    and (every index, access in kind.data {
      access.read + access.write <= workload.data[index].lines
    })
    and workload.turns * kind.data.sum(access => access.read + access.write) <= 1 << 32
}

// Fails unless a setting can have this many trials, with consecutive seeds.
pub fn Description.check_seeds(self, count: SeedCount) {
  spec all_turns = count * @workload.turns
  claim succeeds
    == (@workload.seed + count - 1 <= Int.max_value()
      and all_turns <= 100_000_000
      and every kind in @kinds {
        all_turns * kind.data.sum(access => access.read + access.write) <= 1 << 32
      })

  // One seed, which is the default, never turns a valid description away.
  claim if count == 1 { succeeds }

  if @workload.seed.checked_add(count - 1) is none {
    fail Invalid { reason: "the last seed would be over {Int.max_value()}" }
  }

  turns = Turns.of(count * @workload.turns)
    else fail Invalid { reason: "the trials have more than {max_turns.with_commas()} turns in all" }
  for kind in @kinds { check_touch_cap(kind, @workload, turns) }
}

pub fn Description.with_seed(self, seed: Int) -> Description {
  claim result.workload == Workload { ..@workload, seed }
  claim result.levels == @levels and result.kinds == @kinds

  Description { ..self, workload: Workload { ..@workload, seed } }
}

// Returns the position of the kind whose thread runs on the core.
pub fn find_kind(kinds: [Kind], core: Core) -> Size {
  kinds.find_where(kind => kind.cores.has(core)) else panic("each thread has a kind")
}

pub fn Description.lists_kinds(self) -> Bool { @workload.kinds is not none }

pub fn Description.kind_of(self, core: Core) -> read Kind { @kinds[find_kind(@kinds, core)] }

pub fn Description.group_levels(self) -> [Level] { @levels[..@levels.size - 1] }
