// The shape of a machine: which cores share a cluster, a socket, and so on.
//
// Levels count from the outside in, and the last one is the cores themselves. A *unit* is one
// socket, one cluster or one core. Cores are numbered so that each unit's are consecutive.

// Each core gets a real thread, and the runtime starts at most this many.
pub const max_cores = 256

pub type Core = Int where 0 <= it < max_cores
pub type CoreCount = Int where 1 <= it <= max_cores

// `spans` has the number of cores in one unit of each level, so it ends with 1.
pub type Hierarchy { pub readonly core_count: CoreCount, pub readonly spans: List<CoreCount> }
  where spans.size >= 1 and spans[spans.size - 1] == 1
  // No unit lies across the edge of the machine, or of a larger unit.
  claim every span in @spans { @core_count % span == 0 }
  claim every level in 1..@spans.size { @spans[level - 1] % @spans[level] == 0 }

// `counts` says how many units of each level are in one unit of the level above. Returns none if
// there's no level, or too many cores.
pub fn Hierarchy.of(counts: [CoreCount]) -> Hierarchy? {
  // A unit has all the cores of the levels below it.
  claim if result is some(machine) {
    machine.core_count == cores_in(counts)
      and machine.spans.size == counts.size
      and every level, span in machine.spans { span == cores_in(counts[level + 1..]) }
  }

  claim (result is none) == (counts.is_empty() or cores_in(counts) > 256)

  if counts.is_empty() { return none }
  var spans = List<CoreCount>(), cores: CoreCount = 1
  for at, count in reverse counts {
    invariant cores == cores_in(counts[at..]) and spans.size == counts.size - at
    invariant every index, span in spans { span == cores_in(counts[at + index + 1..]) }

    proof part_is_no_larger(counts, at)
    spans.insert(0, cores)
    cores = try CoreCount.of(cores * count)
  }

  Hierarchy { core_count: cores, spans }
}

pub spec fn cores_in(counts: [CoreCount]) -> Int {
  claim result >= 1

  if counts.is_empty() { 1 } else { counts[0] * cores_in(counts[1..]) }
}

proof fn part_is_no_larger(counts: [CoreCount], level: Int) {
  require 0 <= level <= counts.size
  claim cores_in(counts[level..]) <= cores_in(counts)

  if level > 0 { part_is_no_larger(counts[1..], level - 1) }
}

// The same cores, with no groups.
pub fn Hierarchy.flattened(self) -> Hierarchy { Hierarchy { core_count: @core_count, spans: [1] } }

pub fn Hierarchy.level_count(self) -> Size { @spans.size }

pub fn Hierarchy.unit_count(self, level: Size) -> Int {
  require level < @level_count()

  @core_count / @spans[level]
}

// Returns which of the level's units has the core, counting across the whole machine.
pub fn Hierarchy.unit(self, level: Size, core: Core) -> Core {
  require level < @level_count()

  core / @spans[level]
}

// Returns the outermost level at which two cores are in different units, or none for the same core.
pub fn Hierarchy.boundary(self, a: Core, b: Core) -> Size? {
  claim (result is none) == (a == b)
  claim if result is some(level) {
    level < @spans.size
      and a / @spans[level] != b / @spans[level]
      and every outer in 0..level { a / @spans[outer] == b / @spans[outer] }
  }

  @spans.find_where(span => a / span != b / span)
}
