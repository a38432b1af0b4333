// Models which core's cache owns each line of the protected data, and what moving lines costs.
//
// Every touch is a write, so a line has one owner: the core that touched it last. A line's first
// touch loads it from memory, which isn't a transfer between caches and costs nothing here.
import ./hierarchy { Core, Hierarchy }

pub type Line = Size
pub data Touch { line: Line, core: Core }

// The recorded order of touches, and the transfers that it caused. `transfer_ns` and `moves` have
// an item for each level: the price of moving a line between two of its units, and how many moved.
pub type Caches {
  pub readonly hierarchy: Hierarchy,
  pub readonly transfer_ns: List<Size>,
  pub readonly touches: List<Touch>,
  pub readonly moves: List<Int>,
  pub readonly cost_ns: Int,
  owners: Map<Line, Core>,
} where transfer_ns.size == hierarchy.spans.size and moves.size == hierarchy.spans.size
  claim every line: Line { @owners.get(line) == last_to_touch(@touches, line) }

  // The reported numbers are exactly those of the recorded order.
  claim every level in 0..@moves.size { @moves[level] == moves_across(@hierarchy, @touches, level) }
  claim @cost_ns == cost_of(@hierarchy, @transfer_ns, @touches)
  claim every method {
    @hierarchy == old @hierarchy and @transfer_ns == old @transfer_ns
  }

pub fn Caches.new(hierarchy: Hierarchy, transfer_ns: [Size]) -> Caches {
  require transfer_ns.size == hierarchy.level_count()
  claim result.touches.is_empty()
  claim result.hierarchy == hierarchy and result.transfer_ns == transfer_ns

  moves = List.filled(transfer_ns.size, 0)
  Caches { hierarchy, transfer_ns: copy transfer_ns, touches: [], moves, cost_ns: 0, owners: Map() }
}

// Records a touch, and brings the line to the core's cache.
pub fn Caches.touch(edit self, core: Core, line: Line) {
  claim @touches == old @touches + [Touch { line, core }]

  if @owners.get(line) is some(owner) and @hierarchy.boundary(owner, core) is some(level) {
    @moves[level] += 1
    @cost_ns += @transfer_ns[level]
  }

  @owners[line] = core
  @touches.push(Touch { line, core })
}

spec fn last_to_touch(touches: [Touch], line: Line) -> Core? {
  last = touches.last() else return none
  if last.line == line { last.core } else { last_to_touch(touches[..touches.size - 1], line) }
}

// The level whose boundary a line crosses when `touch` follows `earlier`, if it moves at all.
spec fn crossing(hierarchy: Hierarchy, earlier: [Touch], touch: Touch) -> Size? {
  owner = last_to_touch(earlier, touch.line) else return none
  hierarchy.boundary(owner, touch.core)
}

spec fn moves_across(hierarchy: Hierarchy, touches: [Touch], level: Int) -> Int {
  last = touches.last() else return 0
  earlier = touches[..touches.size - 1]
  is_across = crossing(hierarchy, earlier, last) is some(crossed) and crossed == level
  moves_across(hierarchy, earlier, level) + if is_across { 1 } else { 0 }
}

pub spec fn cost_of(hierarchy: Hierarchy, transfer_ns: [Size], touches: [Touch]) -> Int {
  last = touches.last() else return 0
  earlier = touches[..touches.size - 1]
  before = cost_of(hierarchy, transfer_ns, earlier)
  level = crossing(hierarchy, earlier, last) else return before
  before + (transfer_ns.get(level) else 0)
}
