// Models which cores' caches have a copy of each line of the protected data, and what moving lines
// costs.
//
// A read adds a copy, and a write leaves only the writer's. A line's first touch loads it from
// memory, which isn't a transfer between caches and costs nothing here.
import ./hierarchy { Core, Hierarchy }

pub type Line = Size
pub data Touch { line: Line, core: Core, is_write: Bool }

// The recorded order of touches, and the transfers that it caused. `transfer_ns` and `moves` have
// an item for each level: the price of moving a line between two of its units, and how many moved.
//
// A line's owner has its oldest copy, and its readers have the rest. Keeping them apart spares a
// list for each line that has just one copy.
pub type Caches {
  pub readonly hierarchy: Hierarchy,
  pub readonly transfer_ns: List<Size>,
  pub readonly touches: List<Touch>,
  pub readonly moves: List<Int>,
  pub readonly cost_ns: Int,
  owners: Map<Line, Core> = Map(),
  readers: Map<Line, List<Core>> = Map(),
} where transfer_ns.size == hierarchy.spans.size and moves.size == hierarchy.spans.size
  claim every line: Line {
    copies = copies_of(@touches, line)
    @owners.get(line) == copies.first()
      and if @readers.get(line) is some(rest) {
        copies.size > 0 and rest == copies[1..]
      } else {
        copies.size <= 1
      }
  }

  // The reported numbers are exactly those of the recorded order.
  claim every level in 0..@moves.size { @moves[level] == moves_across(@hierarchy, @touches, level) }
  claim @cost_ns == cost_of(@hierarchy, @transfer_ns, @touches)
  claim @owners.size == first_touches_in(@touches)
  claim every method {
    @hierarchy == old @hierarchy and @transfer_ns == old @transfer_ns
  }

pub fn Caches.new(hierarchy: Hierarchy, transfer_ns: [Size]) -> Caches {
  require transfer_ns.size == hierarchy.level_count()
  claim result.touches.is_empty()
  claim result.hierarchy == hierarchy and result.transfer_ns == transfer_ns

  moves = List.filled(transfer_ns.size, 0)
  Caches { hierarchy, transfer_ns: copy transfer_ns, touches: [], moves, cost_ns: 0 }
}

// Records a touch, and brings the line to the core's cache.
pub fn Caches.touch(edit self, touch: Touch) {
  claim @touches == old @touches + [touch]

  Touch { line, core, is_write } = touch
  edit owner = @owners.get_or_insert(line, core)
  var crossed: Size? = none
  if is_write {
    crossed = farthest(@hierarchy, core, owner, @readers.swap_remove(line) else [])
    owner = core
  } else if core != owner {
    edit readers = @readers.get_or_insert(line, [])
    if not readers.has(core) {
      crossed = nearest(@hierarchy, core, owner, readers)
      readers.push(core)
    }
  }

  if crossed is some(level) {
    @moves[level] += 1
    @cost_ns += @transfer_ns[level]
  }

  @touches.push(touch)
}

// A line has an owner from its first touch on.
pub fn Caches.first_touch_count(self) -> Size {
  claim result == first_touches_in(@touches)

  @owners.size
}

// Returns the level of the nearest copy, or none if the core has one.
fn nearest(hierarchy: Hierarchy, core: Core, owner: Core, readers: [Core]) -> Size? {
  claim result == nearest_level(hierarchy, core, [owner] + readers)

  var level = try hierarchy.boundary(owner, core)
  for at, reader in readers {
    invariant nearest_level(hierarchy, core, [owner] + readers[..at]) == level

    level = max(level, try hierarchy.boundary(reader, core))
  }

  level
}

// Returns the level of the farthest copy, or none if no other core has one.
fn farthest(hierarchy: Hierarchy, core: Core, owner: Core, readers: [Core]) -> Size? {
  claim result == farthest_level(hierarchy, core, [owner] + readers)

  var level = hierarchy.boundary(owner, core)
  for at, reader in readers {
    invariant level == farthest_level(hierarchy, core, [owner] + readers[..at])

    if hierarchy.boundary(reader, core) is some(other) { level = min(other, level else other) }
  }

  level
}

// The cores that have a copy of the line after these touches, oldest first.
spec fn copies_of(touches: [Touch], line: Line) -> [Core] {
  claim (result.size > 0) == touches.any(touch => touch.line == line)

  last = touches.last() else return []
  before = copies_of(touches[..touches.size - 1], line)
  if last.line != line { return before }
  if last.is_write { return [last.core] }
  if before.has(last.core) { before } else { before + [last.core] }
}

// The level whose boundary a line crosses when `touch` follows `earlier`, if it moves at all.
spec fn crossing(hierarchy: Hierarchy, earlier: [Touch], touch: Touch) -> Size? {
  copies = copies_of(earlier, touch.line)
  if touch.is_write {
    farthest_level(hierarchy, touch.core, copies)
  } else {
    nearest_level(hierarchy, touch.core, copies)
  }
}

spec fn nearest_level(hierarchy: Hierarchy, core: Core, copies: [Core]) -> Size? {
  // A read is free if it's the first touch, or the core has a copy.
  claim (result is none) == (copies.is_empty() or copies.has(core))

  // Levels count from the outside in, so the nearest is the greatest.
  claim if result is some(level) {
    (any other in copies { hierarchy.boundary(other, core) == level }) and every other in copies {
      hierarchy.boundary(other, core) is some(far) and far <= level
    }
  }

  level = try hierarchy.boundary(try copies.last(), core)
  if copies.size == 1 { return level }
  max(level, try nearest_level(hierarchy, core, copies[..copies.size - 1]))
}

spec fn farthest_level(hierarchy: Hierarchy, core: Core, copies: [Core]) -> Size? {
  // A write is free if no other core has a copy.
  claim (result is none) == every other in copies { other == core }
  claim if result is some(level) {
    (any other in copies { hierarchy.boundary(other, core) == level }) and every other in copies {
      if hierarchy.boundary(other, core) is some(near) { level <= near }
    }
  }

  last = try copies.last()
  before = farthest_level(hierarchy, core, copies[..copies.size - 1])
  level = hierarchy.boundary(last, core) else return before
  min(level, before else level)
}

spec fn moves_across(hierarchy: Hierarchy, touches: [Touch], level: Int) -> Int {
  last = touches.last() else return 0
  earlier = touches[..touches.size - 1]
  is_across = crossing(hierarchy, earlier, last) is some(crossed) and crossed == level
  moves_across(hierarchy, earlier, level) + if is_across { 1 } else { 0 }
}

pub spec fn cost_of(hierarchy: Hierarchy, transfer_ns: [Size], touches: [Touch]) -> Int {
  last = touches.last() else return 0
  earlier = touches[..touches.size - 1]
  before = cost_of(hierarchy, transfer_ns, earlier)
  level = crossing(hierarchy, earlier, last) else return before
  before + (transfer_ns.get(level) else 0)
}

pub spec fn first_touches_in(touches: [Touch]) -> Int {
  last = touches.last() else return 0
  earlier = touches[..touches.size - 1]
  first_touches_in(earlier) + if earlier.any(touch => touch.line == last.line) { 0 } else { 1 }
}
