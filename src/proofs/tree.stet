// The shape of the tree. These lemmas turn the arithmetic that finds a queue into facts about how
// many levels two cores share, so that the proofs about the lock need no division.
part of lock

spec fn Lock.has_core(self, core: Core) -> Bool { core < @hierarchy.core_count }

// Two cores use the same queues down to this depth, and are different members of the queue there.
spec fn Lock.shared(self, a: Core, b: Core) -> Int {
  opaque

  claim 0 <= result <= @limits.size + 1 and (result == @limits.size + 1) == (a == b)

  @hierarchy.boundary(a, b) else @hierarchy.spans.size
}

spec fn Lock.index(self, depth: Int, core: Core) -> Int {
  opaque

  require 0 <= depth <= @limits.size
  claim result >= 0 and (result == 0) == (depth == 0)

  if depth == 0 { 0 } else { @first_queues[depth] + core / @hierarchy.spans[depth - 1] }
}

spec fn Lock.first_core(self, level: Int, core: Core) -> Core {
  opaque

  require 0 <= level <= @limits.size
  claim result <= core and if level == @limits.size { result == core }

  Core(core - core % @hierarchy.spans[level])
}

proof fn divides_twice(core: Int, span: Int, outer_span: Int) {
  require core >= 0, span >= 1, outer_span >= 1, outer_span % span == 0
  claim outer_span / span >= 1 and core / outer_span == core / span / (outer_span / span)
}

proof fn shares_outer_levels(lock: Lock, level: Int, a: Core, b: Core) {
  spec spans = lock.hierarchy.spans

  require 0 <= level <= lock.limits.size

  claim (a / spans[level] == b / spans[level]) == (level < lock.shared(a, b))

  if level > 0 {
    shares_outer_levels(lock, level - 1, a, b)
    divides_twice(a, spans[level], spans[level - 1])
    divides_twice(b, spans[level], spans[level - 1])
  }
}

proof fn sharing_is_mutual(lock: Lock, a: Core, b: Core) {
  about lock.shared(a, b)
  claim lock.shared(a, b) == lock.shared(b, a)
}

proof fn sharing_is_transitive(lock: Lock, a: Core, b: Core, c: Core) {
  about lock.shared(a, b), lock.shared(b, c)
  claim lock.shared(a, c) >= min(lock.shared(a, b), lock.shared(b, c))
}

proof fn same_member(lock: Lock, level: Int, a: Core, b: Core) {
  require 0 <= level <= lock.limits.size

  about lock.first_core(level, a), lock.first_core(level, b)
  claim (lock.first_core(level, a) == lock.first_core(level, b)) == (level < lock.shared(a, b))

  shares_outer_levels(lock, level, a, b)
}

proof fn first_core_is_inside(lock: Lock, level: Int, core: Core) {
  require 0 <= level <= lock.limits.size
  claim level < lock.shared(lock.first_core(level, core), core)

  shares_outer_levels(lock, level, lock.first_core(level, core), core)
}

proof fn deeper_queues_come_later(lock: Lock, depth: Int, core: Core, deeper: Int) {
  require 0 <= depth < deeper <= lock.limits.size, lock.has_core(core)
  claim lock.index(depth, core) < lock.first_queues[deeper]

  if deeper > depth + 1 { deeper_queues_come_later(lock, depth, core, deeper - 1) }
}

proof fn same_queue(lock: Lock, depth: Int, a: Core, other_depth: Int, b: Core) {
  require 0 <= depth <= lock.limits.size, 0 <= other_depth <= lock.limits.size
  require lock.has_core(a), lock.has_core(b)

  about lock.index(depth, a), lock.index(other_depth, b)
  claim (lock.index(depth, a) == lock.index(other_depth, b))
    == (depth == other_depth and depth <= lock.shared(a, b))

  if depth < other_depth { deeper_queues_come_later(lock, depth, a, other_depth) }
  if other_depth < depth { deeper_queues_come_later(lock, other_depth, b, depth) }
  if depth > 0 { shares_outer_levels(lock, depth - 1, a, b) }
}

spec fn Lock.queue_count(self) -> Int {
  opaque

  @index(@limits.size, Core(@hierarchy.core_count - 1)) + 1
}

proof fn queue_exists(lock: Lock, depth: Int, core: Core) {
  require 0 <= depth <= lock.limits.size, lock.has_core(core)

  about lock.index(depth, core)
  claim lock.index(depth, core) < lock.queue_count()
  claim (lock.index(depth, core) >= lock.first_queues[lock.limits.size])
    == (depth == lock.limits.size)

  if depth < lock.limits.size {
    deeper_queues_come_later(lock, depth, core, lock.limits.size)
  }
}

spec fn Lock.suits(self, at: Int, queue: Queue, sidelining: Sidelining?) -> Bool {
  queue.is_leaf == (at >= @first_queues[@limits.size])
    and queue.waiters.sidelining == if queue.is_leaf { sidelining } else { none }
}
