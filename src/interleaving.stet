// The lock's rules, for any tree, any limits, and any order of the threads' steps.
//
// A claim can't follow real threads. But each step of theirs is one call of one latched queue, so
// whatever they do is some series of steps, and `interleave` runs the lock's own code on any such
// series. The command never calls it.
//
// `lock.shared(a, b)` is the number of levels at which two cores are in the same unit.
part of lock

type Activity = idle | joining(Errand) | waiting(Stay) | holding(Baton) | releasing(Errand)

// One wait, which began when `since` turns had ended, with `listed` threads in its own queue.
data Stay { since: Size, listed: Int }

// `threads` has an item for each core, and `turns` has the core of each turn that has ended.
pub type Snapshot {
  lock: Lock,
  sidelining: Sidelining?,
  tree: Tree,
  threads: List<Activity>,
  turns: List<Core> = [],
  place: ProofOnly<Place>,
}
  claim @threads.size == @lock.hierarchy.core_count and @tree.queues.size == @lock.queue_count()
  claim every at, queue in @tree.queues { @lock.suits(at, queue, @sidelining) }

// Starts with a free lock, and has each thread that's listed take its next step. A thread asks
// again and again, and a waiter that's picked before the baton has come times out.
pub fn interleave(lock: Lock, sidelining: Sidelining?, schedule: [Core]) -> Snapshot {
  claim result.lock == lock

  // Only one thread holds the lock.
  claim every a: Core {
    every b: Core {
      if result.is_holding(a) and result.is_holding(b) { a == b }
    }
  } by {
    sound_at(result, 0, a)
    sound_at(result, 0, b)
  }

  // A thread is in line or has an offer just as long as it wants the lock. So one that times out
  // during a handoff either takes the lock or is passed over.
  claim every core: Core {
    if lock.has_core(core) {
      result.threads[core].wants_lock()
        == (result.is_offered(core) or result.is_listed(result.leaf(), core))
    }
  } by {
    sound_at(result, result.leaf(), core)
  }

  // It's never idle while a thread waits.
  claim every core: Core {
    if result.threads.get(core) is some(:waiting(_)) { result.is_busy() }
  } by {
    waiter_keeps_it_busy(result, core)
  }

  // No group exceeds its limit of consecutive turns while a thread outside it waits.
  claim every holder: Core {
    every waiter: Core {
      every level, limit in lock.limits {
        if result.is_holding(holder)
            and result.is_owed(waiter)
            and lock.shared(holder, waiter) <= level {
          lock.streak(result.turns + [holder], level) <= limit
        }
      }
    }
  } by {
    holder_is_within_limit(result, holder, waiter, level)
  }

  // A waiting group is passed over at most once by each of its siblings: one that has gone ahead of
  // it gets no more turns, except to continue the same run.
  claim every holder: Core {
    every waiter: Core {
      if result.is_holding(holder) and result.has_gone_ahead(holder, waiter) {
        lock.shared(holder, result.last_holder()) > lock.shared(holder, waiter)
      }
    }
  } by {
    holder_continues_its_run(result, holder, waiter)
  }

  // A passive thread is rotated back in, and an active one isn't starved by that: the turns that
  // its neighbors take while it waits are limited by the line that it found.
  claim every waiter: Core {
    if result.threads.get(waiter) is some(:waiting(stay)) {
      result.neighbor_turns(waiter, stay) <= stay.allowance(sidelining)
    }
  } by {
    prove result.is_on_schedule(waiter)
  }

  var snapshot = Snapshot.new(lock, sidelining)
  for core in schedule {
    invariant snapshot.lock == lock and snapshot.is_sound() and snapshot.keeps_limits()

    // These two are why nobody is passed over for long.
    invariant snapshot.takes_turns() and snapshot.rotates()

    spec before = snapshot
    _ = snapshot.advance(core)
    proof stays_sound(before, snapshot, core)
    proof step_keeps_limits(before, snapshot, core)
    proof step_takes_turns(before, snapshot, core)
    proof step_rotates(before, snapshot, core)
  }

  snapshot
}

spec fn Snapshot.is_holding(self, core: Core) -> Bool { @threads.get(core) is some(:holding(_)) }

// A thread that began to wait after the last turn ended may have been too late for that handoff.
spec fn Snapshot.is_owed(self, core: Core) -> Bool {
  @threads.get(core) is some(:waiting(stay)) and stay.since < @turns.size
}

// How many of the latest turns went to one group of this level.
spec fn Lock.streak(self, turns: [Core], level: Int) -> Int {
  claim result >= 0

  if turns.size <= 1 { return turns.size }
  earlier = turns[..turns.size - 1]
  is_same_group = level < @shared(turns[turns.size - 1], turns[turns.size - 2])
  if is_same_group { @streak(earlier, level) + 1 } else { 1 }
}

// Of the two sibling groups that have the rival and the waiter, whether the rival's has had a turn
// during this wait, and the waiter's has had none since.
spec fn Snapshot.has_gone_ahead(self, rival: Core, waiter: Core) -> Bool {
  @threads.get(waiter) is some(:waiting(stay))
    and stay.since < @turns.size
    and @lock.shared(waiter, rival) < @leaf()
    and @lock.went_later(@turns[stay.since..], rival, waiter)
}

spec fn Lock.went_later(self, turns: [Core], rival: Core, waiter: Core) -> Bool {
  latest = turns.last() else return false
  level = @shared(waiter, rival)
  if @shared(latest, waiter) > level { return false }
  @shared(latest, rival) > level or @went_later(turns[..turns.size - 1], rival, waiter)
}

// How many turns the others in the waiter's innermost group have ended during this wait.
spec fn Snapshot.neighbor_turns(self, waiter: Core, stay: Stay) -> Int {
  @turns[min(stay.since, @turns.size)..].count(core => @lock.shared(core, waiter) == @leaf())
}

spec fn Stay.allowance(self, sidelining: Sidelining?) -> Int {
  if sidelining is some(rule) { @listed * (rule.rotate + 1) } else { @listed }
}

spec fn Snapshot.is_offered(self, core: Core) -> Bool {
  core < @threads.size and @queue(@leaf(), core).baton is :offered(to, _) and to == core
}

// Whether some thread holds the lock, is passing it on, or will get it at its next look.
spec fn Snapshot.is_busy(self) -> Bool {
  any core: Core {
    core < @threads.size and (@threads[core].baton() is not none or @is_offered(core))
  }
}

spec fn Activity.wants_lock(self) -> Bool { self is :joining(_) | :waiting(_) }

spec fn Activity.baton(self) -> Baton? {
  match self {
    :holding(baton) | :releasing(:survey(_, baton)) => baton
    :joining(:carry(_, baton)) | :releasing(:carry(_, baton)) => baton
    else => none
  }
}

fn Snapshot.new(lock: Lock, sidelining: Sidelining?) -> Snapshot {
  claim result.lock == lock and result.is_sound() and result.keeps_limits()
  claim result.sidelining == sidelining and result.takes_turns() and result.rotates()

  Snapshot {
    lock,
    sidelining,
    tree: Tree { queues: lock.new_queues(sidelining) },
    threads: List.filled_by(lock.hierarchy.core_count, _ => Activity.idle),
    place: proof_only(:resting),
  }
}

// Has the core's thread take one step, and returns the thread that it's then told to wake.
fn Snapshot.advance(edit self, core: Core) -> Core? {
  require core < @threads.size
  proved require @is_sound()
  claim (old self).leads_to(self, core) by { unfold (old self).leads_to(self, core) }

  // A thread that makes an offer is told whom to wake.
  claim every other: Core {
    if @is_offered(other) and not (old self).is_offered(other) { result == other }
  }

  proof sound_at_site(self, core)
  if @threads[core] is :holding(_) { @turns.push(core) }
  activity = replace(edit @threads[core], :idle)
  spec was_carrying = activity is :joining(:carry(_, _)) | :releasing(:carry(_, _))
  next: Activity = with Queues = edit @tree {
    match take activity {
      :idle => :joining(@lock.step(core, :enlist(@lock.leaf_depth())))
      :joining(errand) => :joining(@lock.step(core, errand))
      :waiting(_) => match @lock.stop_waiting(core) {
        some(baton) => :holding(baton)
        none => :idle
      }
      :holding(baton) => :releasing(@lock.end_turn(core, baton))
      :releasing(errand) => :releasing(@lock.step(core, errand))
    }
  }

  successor = if next is :joining(:done(told)) | :releasing(:done(told)) { told } else { none }
  @place = proof_only(next.place(core) else if was_carrying { left_for(successor) } else { @place })
  stay = Stay {
    since: @turns.size,
    listed: @tree.queues[@lock.queue(@lock.leaf_depth(), core)].waiters.size(),
  }

  @threads[core] = match take next {
    :joining(:done(_)) => :waiting(stay)
    :releasing(:done(_)) => :idle
    other => other
  }

  spec was = (old @threads)[core]
  proof if was is :holding(held) and @threads[core].baton() is some(counted) {
    count_follows_turns(@lock, held, counted, old @turns, core)
  }

  prove @is_current(@threads[core].baton()) by { cases was }
  prove if was is :idle { (old self).enlists(self, core, @leaf()) }
  prove if was is :joining(:enlist(depth)) { (old self).enlists(self, core, depth) }
  prove if was is :waiting(_) { (old self).withdraws(self, core) }
  prove if was is :holding(_) | :releasing(:survey(_, _)) { (old self).surveys(self, core) }
  proof if was is :joining(:carry(trip, _)) | :releasing(:carry(trip, _)) {
    before = (old self).queue(trip.depth, trip.core).waiters
    after = @queue(trip.depth, trip.core).waiters
    visit = @lock.visit(trip, @last_holder())
    prove was.baton() is some(carried) and carried.last_holder == @last_holder()
    prove is_choice(before, after, visit, @place.chosen()) by { cases was, @place }
    prove is_fair(before, after, visit, @place.chosen())
    prove (old self).changes_only(self, trip.depth, trip.core)
    prove (old self).carries(self, core, trip)
  }

  successor
}

// The queues, for one thread at a time.
type Tree { queues: List<Queue> }

Tree is Queues {
  fn enlist(edit self, at: Int, member: Core) -> Enlisted { @queues[at].enlist(at, member) }

  fn pass(edit self, at: Int, visit: Visit, take baton: Baton) -> Passed {
    @queues[at].pass(at, visit, baton)
  }

  fn withdraw(edit self, at: Int, core: Core) -> Baton? { @queues[at].withdraw(at, core) }

  fn is_offered(self, at: Int, core: Core) -> Bool { @queues[at].is_offered(at, core) }

  fn has_other_than(self, at: Int, member: Core) -> Bool { @queues[at].has_other_than(at, member) }
}
